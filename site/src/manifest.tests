import ./helpers { ports_line, ports_of, reasons, reported, summary }

test "a list gives its ship, its ports and its containers" {
  text = """
    Ship: Kota Test
    Ports: Singapore, Port Klang, Colombo
    # A comment, and then a blank line.

    Container, Length, Slot, Destination
    AAAU1, 40, 020182, Colombo
    BBBU2, 20, 050002, singapore
    """
  manifest = Manifest.read(text)
  expect manifest.ship == "Kota Test" and manifest.skipped == [] and manifest.floors.deck_tier == 82
  expect summary(text) == ["AAAU1 40 020182 2", "BBBU2 20 050002 0"]
  expect manifest.containers.map(box => box.line) == [6, 7]
}

test "a container for an unknown port stays aboard past the last one" {
  expect summary(ports_line + "A,40,020182,Busan\nB,40,020184,")
    == ["A 40 020182 3", "B 40 020184 3"]
}

test "when Singapore is put first, every other box keeps its own port" {
  text = """
    Ports: Sines, Colombo, Sines
    A,40,020182,Colombo
    B,40,020184,Oslo
    C,40,020186,sin
    D,40,020188,Sines
    """
  route = Manifest.read(text).route
  expect ports_of(text) == "Singapore|Sines|Colombo" and route.passed == []
  expect route.ports.map(stop => stop.code) == ["SIN", "SI2", "COL"]
  expect summary(text) == ["A 40 020182 2", "B 40 020184 3", "C 40 020186 0", "D 40 020188 1"]
}

test "a line for Singapore that isn't read doesn't put Singapore first" {
  full_slot = List.filled_by(10, number => "A{number},40,020182,Colombo\n").join("")
  line = each("B,30,060182", "B,40,060180", "B,40,020182", "# B,40,060182")
  expect ports_of("Ports: Colombo, Jeddah\n{full_slot}{line},Singapore") == "Colombo|Jeddah"
}

expect reasons("A,40,020180,Colombo") == [:below_deck_tier(80, 82)]
expect reasons("Deck tier: 80\nA,40,020180,Colombo") == []
expect reasons("Deck tier: 81\nDeck tier: 12") == [:bad_deck_tier, :bad_deck_tier]
expect reasons("Deck tier: 80, 82") == [:bad_deck_tier]
expect reasons("A\nPorts: Busan") == [:too_few_cells, :second_port_order]

test "of two names the last counts, and of two deck tiers the first" {
  manifest =
    Manifest.read("Ship: A\nDeck tier: 80\n{ports_line}Ship: B\nDeck tier: 72\nDeck tier: 9")
  expect manifest.ship == "B" and manifest.floors.deck_tier == 80
  expect manifest.skipped.map(skipped => skipped.reason) == [:second_deck_tier, :bad_deck_tier]
}

// A deck tier that can't be read isn't the first, and each later one is compared with the first.
expect reasons("Deck tier: 9\nDeck tier: 80\nA,40,020180,Colombo") == [:bad_deck_tier]

expect reasons("Deck tier: 80\nDeck tier: 82\nDeck tier: 82\nDeck tier: 80")
  == [:second_deck_tier, :second_deck_tier]

test "a floor may be written in several ways, and may come before an unlabeled port order" {
  line = each(
    "Floor: bays 02 20, rows 05 40, tier 06",
    "FLOORS: Bay 2 020 2, ROW 40 5, Tiers 6",
    `"Floor: bays 02 20, rows 05 40, tier 06",,,`,
    `"Floor";"bays 02 20";"rows 05 40";"tier 06";""`,
    "floor:\tbays 02\u{a0}20\t\trows 05 40\ttier 06",
    "Floor: bays 02, 20, rows 05, 40, tier 06",
  )
  manifest = Manifest.read("{line}\nSingapore, Colombo")
  expect manifest.floors.given == [Floor { bays: Set.of([2, 20]), rows: Set.of([5, 40]), tier: 6 }]
  expect manifest.skipped == []
}

test "a floor with a part that's missing, out of place or impossible is reported" {
  parts = each(
    "",
    "bay 02, row 01",
    "bay 02, tier 06",
    "row 01, tier 06",
    "bay, row 01, tier 06",
    "bay 02, rows, tier 06",
    "bay 02, row 01, tier",
    "row 01, bay 02, tier 06",
    "bay 02, tier 06, row 01",
    "bays 02 00, row 01, tier 06",
    "bays 02 100, row 01, tier 06",
    "bays all, row 01, tier 06",
    "bay 02, rows 01 100, tier 06",
    "bay 02, rows 01 -1, tier 06",
    "bay 02, rows all 01, tier 06",
    "bay 02, row 01, tier 05",
    "bay 02, row 01, tier 00",
    "bay 02, row 01, tier 100",
    "bay 02, row 01, tiers 06 84",
  )
  expect reasons("Floor: {parts}\nA,40,020102,Colombo") == [:bad_floor]
}

test "a lower deck tier is only advised where it would make room for the box" {
  floor = "Floor: bay 01, row 01, tier 80"
  expect reasons("A,20,010180,Colombo\n{floor}") == []
  expect reasons("A,40,020180,Colombo\n{floor}") == [:below_deck_tier(80, 82)]
  expect reasons("A,20,010178,Colombo\n{floor}") == [:below_floor(Slot.read("010178"), 80)]
}

test "no container's line is lost: it's read as written, a repeat, or reported" (
  boxes: List<(Slot, Bool)>,
) {
  lines = boxes.map(((slot, is_long)) => "A,{if is_long { 40 } else { 20 }},{slot.code()},Colombo")
  manifest = Manifest.read(ports_line + lines.join("\n"))
  expect manifest.containers.size + manifest.repeats.size + manifest.skipped.size == boxes.size
  for box in manifest.containers { expect (box.slot, box.feet == 40) == boxes[box.line - 2] }
  for line in manifest.repeats { expect boxes[..line - 2].has(boxes[line - 2]) }
  for skipped in manifest.skipped { expect 70 <= boxes[skipped.line - 2].0.tier < 82 }
}

test "a repeat may be spelled differently, and adds to no count" {
  again =
    each("ä1,40,020182,Singapore", "Ä1;40HC;20182;SGSIN", "POD,Slot,Size,Box\nsin,020182,40',Ä1")
  text = "{ports_line}Ä1,40,020182,Singapore\n{again}"
  manifest = Manifest.read(text)
  expect summary(text) == ["Ä1 40 020182 0"] and manifest.repeats == [text.lines().size]
  expect manifest.skipped == [] and manifest.padded_count == 0
}

test "a line that differs in its number, length, slot or port is another box" {
  other = each("B,40,020182,Oslo", "A,45,020182,Oslo", "A,40,020184,Oslo", "A,40,020182,Busan")
  manifest = Manifest.read("{ports_line}A,40,020182,Oslo\n{other}")
  expect manifest.containers.size == 2 and manifest.repeats == []
}

test "repeats don't fill a slot, and a full slot's boxes can still be repeated" {
  lines = List.filled_by(11, number => "A{number},40,020182,Colombo\n".repeat(2))
  manifest = Manifest.read(ports_line + lines.join(""))
  expect manifest.containers.map(box => box.line) == List.filled_by(10, index => 2 * index + 2)
  expect manifest.repeats == List.filled_by(10, index => 2 * index + 3)

  // The eleventh box was never read, so its second line is no repeat.
  expect manifest.skipped.map(skipped => skipped.line) == [22, 23]
}

// A line of each kind, and what becomes of it after the port order.
type Fate = box | reported | passed_over

table Sample  | text: Str                      | fate: Fate {
  plain       | "A,40,020182,Colombo"          | :box
  spaced      | "B 20 10102 Port Klang"        | :box
  quoted      | `"C";"45";"060102";"Busan"`    | :box
  vessel      | "Vessel,40,020184,Colombo"     | :box
  bad_slot    | "Ship\t40\t020183\tColombo"    | :reported
  open_quote  | `"D,40`                        | :reported
  prose       | "Checked by the mate"          | :reported
  ports_again | "Rotation: Busan, Jeddah"      | :reported
  bad_deck    | "Deck tier: low"               | :reported
  bad_cover   | "Cover: rows all"              | :reported
  overlapping | "Cover: bays 10 12, row 1"     | :reported
  cover       | "Cover: bay 2, rows all"       | :passed_over
  bad_floor   | "Floor: bay 10, tier 06"       | :reported
  floor       | "Floor: bay 10, row 1, tier 6" | :passed_over
  deck        | "Deck tier,82"                 | :passed_over
  ship        | "Vessel: Kota Test"            | :passed_over
  columns     | "Box,Size,Slot,POD,20ft"       | :passed_over
  comment     | "# E,40,020186,Colombo"        | :passed_over
  empty       | ""                             | :passed_over
  empty_row   | `"", ,""`                      | :passed_over
}

test "each line has its own fate, whatever is around it" (samples: List<Sample>) {
  ending = each("\n", "\r\n", "\r")
  manifest = Manifest.read(ports_line + samples.map(sample => sample.text).join(ending))
  var boxes = List<Size>(), repeats = List<Size>(), reported = List<Size>()
  for index, sample in samples {
    match sample.fate {
      :box if samples[..index].has(sample) => repeats.push(index + 2)
      :box => boxes.push(index + 2)
      :reported => reported.push(index + 2)
      :passed_over => {}
    }
  }

  expect manifest.containers.map(box => box.line) == boxes and manifest.repeats == repeats
  expect manifest.skipped.map(skipped => skipped.line) == reported
}

test "no text makes the reader panic" (text: Text) {
  _ = Manifest.read(ports_line + text)
  _ = Manifest.read(text) catch _ { return }
  _ = Manifest.read("Ports: Singapore, {text}")
}
