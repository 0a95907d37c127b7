import ./helpers { ports_line, ports_of, reported, summary }

test "a list gives its ship, its ports and its containers" {
  text = """
    Ship: Kota Test
    Ports: Singapore, Port Klang, Colombo
    # A comment, and then a blank line.

    Container, Length, Slot, Destination
    AAAU1, 40, 020182, Colombo
    BBBU2, 20, 050002, singapore
    """
  manifest = Manifest.read(text)
  expect manifest.ship == "Kota Test" and manifest.skipped == [] and manifest.floors.deck_tier == 82
  expect summary(text) == ["AAAU1 40 020182 2", "BBBU2 20 050002 0"]
  expect manifest.containers.map(box => box.line) == [6, 7]
}

test "a container for an unknown port stays aboard past the last one" {
  expect summary(ports_line + "A,40,020182,Busan\nB,40,020184,")
    == ["A 40 020182 3", "B 40 020184 3"]
}

test "when Singapore is put first, every other box keeps its own port" {
  text = """
    Ports: Sines, Colombo, Sines
    A,40,020182,Colombo
    B,40,020184,Oslo
    C,40,020186,sin
    D,40,020188,Sines
    """
  route = Manifest.read(text).route
  expect ports_of(text) == "Singapore|Sines|Colombo" and route.passed == []
  expect route.ports.map(stop => stop.code) == ["SIN", "SI2", "COL"]
  expect summary(text) == ["A 40 020182 2", "B 40 020184 3", "C 40 020186 0", "D 40 020188 1"]
}

test "a line for Singapore that isn't read doesn't put Singapore first" {
  full_slot = List.filled_by(10, number => "A{number},40,020182,Colombo\n").join("")
  line = each("B,30,060182", "B,40,060180", "B,40,020182", "# B,40,060182")
  expect ports_of("Ports: Colombo, Jeddah\n{full_slot}{line},Singapore") == "Colombo|Jeddah"
}

test "no container's line is lost: it's read as written, a repeat, or reported" (
  boxes: List<(Slot, Bool)>,
) {
  lines = boxes.map(((slot, is_long)) => "A,{if is_long { 40 } else { 20 }},{slot.code()},Colombo")
  manifest = Manifest.read(ports_line + lines.join("\n"))
  expect manifest.containers.size + manifest.repeats.size + manifest.skipped.size == boxes.size
  for box in manifest.containers { expect (box.slot, box.feet == 40) == boxes[box.line - 2] }
  for line in manifest.repeats { expect boxes[..line - 2].has(boxes[line - 2]) }
  for skipped in manifest.skipped { expect 70 <= boxes[skipped.line - 2].0.tier < 82 }
}

test "a repeat may be spelled differently, and adds to no count" {
  again =
    each("ä1,40,020182,Singapore", "Ä1;40HC;20182;SGSIN", "POD,Slot,Size,Box\nsin,020182,40',Ä1")
  text = "{ports_line}Ä1,40,020182,Singapore\n{again}"
  manifest = Manifest.read(text)
  expect summary(text) == ["Ä1 40 020182 0"] and manifest.repeats == [text.lines().size]
  expect manifest.skipped == [] and manifest.padded_count == 0
}

test "a line that differs in its number, length, slot or port is another box" {
  other = each("B,40,020182,Oslo", "A,45,020182,Oslo", "A,40,020184,Oslo", "A,40,020182,Busan")
  manifest = Manifest.read("{ports_line}A,40,020182,Oslo\n{other}")
  expect manifest.containers.size == 2 and manifest.repeats == []
}

test "repeats don't fill a slot, and a full slot's boxes can still be repeated" {
  lines = List.filled_by(11, number => "A{number},40,020182,Colombo\n".repeat(2))
  manifest = Manifest.read(ports_line + lines.join(""))
  expect manifest.containers.map(box => box.line) == List.filled_by(10, index => 2 * index + 2)
  expect manifest.repeats == List.filled_by(10, index => 2 * index + 3)

  // The eleventh box was never read, so its second line is no repeat.
  expect manifest.skipped.map(skipped => skipped.line) == [22, 23]
}

// A line of each kind, and what becomes of it after the port order.
type Fate = box | reported | passed_over

table Sample  | text: Str                      | fate: Fate {
  plain       | "A,40,020182,Colombo"          | :box
  spaced      | "B 20 10102 Port Klang"        | :box
  quoted      | `"C";"45";"060102";"Busan"`    | :box
  vessel      | "Vessel,40,020184,Colombo"     | :box
  bad_slot    | "Ship\t40\t020183\tColombo"    | :reported
  open_quote  | `"D,40`                        | :reported
  prose       | "Checked by the mate"          | :reported
  ports_again | "Rotation: Busan, Jeddah"      | :reported
  bad_deck    | "Deck tier: low"               | :reported
  bad_cover   | "Cover: rows all"              | :reported
  overlapping | "Cover: bays 10 12, row 1"     | :reported
  cover       | "Cover: bay 2, rows all"       | :passed_over
  bad_floor   | "Floor: bay 10, tier 06"       | :reported
  floor       | "Floor: bay 10, row 1, tier 6" | :passed_over
  deck        | "Deck tier,82"                 | :passed_over
  ship        | "Vessel: Kota Test"            | :passed_over
  columns     | "Box,Size,Slot,POD,20ft"       | :passed_over
  comment     | "# E,40,020186,Colombo"        | :passed_over
  empty       | ""                             | :passed_over
  empty_row   | `"", ,""`                      | :passed_over
}

test "each line has its own fate, whatever is around it" (samples: List<Sample>) {
  ending = each("\n", "\r\n", "\r")
  manifest = Manifest.read(ports_line + samples.map(sample => sample.text).join(ending))
  var boxes = List<Size>(), repeats = List<Size>(), reported = List<Size>()
  for index, sample in samples {
    match sample.fate {
      :box if samples[..index].has(sample) => repeats.push(index + 2)
      :box => boxes.push(index + 2)
      :reported => reported.push(index + 2)
      :passed_over => {}
    }
  }

  expect manifest.containers.map(box => box.line) == boxes and manifest.repeats == repeats
  expect manifest.skipped.map(skipped => skipped.line) == reported
}

test "no text makes the reader panic" (text: Text) {
  _ = Manifest.read(ports_line + text)
  _ = Manifest.read(text) catch _ { return }
  _ = Manifest.read("Ports: Singapore, {text}")
}
