// A list has to read the same however a spreadsheet saves it.
import ./manifest { Manifest }

table Separator | mark: Str | space: Str {
  comma         | ","       | ""
  spaced_comma  | ","       | " "
  semicolon     | ";"       | ""
  tab           | "\t"      | ""
}

// What a remark about a container's cargo is made of.
table Phrase | text: Str {
  goods      | "bolts"
  comma      | ", "
  semicolon  | ";"
  tab        | "\t"
  inches     | `12" pipe`
  length     | "20 drums"
  address    | ", 40 Harbour Road, 098633, "
}

// How the port order is entered: in one cell, or with a cell for each port.
type Entry = with_commas | with_semicolons | with_arrows | across

// Someone who types a list leaves an inch mark as it is.
type Quoting = by_hand | where_needed | always

const ports: List<Text> = ["Jeddah", "Port Klang", "Busan", "Colombo", "Le Havre", "Singapore"]

fn port_cells(entry: Entry, label: Str) -> List<Text> {
  match entry {
    :with_commas => ["{label}{ports.join(", ")}"]
    :with_semicolons => ["{label}{ports.join("; ")}"]
    :with_arrows => ["{label}{ports.join(" > ")}"]
    :across => [Text(label)] + ports
  }
}

// A sheet pads every row to the same width.
fn saved(rows: [List<Text>], separator: Separator, quoting: Quoting) -> Text {
  width = rows.map(row => row.size).max() else 0
  var text = ""
  for row in rows {
    cells = List.filled_by(width, column => written(row.get(column) else "", separator, quoting))
    text.add("{cells.join(separator.mark + separator.space)}\r\n")
  }

  text
}

fn written(cell: Str, separator: Separator, quoting: Quoting) -> Text {
  is_quoted = cell.contains(separator.mark) or match quoting {
    :by_hand => cell == "Port Klang"
    :where_needed => cell.has('"')
    :always => true
  }

  if is_quoted { "\"{cell.replace("\"", "\"\"")}\"" } else { cell }
}

test "a sheet gives back what was entered in it" (entry: Entry, remarks: List<List<Phrase>>) {
  var rows: List<List<Text>> = [
    ["# Arrival list; checked, and signed"],
    ["Ship: Kota Test"],
    ["Deck tier", "80"],
    port_cells(entry, each("Ports: ", "")),
    ["Remark", "Container", "Length", "Slot", "Destination"],
  ]
  var entered = List<Text>()
  for index, remark in remarks {
    slot = "{(index / 50 + 1).zero_pad(2)}{(index % 50).zero_pad(2)}80"
    box: List<Text> = ["A{index}", "40", slot, ports[index % ports.size]]
    rows.push([remark.map(phrase => phrase.text).join("")] + box)
    entered.push(box.join("|"))
  }

  manifest = Manifest.read(saved(rows, each(Separator.all), each(Quoting.all)))
  expect manifest.skipped == [] and manifest.ship == "Kota Test" and manifest.floors.deck_tier == 80
  expect manifest.route.ports.map(stop => stop.name) == ports[5..] + ports[..5]
  expect manifest.containers.map(
    box => "{box.number}|{box.feet}|{box.slot.code()}|{box.destination}"
  ) == entered
}

// Names that could be taken for two ports, and some that could make the others look like codes.
table Name | text: Str {
  locode   | "LKCMB"
  capitals | "NHAVA SHEVA"
  words    | "Port Klang"
  comma    | "Portland, OR"
  both     | "TANGA; TZTGT, MWANI"
}

test "ports that are set apart are read back whole, however they're written" (
  first: Name,
  others: List<Name>,
) {
  var names: List<Text> = [first.text, "SGSIN"]
  for name in others {
    if not names.has(name.text) { names.push(name.text) }
  }

  (separator, is_all_quoted) = (each(", ", ",", ";", "\t", ",,", " > "), each(false, true))
  label = each("Ports: ", "Ports,", `"Ports:";`, "")
  cells = names.map(name => if is_all_quoted or name.has(',') { "\"{name}\"" } else { name })
  line = "{label}{cells.join(separator)}{each("", ",,,", `;"";""`)}"
  expect Manifest.read(line).route.ports.map(stop => stop.name) == names[1..] + names[..1]
}
