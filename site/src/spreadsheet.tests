// A list has to read the same however a spreadsheet saves it.
import ./manifest { Manifest }
import ./stow { Container }

table Separator | mark: Str | space: Str {
  comma         | ","       | ""
  spaced_comma  | ","       | " "
  semicolon     | ";"       | ""
  tab           | "\t"      | ""
}

// What a remark about a container's cargo is made of.
table Phrase | text: Str {
  goods      | "bolts"
  comma      | ", "
  semicolon  | ";"
  tab        | "\t"
  inches     | `12" pipe`
  length     | "20 drums"
  address    | ", 40 Harbour Road, 098633, "
}

// How the port order is entered: in one cell, or with a cell for each port.
type OrderStyle = with_commas | with_semicolons | with_arrows | across

// Someone who types a list leaves an inch mark as it is.
type Quoting = by_hand | where_needed | always

const ports: List<Text> = ["Jeddah", "Port Klang", "Busan", "Colombo", "Le Havre", "Singapore"]

fn port_cells(style: OrderStyle, label: Str) -> List<Text> {
  match style {
    :with_commas => ["{label}{ports.join(", ")}"]
    :with_semicolons => ["{label}{ports.join("; ")}"]
    :with_arrows => ["{label}{ports.join(" > ")}"]
    :across => [Text(label)] + ports
  }
}

// A sheet pads every row to the same width.
fn saved(rows: [List<Text>], separator: Separator, quoting: Quoting) -> Text {
  width = rows.map(row => row.size).max() else 0
  var text = ""
  for row in rows {
    cells = List.filled_by(width, column => written(row.get(column) else "", separator, quoting))
    text.add("{cells.join(separator.mark + separator.space)}\r\n")
  }

  text
}

fn written(cell: Str, separator: Separator, quoting: Quoting) -> Text {
  is_quoted = cell.contains(separator.mark) or cell.has('\n') or match quoting {
    :by_hand => cell == "Port Klang"
    :where_needed => cell.has('"')
    :always => true
  }

  if is_quoted { "\"{cell.replace("\"", "\"\"")}\"" } else { cell }
}

test "a sheet gives back what was entered in it" (style: OrderStyle, remarks: List<List<Phrase>>) {
  var rows: List<List<Text>> = [
    ["# Arrival list; checked, and signed"],
    ["Ship: Kota Test"],
    ["Deck tier", "80"],
    port_cells(style, each("Ports: ", "")),
    ["Remark", "Container", "Length", "Slot", "Destination"],
  ]
  var entered = List<Text>()
  for index, remark in remarks {
    slot = "{(index / 50 + 1).zero_pad(2)}{(index % 50).zero_pad(2)}80"
    box: List<Text> = ["A{index}", "40", slot, ports[index % ports.size]]
    rows.push([remark.map(phrase => phrase.text).join("")] + box)
    entered.push(box.join("|"))
  }

  manifest = Manifest.read(saved(rows, each(Separator.all), each(Quoting.all)))
  expect manifest.skipped == [] and manifest.ship == "Kota Test" and manifest.floors.deck_tier == 80
  expect manifest.route.ports.map(stop => stop.name) == ports[5..] + ports[..5]
  expect manifest.containers.map(
    box => "{box.number}|{box.feet}|{box.slot.code()}|{box.destination}"
  ) == entered
}

// What an ignored cell is made of: anything that has a meaning elsewhere in a list.
table Piece     | text: Str {
  words         | "keep dry"
  comma         | ","
  semicolon     | ";"
  tab           | "\t"
  quote         | `"`
  line_break    | "\n"
  windows_break | "\r\n"
  drums         | "DG; 20 drums; 18500"
  comma_box     | "X,40,020186,Colombo,"
  semicolon_box | "X;40;020186;Colombo;"
  tab_box       | "X\t40\t020186\tColombo\t"
  spaced_box    | "\nX 40 020186 Colombo\n"
  comment       | "\n# "
  deck_tier     | "\nDeck tier: 90\n"
  port_order    | "\nPorts: Oslo\n"
  column_names  | "\nSlot,Size,POD,Box\n"
}

// A row of a sheet that has two ignored columns.
data Entered { first: List<Piece>, second: List<Piece>, has_mistake: Bool }
type Place = Int where 0 <= it <= 4

fn Entered.among(self, cells: [Text], places: (Place, Place)) -> List<Text> {
  var row: List<Text> = cells
  row.insert(places.0, @first.map(piece => piece.text).join(""))
  row.insert(places.1, @second.map(piece => piece.text).join(""))
  row
}

fn saved_row(cells: [Text], separator: Separator, quoting: Quoting) -> Text {
  "{cells.map(cell => written(cell, separator, quoting)).join(separator.mark)}\n"
}

test "whatever a sheet has in its ignored columns, it gives the same boxes, on their own lines" (
  title: List<Piece>,
  rows: List<Entered>,
  places: (Place, Place),
) {
  separator = each(Separator.comma, Separator.semicolon, Separator.tab)
  quoting = each(Quoting.where_needed, Quoting.always)

  // A line break in a column's name is in an ignored column too.
  names = Entered {
    first: [:words],
    second: title.filter(piece => piece.text.size <= 2),
    has_mistake: false,
  }

  var text = "Ports: Singapore, Colombo\n"
  text.add(
    saved_row(names.among(["Container", "Length", "Slot", "POD"], places), separator, quoting)
  )
  above = copy text
  var boxes = List<Text>(), starts = List<Size>(), mistakes = List<Size>()
  for index, row in rows {
    line = text.lines().size + 1
    slot = if row.has_mistake {
      "0201"
    } else {
      "{(index / 50 + 1).zero_pad(2)}{(index % 50).zero_pad(2)}82"
    }

    text.add(saved_row(row.among(["A{index}", "40", slot, "Colombo"], places), separator, quoting))
    starts.push(line)
    if row.has_mistake {
      mistakes.push(line)
    } else {
      boxes.push("{line} A{index} 40 {slot} Colombo")
    }
  }

  manifest = Manifest.read(text)
  expect manifest.containers.map(box => "{box.line} {fields_of(box)}") == boxes
  reported = manifest.skipped.map(bad => bad.line)
  expect reported.filter(line => starts.has(line)) == mistakes and manifest.repeats == []

  // A remark's later line is reported just if it would by itself be a box that wasn't entered.
  for index, line in text.lines() {
    if index < above.lines().size or starts.has(index + 1) { continue }
    alone = Manifest.read(above + line).containers.first()
    is_another =
      alone is some(box) and not boxes.any(entered => entered.ends_with(" {fields_of(box)}"))
    expect reported.has(index + 1) == is_another
  }
}

fn fields_of(box: Container) -> Text {
  "{box.number} {box.feet} {box.slot.code()} {box.destination}"
}
