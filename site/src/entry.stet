// An entry is what a spreadsheet saves as one row. The column names above it say how it's split.
import csv
import ./cells {
  are_like_cargo, cells_of, is_chain, is_like_a_length, likeliest_separator, read_feet, run_length,
  separators, slot_in, split_at,
}

// Where each field is among an entry's cells, what separates the names, and how many there are.
pub data Columns {
  number: Size = 0,
  length: Size = 1,
  slot: Size = 2,
  destination: Size = 3,
  separator: csv.Separator? = none,
  count: Size = 4,
}

// `content` has a space for each line break. There's no separator if it's split as a typed line is.
pub data Entry { content: Text, line_count: Size, separator: csv.Separator?, cells: List<Text> }

// Reads the entry that starts on the first of these lines.
pub fn Entry.read(lines: [Text], columns: Columns) -> Entry {
  require not lines.is_empty()
  claim 1 <= result.line_count <= lines.size
  claim if result.line_count == 1 { result.content == lines[0] } else { lines[0].has('"') }

  // Its cells are from its own lines.
  claim result.content == lines[..result.line_count].join(" ")
  claim result.cells
    == if result.separator is some(separator) {
      split_at(result.content, separator)
    } else {
      cells_of(result.content, port_column: columns.destination)
    }

  // A chain settles the separator. If it were turned down, each of its lines would try all the rest
  // again, and a long one would freeze the page.
  if columns.separator is some(separator) {
    entry = split_by(lines, separator)
    if columns.box_in(entry.cells) is not none
        or columns.is_full_row(entry.cells)
        or is_chain(lines[..entry.line_count]) {
      return entry
    }
  }

  line = lines[0]
  for separator in separators {
    if not line.has(separator) and run_length(lines, separator) == 1 { continue }
    entry = split_by(lines, separator)
    if are_like_cargo(entry.cells)
        or named_columns(entry) is not none
        or is_chain(lines[..entry.line_count]) {
      return entry
    }
  }

  // A closing quote may follow any separator, so a line whose quotes pair up only tries its own.
  has_odd_quote = line.bytes.count(byte => byte == '"') % 2 == 1
  for separator in separators {
    is_tried = has_odd_quote or separator == likeliest_separator(line)
    if is_tried and run_length(lines, separator) > 1 { return split_by(lines, separator) }
  }

  cells = cells_of(line, port_column: columns.destination)
  Entry { content: line, line_count: 1, separator: none, cells }
}

fn split_by(lines: [Text], separator: csv.Separator) -> Entry {
  line_count = run_length(lines, separator)
  content = lines[..line_count].join(" ")
  Entry { content, line_count, separator, cells: split_at(content, separator) }
}

// The number, the length, the slot and the destination, if they make a box.
pub fn Columns.box_in(self, cells: [Text]) -> List<Text>? {
  claim (result is not none)
    == (cells.get(@number) is some(number)
      and not number.is_empty()
      and cells.get(@length) is some(length)
      and read_feet(length) is not none
      and cells.get(@slot) is some(code)
      and slot_in(code) is not none
      and cells.get(@destination) is not none)
  claim if result is some(box) {
    box == [cells[@number], cells[@length], cells[@slot], cells[@destination]]
  }

  (number, length) = (try cells.get(@number), try cells.get(@length))
  (code, destination) = (try cells.get(@slot), try cells.get(@destination))
  if number.is_empty() or not is_like_a_length(length) or slot_in(code) is none { return none }
  [number, length, code, destination]
}

// Whether there's a cell for each name, and no typed line in the four that count. If such a row has
// a mistake, another separator could only make a box of its ignored cells.
fn Columns.is_full_row(self, cells: [Text]) -> Bool {
  cells.size == @count
    and not [@number, @length, @slot, @destination].any(
      column => are_like_cargo(cells_of(cells[column]))
    )
}

// What each column may be called, with the best name first. A box leaves this ship at its port of
// discharge, even if a sheet gives it a destination beyond that.
const number_names: List<Text> = [
  "container", "container number", "container no", "number", "box", "id",
]

const length_names: List<Text> = ["length", "size", "feet", "ft"]
const slot_names: List<Text> = ["slot", "position", "stowage", "cell"]

const port_column_names: List<Text> = [
  "pod", "discharge port", "port of discharge", "destination", "port",
]

// Gives none unless the entry names all four columns.
pub fn named_columns(entry: Entry) -> Columns? {
  // Spaces set names apart in the same way whichever columns came before.
  cells = if entry.separator is none { cells_of(entry.content) } else { entry.cells }
  Columns {
    number: try column_named(cells, number_names),
    length: try column_named(cells, length_names),
    slot: try column_named(cells, slot_names),
    destination: try column_named(cells, port_column_names),
    separator: entry.separator,
    count: cells.size,
  }
}

// Whether the line is plainly meant to name the columns, even if it doesn't name all four.
pub fn is_like_column_names(cells: [Text]) -> Bool {
  [number_names, length_names, slot_names, port_column_names].count(
    names => column_named(cells, names) is not none
  ) >= 2
}

fn column_named(cells: [Text], names: [Text]) -> Size? {
  for name in names {
    column = cells.find_where(cell => (cell.strip_suffix(".") else cell).equals_no_case_ascii(name))
    if column is not none { return column }
  }

  none
}
