// An entry is what a spreadsheet saves as one row. The column names above it say how it's split.
import csv
import ./cells { cells_of, likeliest_separator, separators, split_at }
import ./columns { Columns, named_columns }
import ./listed_box { are_like_cargo, box_in }
import ./quotes { is_chain, run_length }

// `content` has a space for each line break. There's no separator if it's split as a typed line is.
pub data Entry { content: Text, line_count: Size, separator: csv.Separator?, cells: List<Text> }

// Reads the entry that starts on the first of these lines.
pub fn Entry.read(lines: [Text], columns: Columns) -> Entry {
  require not lines.is_empty()
  claim 1 <= result.line_count <= lines.size
  claim if result.line_count == 1 { result.content == lines[0] } else { lines[0].has('"') }

  // Its cells are from its own lines.
  claim result.content == lines[..result.line_count].join(" ")
  claim result.cells
    == if result.separator is some(separator) {
      split_at(result.content, separator)
    } else {
      cells_of(result.content, port_column: columns.destination)
    }

  // A chain settles the separator. If it were turned down, each of its lines would try all the rest
  // again, and a long one would freeze the page.
  if columns.separator is some(separator) {
    entry = split_by(lines, separator)
    if box_in(entry.cells, columns) is not none
        or is_full_row(entry.cells, columns)
        or is_chain(lines[..entry.line_count]) {
      return entry
    }
  }

  line = lines[0]
  for separator in separators {
    if not line.has(separator) and run_length(lines, separator) == 1 { continue }
    entry = split_by(lines, separator)
    if are_like_cargo(entry.cells)
        or named_columns(entry) is not none
        or is_chain(lines[..entry.line_count]) {
      return entry
    }
  }

  // A closing quote may follow any separator, so a line whose quotes pair up only tries its own.
  has_odd_quote = line.bytes.count(byte => byte == '"') % 2 == 1
  for separator in separators {
    is_tried = has_odd_quote or separator == likeliest_separator(line)
    if is_tried and run_length(lines, separator) > 1 { return split_by(lines, separator) }
  }

  cells = cells_of(line, port_column: columns.destination)
  Entry { content: line, line_count: 1, separator: none, cells }
}

fn split_by(lines: [Text], separator: csv.Separator) -> Entry {
  line_count = run_length(lines, separator)
  content = lines[..line_count].join(" ")
  Entry { content, line_count, separator, cells: split_at(content, separator) }
}

// Whether there's a cell for each name, and no typed line in the four that count. If such a row has
// a mistake, another separator could only make a box of its ignored cells.
fn is_full_row(cells: [Text], columns: Columns) -> Bool {
  cells.size == columns.count
    and not [columns.number, columns.length, columns.slot, columns.destination].any(
      column => are_like_cargo(cells_of(cells[column]))
    )
}
