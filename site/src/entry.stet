// An entry is what a spreadsheet saves as one row: a line, and any more that its quotes take in.
// This file chooses the separator for each, since lines are often typed around a pasted table, and
// a remark may be full of the other separators.
import csv
import ./cells { spaced_cells, split_at }
import ./columns { Columns, named_columns }
import ./listed_box { are_like_cargo, box_in }
import ./quotes { Run }

// Those that are least likely to be in a cell's own text come first.
const separators: List<csv.Separator> = ['\t', ';', ',']

pub data Entry {
  // Its lines, with a space for each line break.
  text: Text,
  line_count: Size,
  // There's none if it's split as a typed line is.
  separator: csv.Separator?,
  cells: List<Text>,
  // Two quoted cells with line breaks settle the separator, whatever the cells are. If such an
  // entry were turned down, each of its lines would try all the rest again, which could freeze the
  // page.
  is_settled_by_quotes: Bool = false,
}

// Reads the entry that starts on the first of these lines.
pub fn Entry.read(lines: [Text], columns: Columns) -> Entry {
  require not lines.is_empty()
  claim 1 <= result.line_count <= lines.size
  claim if result.line_count == 1 { result.text == lines[0] } else { lines[0].has('"') }

  // Its cells are from its own lines.
  claim result.text == lines[..result.line_count].join(" ")
  claim result.cells
    == if result.separator is some(separator) {
      split_at(result.text, separator)
    } else {
      typed_cells(result.text, port_column: columns.destination)
    }

  // The first rule that gives an entry wins, so those with the best evidence come first.
  by_column_names(lines, columns)
    else by_recognized_cells(lines)
    else by_open_quote(lines)
    else as_typed_line(lines[0], columns)
}

// Rule 1: the column names' separator, if that makes a row of their table. A full row counts even
// with a mistake in it, since another separator could only make a box of its ignored cells.
fn by_column_names(lines: [Text], columns: Columns) -> Entry? {
  entry = split_by(lines, try columns.separator)
  is_row = box_in(entry.cells, columns) is not none or is_full_row(entry.cells, columns)
  if is_row or entry.is_settled_by_quotes { entry } else { none }
}

// Whether there's a cell for each name. A line that was typed into one of the four that count makes
// no row, though a spreadsheet pads it to the same width.
fn is_full_row(cells: [Text], columns: Columns) -> Bool {
  cells.size == columns.count
    and not [columns.number, columns.length, columns.slot, columns.destination].any(
      column => are_like_cargo(typed_cells(cells[column]))
    )
}

// Rule 2: the first separator that sets apart a length and a slot, or the four columns' names.
fn by_recognized_cells(lines: [Text]) -> Entry? {
  for separator in separators {
    // If the first cell has a line break, the separator may only come on a later line.
    if not lines[0].has(separator) and not runs_on(lines, separator) { continue }
    entry = split_by(lines, separator)
    is_recognized = are_like_cargo(entry.cells) or named_columns(entry) is not none
    if is_recognized or entry.is_settled_by_quotes { return entry }
  }

  none
}

// Rule 3: the first separator by which a quoted cell runs on. That keeps a heading, or a row with a
// mistake, together with its later lines.
fn by_open_quote(lines: [Text]) -> Entry? {
  // By the wrong separator, a closing quote can seem to open a cell, as the last in Vessel,"Kota;"
  // does. So a line whose quotes pair up only tries its likeliest one.
  are_quotes_paired = lines[0].bytes.count(byte => byte == '"') % 2 == 0
  for separator in separators {
    if are_quotes_paired and separator != likeliest_separator(lines[0]) { continue }
    if runs_on(lines, separator) { return split_by(lines, separator) }
  }

  none
}

// Rule 4: the line stands alone.
fn as_typed_line(line: Str, columns: Columns) -> Entry {
  cells = typed_cells(line, port_column: columns.destination)
  Entry { text: line, line_count: 1, separator: none, cells }
}

// Splits a line with no regard to the lines around it: by the first separator that sets apart a
// length and a slot, or else by its likeliest. `port_column` only matters if it has just spaces.
pub fn typed_cells(line: Str, port_column: Size = 3) -> List<Text> {
  for separator in separators {
    if not line.has(separator) { continue }
    cells = split_at(line, separator)
    if are_like_cargo(cells) { return cells }
  }

  split_at(line, likeliest_separator(line) else return spaced_cells(line, port_column))
}

fn likeliest_separator(line: Str) -> csv.Separator? {
  if line.has('\t') { return '\t' }
  commas = line.bytes.count(byte => byte == ',')
  if line.bytes.count(byte => byte == ';') > commas { return ';' }
  if commas > 0 { ',' } else { none }
}

fn runs_on(lines: [Text], separator: csv.Separator) -> Bool {
  Run.read(lines, separator).line_count > 1
}

fn split_by(lines: [Text], separator: csv.Separator) -> Entry {
  run = Run.read(lines, separator)
  text = lines[..run.line_count].join(" ")
  Entry {
    text,
    line_count: run.line_count,
    separator,
    cells: split_at(text, separator),
    is_settled_by_quotes: run.multiline_cell_count >= 2,
  }
}
