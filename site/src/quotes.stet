// Follows a quoted cell over line breaks, as in a remark that a spreadsheet has saved.
import csv
import unicode

// How many lines the first one takes up, and how many of its cells have a line break in them.
pub data Run { line_count: Size = 1, multiline_cell_count: Size = 0 }

// A cell that starts with a quote runs on over line breaks, if its closing quote ends a cell. A
// comment has no cells.
pub fn Run.read(lines: [Text], separator: csv.Separator) -> Run {
  require not lines.is_empty()
  claim 1 <= result.line_count <= lines.size
  claim if result.line_count > 1 { lines[0].has('"') }

  first = lines[0]
  var run = Run {}
  if not first.has('"') or first.starts_with("# ") { return run }
  if not ends_in_quotes(undoubled(first), separator) { return run }
  for at in 1..lines.size {
    line = undoubled(lines[at])
    after_quote = line.cut('"').1 else continue
    (stray, rest) = after_quote.cut(separator)
    if not stray.is_blank() { break }
    run.line_count = at + 1
    run.multiline_cell_count += 1
    if not ends_in_quotes(rest else "", separator) { break }
  }

  run
}

// Whether the last of these cells starts with a quote that isn't closed.
fn ends_in_quotes(cells: Str, separator: csv.Separator) -> Bool {
  var rest = cells
  loop {
    if unicode.trim(rest.cut(separator).0).starts_with("\"") {
      rest = rest.cut('"').1?.cut('"').1 else return true
    }

    rest = rest.cut(separator).1 else return false
  }
}

// A doubled quote neither opens a cell nor closes one.
pub fn undoubled(cells: Str) -> Text { cells.replace("\"\"", "") }
