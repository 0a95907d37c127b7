// Follows a quoted cell over line breaks, as in a remark that a spreadsheet has saved.
import csv
import unicode

// How many lines the first one takes up. A cell that starts with a quote runs on over line breaks,
// if its closing quote ends a cell. A comment has no cells.
pub fn run_length(lines: [Text], separator: csv.Separator) -> Size {
  require not lines.is_empty()
  claim 1 <= result <= lines.size
  claim if result > 1 { lines[0].has('"') }

  first = lines[0]
  if not first.has('"') or first.starts_with("# ") { return 1 }
  if not ends_in_quotes(undoubled(first), separator) { return 1 }
  var length: Size = 1
  for at in 1..lines.size {
    line = undoubled(lines[at])
    after_quote = line.cut('"').1 else continue
    (stray, rest) = after_quote.cut(separator)
    if not stray.is_blank() { break }
    length = at + 1
    if not ends_in_quotes(rest else "", separator) { break }
  }

  length
}

// Whether these lines, which one run takes up, have more than one cell with a line break.
pub fn is_chain(run: [Text]) -> Bool {
  run is [_, _, ..] and run[1..run.size - 1].any(line => undoubled(line).has('"'))
}

// Whether the last of these cells starts with a quote that isn't closed.
fn ends_in_quotes(cells: Str, separator: csv.Separator) -> Bool {
  var rest = cells
  loop {
    if unicode.trim(rest.cut(separator).0).starts_with("\"") {
      rest = rest.cut('"').1?.cut('"').1 else return true
    }

    rest = rest.cut(separator).1 else return false
  }
}

// A doubled quote neither opens a cell nor closes one.
pub fn undoubled(cells: Str) -> Text { cells.replace("\"\"", "") }
