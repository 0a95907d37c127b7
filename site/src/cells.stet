// Splits a list into lines and cells, whether it came from a spreadsheet or was typed.
import csv
import unicode
import ./listed_box { are_like_cargo }

// Some spreadsheets end their lines with a bare CR.
pub fn lines_of(text: Str) -> List<Text> {
  text.replace("\r\n", "\n").replace("\r", "\n").lines().map(line => Text(line))
}

// Those that are least likely to be in a cell's own text come first.
pub const separators: List<csv.Separator> = ['\t', ';', ',']

// Each line has its own separator, since the port order is often typed above a pasted table. A
// remark may be full of the other ones, so a container's is the one that sets its length and its
// slot apart. `port_column` only matters where there's none but spaces.
pub fn cells_of(line: Str, port_column: Size = 3) -> List<Text> {
  for separator in separators {
    if not line.has(separator) { continue }
    cells = split_at(line, separator)
    if are_like_cargo(cells) { return cells }
  }

  split_at(line, likeliest_separator(line) else return spaced_cells(line, port_column))
}

// A quote that's left open is closed at the line's end.
pub fn split_at(line: Str, separator: csv.Separator) -> List<Text> {
  if line.has('"') {
    if (csv_cells(line, separator) else csv_cells("{line}\"", separator)) is some(cells) {
      return cells
    }
  }

  line.split(separator).map(cell => Text(unicode.trim(cell)))
}

// A quoted cell may have spaces around it, and a bare quote, as in 40", is just part of its cell.
fn csv_cells(line: Str, separator: csv.Separator) -> List<Text>? {
  leniency = csv.Leniency { quotes: :allow_stray, trim_around_quotes: true }
  rows = csv.rows(csv.repair(line, separator, leniency), separator) catch _ { return none }
  rows.flat_map(row => row.map(cell => Text(unicode.trim(cell))))
}

// How many lines the first one takes up. A cell that starts with a quote runs on over line breaks,
// if its closing quote ends a cell. A comment has no cells.
pub fn run_length(lines: [Text], separator: csv.Separator) -> Size {
  require not lines.is_empty()
  claim 1 <= result <= lines.size
  claim if result > 1 { lines[0].has('"') }

  first = lines[0]
  if not first.has('"') or first.starts_with("# ") { return 1 }
  if not ends_in_quotes(undoubled(first), separator) { return 1 }
  var length: Size = 1
  for at in 1..lines.size {
    line = undoubled(lines[at])
    after_quote = line.cut('"').1 else continue
    (stray, rest) = after_quote.cut(separator)
    if not stray.is_blank() { break }
    length = at + 1
    if not ends_in_quotes(rest else "", separator) { break }
  }

  length
}

// Whether these lines, which one run takes up, have more than one cell with a line break.
pub fn is_chain(run: [Text]) -> Bool {
  run is [_, _, ..] and run[1..run.size - 1].any(line => undoubled(line).has('"'))
}

// Whether the last of these cells starts with a quote that isn't closed.
fn ends_in_quotes(cells: Str, separator: csv.Separator) -> Bool {
  var rest = cells
  loop {
    if unicode.trim(rest.cut(separator).0).starts_with("\"") {
      rest = rest.cut('"').1?.cut('"').1 else return true
    }

    rest = rest.cut(separator).1 else return false
  }
}

// A doubled quote neither opens a cell nor closes one.
pub fn undoubled(cells: Str) -> Text { cells.replace("\"\"", "") }

pub fn likeliest_separator(line: Str) -> csv.Separator? {
  if line.has('\t') { return '\t' }
  commas = line.bytes.count(byte => byte == ',')
  if line.bytes.count(byte => byte == ';') > commas { return ';' }
  if commas > 0 { ',' } else { none }
}

// With only spaces between them, there are four cells at most. The port's takes any words that are
// over, so that Port Klang stays whole.
fn spaced_cells(line: Str, port_column: Size) -> List<Text> {
  words = line.replace("\"", "").words().map(word => Text(word))
  if words.size <= 4 { return words }
  start = min(port_column, 3)
  end = start + words.size - 3
  words[..start] + [words[start..end].join(" ")] + words[end..]
}
