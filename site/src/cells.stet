// Splits a list into lines and cells, whether it came from a spreadsheet or was typed.
import csv
import unicode
import ./listed_box { are_like_cargo }

// Some spreadsheets end their lines with a bare CR.
pub fn lines_of(text: Str) -> List<Text> {
  text.replace("\r\n", "\n").replace("\r", "\n").lines().map(line => Text(line))
}

// Those that are least likely to be in a cell's own text come first.
pub const separators: List<csv.Separator> = ['\t', ';', ',']

// Each line has its own separator, since the port order is often typed above a pasted table. A
// remark may be full of the other ones, so a container's is the one that sets its length and its
// slot apart. `port_column` only matters where there's none but spaces.
pub fn cells_of(line: Str, port_column: Size = 3) -> List<Text> {
  for separator in separators {
    if not line.has(separator) { continue }
    cells = split_at(line, separator)
    if are_like_cargo(cells) { return cells }
  }

  split_at(line, likeliest_separator(line) else return spaced_cells(line, port_column))
}

// A quote that's left open is closed at the line's end.
pub fn split_at(line: Str, separator: csv.Separator) -> List<Text> {
  if line.has('"') {
    if (csv_cells(line, separator) else csv_cells("{line}\"", separator)) is some(cells) {
      return cells
    }
  }

  line.split(separator).map(cell => Text(unicode.trim(cell)))
}

// A quoted cell may have spaces around it, and a bare quote, as in 40", is just part of its cell.
fn csv_cells(line: Str, separator: csv.Separator) -> List<Text>? {
  leniency = csv.Leniency { quotes: :allow_stray, trim_around_quotes: true }
  rows = csv.rows(csv.repair(line, separator, leniency), separator) catch _ { return none }
  rows.flat_map(row => row.map(cell => Text(unicode.trim(cell))))
}

pub fn likeliest_separator(line: Str) -> csv.Separator? {
  if line.has('\t') { return '\t' }
  commas = line.bytes.count(byte => byte == ',')
  if line.bytes.count(byte => byte == ';') > commas { return ';' }
  if commas > 0 { ',' } else { none }
}

// With only spaces between them, there are four cells at most. The port's takes any words that are
// over, so that Port Klang stays whole.
fn spaced_cells(line: Str, port_column: Size) -> List<Text> {
  words = line.replace("\"", "").words().map(word => Text(word))
  if words.size <= 4 { return words }
  start = min(port_column, 3)
  end = start + words.size - 3
  words[..start] + [words[start..end].join(" ")] + words[end..]
}
