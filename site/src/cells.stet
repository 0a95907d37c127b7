// Splits a list into lines and cells, whether it came from a spreadsheet or was typed.
import csv
import unicode

// Some spreadsheets end their lines with a bare CR.
pub fn lines_of(text: Str) -> List<Text> {
  text.replace("\r\n", "\n").replace("\r", "\n").lines().map(line => Text(line))
}

// Each line has its own separator, since the port order is often typed above a pasted table.
pub fn cells_of(line: Str) -> List<Text> {
  separator = separator_of(line) else return spaced_cells(line)
  rows = csv.rows(line, separator) catch _ {
    // A bare quote, as in 40", is just part of its cell.
    return line.split(separator).map(cell => unicode.trim(cell))
  }

  rows.flat_map(row => row.map(cell => unicode.trim(cell)))
}

fn separator_of(line: Str) -> csv.Separator? {
  if line.has('\t') { return '\t' }
  commas = line.bytes.count(byte => byte == ',')
  if line.bytes.count(byte => byte == ';') > commas { return ';' }
  if commas > 0 { ',' } else { none }
}

// With only spaces between the cells, the fourth takes the rest, so that Port Klang stays whole.
fn spaced_cells(line: Str) -> List<Text> {
  var cells = List<Text>()
  for word in line.words() {
    if cells.size < 4 { cells.push(word) } else { cells[3].add(" {word}") }
  }

  cells
}

// Whether the line's first cell has a colon, as in "Ship: Kota Test".
pub fn has_colon_label(line: Str) -> Bool {
  (label, rest) = line.cut(':')
  rest is not none and separator_of(label) is none
}

// A line such as "Ports: Singapore, Colombo" is a label and its values. A spreadsheet may put the
// label in a cell of its own. The label is given in lower case.
pub fn labeled(line: Str) -> (Text, List<Text>) {
  cells = if separator_of(line) is none { [Text(line)] } else { cells_of(line) }
  first = cells.first() else return ("", [])
  (label, rest) = first.cut(':')
  var values: List<Text> = [unicode.trim(rest else "")]
  values.extend(cells[1..])
  (unicode.name_key(label), values.filter(value => not value.is_empty()))
}
