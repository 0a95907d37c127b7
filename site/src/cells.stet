// Splits a list into lines, and a line into cells. entry.stet chooses the separator.
import csv
import unicode

// Some spreadsheets end their lines with a bare CR.
pub fn lines_of(text: Str) -> List<Text> {
  text.replace("\r\n", "\n").replace("\r", "\n").lines().map(line => Text(line))
}

// A quote that's left open is closed at the line's end.
pub fn split_at(line: Str, separator: csv.Separator) -> List<Text> {
  if line.has('"') {
    if (csv_cells(line, separator) else csv_cells("{line}\"", separator)) is some(cells) {
      return cells
    }
  }

  line.split(separator).map(cell => Text(unicode.trim(cell)))
}

// A quoted cell may have spaces around it, and a bare quote, as in 40", is just part of its cell.
fn csv_cells(line: Str, separator: csv.Separator) -> List<Text>? {
  leniency = csv.Leniency { quotes: :allow_stray, trim_around_quotes: true }
  rows = csv.rows(csv.repair(line, separator, leniency), separator) catch _ { return none }
  rows.flat_map(row => row.map(cell => Text(unicode.trim(cell))))
}

// With only spaces between them, there are four cells at most. The port's takes any words that are
// over, so that Port Klang stays whole.
pub fn spaced_cells(line: Str, port_column: Size) -> List<Text> {
  words = line.replace("\"", "").words().map(word => Text(word))
  if words.size <= 4 { return words }
  start = min(port_column, 3)
  end = start + words.size - 3
  words[..start] + [words[start..end].join(" ")] + words[end..]
}
