// Reads the ports' names from the line that gives their order.
import unicode
import ./columns { is_like_column_names }
import ./entry { typed_cells }
import ./listed_box { has_length_and_slot }
import ./quotes { undoubled }
import ./route { is_locode }

const port_separators: List<Text> = [",", ";", "\t", "->", "→", ">"]

// A lone cell is the whole port order, so it's split whatever its quotes. If that still leaves one
// name, and it's all UN/LOCODEs, spaces separate them.
pub fn port_names(listed: Str) -> List<Text> {
  cells = port_order_cells(listed)
  [whole] = cells else return cells
  names = port_order_cells(whole)
  [name] = names else return names
  if name.words().all(word => is_locode(word)) {
    name.words().map(code => Text(code))
  } else {
    names
  }
}

// The ports on a line that has no label, if it's plainly a list of names.
pub fn unlabeled_ports(line: Str) -> List<Text>? {
  claim if result is some(names) {
    names.size >= 2 and not has_length_and_slot(typed_cells(line))
  }

  cells = typed_cells(line)
  has_digits = cells.any(cell => cell.bytes.any(byte => byte.is_digit()))
  if has_digits or line.has(':') or is_like_column_names(cells) { return none }

  names = port_names(line)
  if names.size < 2 { none } else { names }
}

// The cells of a port order that aren't empty, without their quotes. A typed order may have a
// spreadsheet's separators after its own, so every kind counts, except inside a quoted cell.
fn port_order_cells(listed: Str) -> List<Text> {
  plain = undoubled(listed)
  var cells = List<Text>(), rest = unicode.trim(plain)
  while not rest.is_empty() {
    (cell, after) = cut_quoted_port(rest) else cut_port(rest)
    name = Text(unicode.trim(cell.replace("\"", "")))
    if not name.is_empty() { cells.push(name) }
    rest = unicode.trim(after)
  }

  cells
}

// Gives none unless the first cell both starts and ends with a quote.
fn cut_quoted_port(listed: Str) -> (Str, Str)? {
  (inside, after) = (try listed.strip_prefix("\"")).cut('"')
  (stray, rest) = cut_port(try after)
  if unicode.trim(stray).is_empty() { (inside, rest) } else { none }
}

fn cut_port(listed: Str) -> (Str, Str) {
  for at in 0..listed.size {
    if port_separators.first_where(mark => listed.bytes[at..].starts_with(mark)) is some(mark) {
      return (listed[..at], listed[at + mark.size..])
    }
  }

  (listed, "")
}
