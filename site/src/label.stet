// The label that a heading starts with, such as "Ship:", and what follows it.
import unicode

const label_ends = ascii_set(":,;\t")

// Whether the line's first cell has a colon, as in "Ship: Kota Test".
pub fn has_colon_label(line: Str) -> Bool {
  line.bytes.find_in(label_ends) is some(end) and line[end] == ':'
}

// A line such as "Ship: Kota Test, 012E" is a label, given in lower case, and its values. They
// may be in one cell of a spreadsheet or in several, so every separator counts and quotes don't.
pub fn labeled(line: Str) -> (Text, List<Text>) {
  plain = line.replace("\"", "").replace("\t", ",").replace(";", ",")
  (first, others) = plain.cut(',')
  (label, rest) = first.cut(':')
  values = "{rest else ""},{others else ""}".split(',').map(value => Text(unicode.trim(value)))
  (unicode.name_key(label), values.filter(value => not value.is_empty()))
}

// The rest of a line. If the label is inside a cell's quotes, they're opened again.
pub fn after_label(line: Str) -> Text {
  end = line.bytes.find_in(label_ends) else return ""
  is_in_quotes = line.bytes[..end].count(byte => byte == '"') % 2 == 1
  "{if is_in_quotes { "\"" } else { "" }}{line[end + 1..]}"
}
