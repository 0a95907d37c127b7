// What each line of a list is.
import unicode
import ./cells { lines_of }
import ./columns { Columns, named_columns }
import ./covers { CoverLine }
import ./entry { Entry, typed_cells }
import ./floors { Floor }
import ./label { after_label, has_colon_label, labeled }
import ./listed_box {
  ListedBox, are_like_cargo, box_in, is_like_a_length, is_like_a_slot, read_feet,
}
import ./port_order { port_names }
import ./slot { Bay, Row, Tier, all_rows, lowest_deck_tier }

pub type Line =
  | remark  // A comment, or a line with nothing on it.
  | ship(Text)
  | ports(List<Text>)
  | deck_tier(Tier?)    // It's none if that isn't a tier on deck.
  | floor(Floor?)       // It's none if any part of it can't be read.
  | covers(CoverLine?)  // So is this.
  | columns(Columns)
  | taken_in(start: Size, hides_box: Bool)  // It's part of the entry that starts at that index.
  | cargo(Entry)                            // Any other line is meant for a container.

pub fn read_lines(text: Str) -> List<Line> {
  spec written = lines_of(text)
  claim result.size == written.size
  claim every index in 0..result.size { is_reading_at(result, written, index) }

  contents = lines_of(text)
  var lines = List<Line>(), columns = Columns {}
  while lines.size < contents.size {
    invariant lines.size <= contents.size and columns == columns_before(lines, lines.size)
    invariant every index in 0..lines.size { is_reading_at(lines, contents, index) }

    spec before = lines
    start = lines.size
    entry = Entry.read(contents[start..], columns)
    line = Line.read(contents[start], entry)
    if line is :columns(named) { columns = named }
    own_box = if line is :cargo(_) { box_in(entry.cells, columns) } else { none }
    lines.push(line)
    lines.append(taken_in(contents[start + 1..start + entry.line_count], start, own_box, columns))
    prove every index in 0..=start {
      columns_before(lines, index) == columns_before(before, index)
    } by {
      later_lines_change_no_columns(before, lines, index)
    }

    prove every index in start + 1..=lines.size { columns_before(lines, index) == columns } by {
      columns_last_until_named(lines, start + 1, index)
    }
  }

  lines
}

// The lines that a quote takes in. The last may well give the entry's own box, if the quoted cell
// is in the first column.
fn taken_in(contents: [Text], start: Size, own_box: ListedBox?, columns: Columns) -> List<Line> {
  claim result.size == contents.size
  claim every at, line in result {
    line is :taken_in(from, hides_box)
      and from == start
      and if box_on(contents[at], columns) is some(box) { hides_box or box == own_box }
  }

  // A stray quote may take in a table along with its column names.
  var lines = List<Line>(), inner = columns
  for content in contents {
    hides_box =
      [columns, inner].any(names => box_on(content, names) is some(box) and box != own_box)
    lines.push(:taken_in(start, hides_box))
    inner = named_columns(Entry.read([content], inner)) else inner
  }

  lines
}

// The box that a line would be by itself.
pub fn box_on(content: Text, columns: Columns) -> ListedBox? {
  if is_passed_over(content) { none } else { box_in(Entry.read([content], columns).cells, columns) }
}

// A line starts an entry or is inside one. If it's inside, and would by itself be a box, then it's
// marked as hiding one, unless that's the very box that the entry gives.
pub spec fn is_reading_at(lines: [Line], contents: [Text], index: Int) -> Bool {
  columns = columns_before(lines, index)
  if lines[index] is :taken_in(start, hides_box) {
    start < index < start + Entry.read(contents[start..], columns_before(lines, start)).line_count
      and if box_on(contents[index], columns) is some(box) {
        hides_box or gives_box(lines, start, box)
      }
  } else {
    is_reading_of(lines[index], contents[index], Entry.read(contents[index..], columns))
  }
}

pub spec fn gives_box(lines: [Line], index: Int, box: ListedBox) -> Bool {
  lines[index] is :cargo(entry)
    and entry.line_count > 1
    and box_in(entry.cells, columns_before(lines, index)) == box
}

proof fn later_lines_change_no_columns(before: [Line], after: [Line], index: Int) {
  require 0 <= index <= before.size <= after.size and identical(after[..before.size], before)
  claim columns_before(after, index) == columns_before(before, index)

  if index > 0 { later_lines_change_no_columns(before, after, index - 1) }
}

proof fn columns_last_until_named(lines: [Line], from: Int, to: Int) {
  require 0 <= from <= to <= lines.size and every at in from..to { lines[at] is not :columns(_) }
  claim columns_before(lines, to) == columns_before(lines, from)

  if to > from { columns_last_until_named(lines, from, to - 1) }
}

pub spec fn columns_before(lines: [Line], index: Int) -> Columns {
  decreases max(index, 0)

  if not (0 < index <= lines.size) {
    return Columns { number: 0, length: 1, slot: 2, destination: 3 }
  }

  if lines[index - 1] is :columns(named) { named } else { columns_before(lines, index - 1) }
}

// Only a comment or an empty line is a remark, and only a line that says so is a heading. Finding
// the cells and the label, and reading a heading's values, are only tested.
pub spec fn is_reading_of(line: Line, first: Str, entry: Entry) -> Bool {
  if has_length_and_slot(typed_cells(first)) and not is_remark(first) {
    return line is :cargo(kept) and kept == entry
  }

  content = entry.text
  if is_remark(content) { return line is :remark }
  if has_length_and_slot(typed_cells(content)) and line is not :cargo(_) { return false }
  match line {
    :remark | :taken_in(_, _) => false
    :cargo(kept) => kept == entry
    :ship(_) => labeled(content).0 is "ship" | "vessel"
    :ports(_) => labeled(content).0 is "ports" | "port order" | "rotation"
    :deck_tier(_) => labeled(content).0 == "deck tier"
    :floor(_) => labeled(content).0 is "floor" | "floors"
    :covers(_) => labeled(content).0 is "cover" | "covers"
    :columns(columns) => named_columns(entry) == columns
  }
}

pub spec fn is_remark(content: Str) -> Bool {
  content.starts_with("# ")
    or (content.starts_with("\"# ") and is_one_quoted_cell(content))
    or content.chars.all(
      letter => letter.is_space() or letter is ',' | ';' | ':' | '"' | '\u{feff}'
    )
}

// Every container's line has these, whichever columns they're in.
pub spec fn has_length_and_slot(cells: [Text]) -> Bool {
  cells.any(cell => read_feet(cell) is not none)
    and cells.any(cell => 5 <= cell.size <= 6 and cell.bytes.all(byte => byte is '0'..='9'))
}

// Reads the line that an entry starts on.
fn Line.read(first: Str, entry: Entry) -> Line {
  proved require if entry.line_count <= 1 { entry.text == first }
  claim is_reading_of(result, first, entry)

  // No quote turns a container's line into a heading.
  if entry.line_count > 1 and are_like_cargo(typed_cells(first)) and not is_passed_over(first) {
    return :cargo(entry)
  }

  content = entry.text
  if is_passed_over(content) { return :remark }

  // A container's number may be any word, even one of the labels below.
  cells = typed_cells(content)
  has_length = cells.any(cell => is_like_a_length(cell))
  has_slot = cells.any(cell => is_like_a_slot(cell))
  if has_length and has_slot { return :cargo(entry) }
  if named_columns(entry) is some(columns) { return :columns(columns) }
  if (has_length or has_slot) and not has_colon_label(content) { return :cargo(entry) }

  (label, values) = labeled(content)
  match label {
    "ship" | "vessel" => :ship(values.join(", "))
    "ports" | "port order" | "rotation" => :ports(port_names(after_label(content)))
    "deck tier" => :deck_tier(read_deck_tier(values))
    "floor" | "floors" => :floor(read_floor(words_in(values)))
    "cover" | "covers" => :covers(read_covers(words_in(values)))
    else => :cargo(entry)
  }
}

// A spreadsheet puts quotes round a comment that has its separator in it.
fn is_passed_over(content: Str) -> Bool {
  claim result == is_remark(content)

  content.starts_with("# ")
    or content.chars.all(is_filler)
    or (content.starts_with("\"# ") and is_one_quoted_cell(content))
}

// A spreadsheet's empty row still has its separators, and may have quotes or a byte order mark.
fn is_filler(letter: Char) -> Bool {
  letter.is_space() or letter is ',' | ';' | ':' | '"' | '\u{feff}'
}

// Whether only empty cells follow the quotes that the line opens with.
fn is_one_quoted_cell(content: Str) -> Bool {
  inside = content.strip_prefix("\"") else return false
  inside.replace("\"\"", "").cut('"').1 is some(rest) and rest.chars.all(is_filler)
}

fn read_deck_tier(values: [Text]) -> Tier? {
  [value] = values else return none
  number = try value.to_int()
  if number >= lowest_deck_tier { Tier.of(number) } else { none }
}

// In lower case. A part's numbers may be in its own cell, or have a cell each.
fn words_in(values: [Text]) -> List<Text> {
  unicode.words(values.join(" ")).map(word => word.lower_ascii())
}

fn read_floor(words: [Text]) -> Floor? {
  [.., "tier" | "tiers", height] = words else return none
  (bays, rows) = try read_bays_and_rows(words[..words.size - 2])
  Floor { bays, rows, tier: try Tier.of(try height.parse_digits(10)) }
}

fn read_covers(words: [Text]) -> CoverLine? {
  (bays, rows) = try read_bays_and_rows(words)
  CoverLine { bays, rows }
}

// Reads the words of "bays 02 06, rows 05 07".
fn read_bays_and_rows(words: [Text]) -> (Set<Bay>, Set<Row>)? {
  rows_at = try words.find_where(word => word is "row" | "rows")
  if words[..rows_at] is not ["bay" | "bays", _, ..] { return none }
  var bays = Set<Bay>()
  for word in words[1..rows_at] { bays.add(try Bay.of(try word.parse_digits(10))) }
  (bays, try read_rows(words[rows_at + 1..]))
}

fn read_rows(words: [Text]) -> Set<Row>? {
  if words is ["all"] { return Set.of(all_rows) }
  var rows = Set<Row>()
  for word in words { rows.add(try Row.of(try word.parse_digits(10))) }
  if rows.is_empty() { none } else { rows }
}
