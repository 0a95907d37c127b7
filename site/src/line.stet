// What each line of a list is.
import unicode
import ./columns { Columns, named_columns }
import ./covers { CoverLine }
import ./entry { Entry, typed_cells }
import ./floors { Floor }
import ./label { after_label, has_colon_label, labeled }
import ./listed_box {
  ListedBox, are_like_cargo, box_in, has_length_and_slot, is_like_a_length, is_like_a_slot,
}
import ./port_order { port_names }
import ./slot { Bay, Row, Tier, all_rows, lowest_deck_tier }

pub type LineKind =
  | remark  // A comment, or a line with nothing on it.
  | ship(Text)
  | ports(List<Text>)
  | deck_tier(Tier?)    // It's none if that isn't a tier on deck.
  | floor(Floor?)       // It's none if any part of it can't be read.
  | covers(CoverLine?)  // So is this.
  | columns(Columns)
  | taken_in(start: Size, hides_box: Bool)  // It's part of the entry that starts at that index.
  | cargo(Entry)                            // Any other line is meant for a container.

pub fn kinds_of(lines: [Text]) -> List<LineKind> {
  claim result.size == lines.size
  claim every index in 0..result.size { is_reading_at(result, lines, index) }
  claim every index, kind in result {
    if kind is :cargo(entry) and entry.line_count <= 1 { entry.text == lines[index] }
  }

  var kinds = List<LineKind>(), columns = Columns {}
  while kinds.size < lines.size {
    invariant kinds.size <= lines.size and columns == columns_before(kinds, kinds.size)
    invariant every index in 0..kinds.size { is_reading_at(kinds, lines, index) }

    spec before = kinds
    start = kinds.size
    entry = Entry.read(lines[start..], columns)
    kind = LineKind.read(lines[start], entry)
    if kind is :columns(named) { columns = named }
    own_box = if kind is :cargo(_) { box_in(entry.cells, columns) } else { none }
    kinds.push(kind)
    kinds.append(taken_in(lines[start + 1..start + entry.line_count], start, own_box, columns))
    prove every index in 0..=start {
      columns_before(kinds, index) == columns_before(before, index)
    } by {
      later_lines_change_no_columns(before, kinds, index)
    }

    prove every index in start + 1..=kinds.size { columns_before(kinds, index) == columns } by {
      columns_last_until_named(kinds, start + 1, index)
    }
  }

  kinds
}

// The lines that a quote takes in. The last may well give the entry's own box, if the quoted cell
// is in the first column.
fn taken_in(lines: [Text], start: Size, own_box: ListedBox?, columns: Columns) -> List<LineKind> {
  claim result.size == lines.size
  claim every at, kind in result {
    kind is :taken_in(from, hides_box)
      and from == start
      and if box_on(lines[at], columns) is some(box) { hides_box or box == own_box }
  }

  // A stray quote may take in a table along with its column names.
  var kinds = List<LineKind>(), inner = columns
  for line in lines {
    hides_box = [columns, inner].any(names => box_on(line, names) is some(box) and box != own_box)
    kinds.push(:taken_in(start, hides_box))
    inner = named_columns(Entry.read([line], inner)) else inner
  }

  kinds
}

// The box that a line would be by itself.
pub fn box_on(line: Text, columns: Columns) -> ListedBox? {
  if is_passed_over(line) { none } else { box_in(Entry.read([line], columns).cells, columns) }
}

// The kind of the line that an entry starts on.
fn LineKind.read(first_line: Str, entry: Entry) -> LineKind {
  proved require if entry.line_count <= 1 { entry.text == first_line }
  claim is_reading_of(result, first_line, entry)

  // No quote turns a container's line into a heading.
  if entry.line_count > 1
      and are_like_cargo(typed_cells(first_line))
      and not is_passed_over(first_line) {
    return :cargo(entry)
  }

  if is_passed_over(entry.text) { return :remark }

  // A container's number may be any word, even one of the labels below, and a line that's taken for
  // a heading gets no notice. So this tries every separator for a length and a slot, and not just
  // the one that gave `entry.cells`.
  cells = typed_cells(entry.text)
  has_length = cells.any(cell => is_like_a_length(cell))
  has_slot = cells.any(cell => is_like_a_slot(cell))
  if has_length and has_slot { return :cargo(entry) }
  if named_columns(entry) is some(columns) { return :columns(columns) }
  if (has_length or has_slot) and not has_colon_label(entry.text) { return :cargo(entry) }

  (label, values) = labeled(entry.text)
  match label {
    "ship" | "vessel" => :ship(values.join(", "))
    "ports" | "port order" | "rotation" => :ports(port_names(after_label(entry.text)))
    "deck tier" => :deck_tier(read_deck_tier(values))
    "floor" | "floors" => :floor(read_floor(words_in(values)))
    "cover" | "covers" => :covers(read_covers(words_in(values)))
    else => :cargo(entry)
  }
}

// A spreadsheet puts quotes round a comment that has its separator in it.
fn is_passed_over(text: Str) -> Bool {
  claim result == is_remark(text)

  text.starts_with("# ")
    or text.chars.all(is_filler)
    or (text.starts_with("\"# ") and is_one_quoted_cell(text))
}

// A spreadsheet's empty row still has its separators, and may have quotes or a byte order mark.
fn is_filler(letter: Char) -> Bool {
  letter.is_space() or letter is ',' | ';' | ':' | '"' | '\u{feff}'
}

// Whether only empty cells follow the quotes that the text opens with.
fn is_one_quoted_cell(text: Str) -> Bool {
  inside = text.strip_prefix("\"") else return false
  inside.replace("\"\"", "").cut('"').1 is some(rest) and rest.chars.all(is_filler)
}

fn read_deck_tier(values: [Text]) -> Tier? {
  [value] = values else return none
  number = try value.to_int()
  if number >= lowest_deck_tier { Tier.of(number) } else { none }
}

// In lower case. A part's numbers may be in its own cell, or have a cell each.
fn words_in(values: [Text]) -> List<Text> {
  unicode.words(values.join(" ")).map(word => word.lower_ascii())
}

fn read_floor(words: [Text]) -> Floor? {
  [.., "tier" | "tiers", height] = words else return none
  (bays, rows) = try read_bays_and_rows(words[..words.size - 2])
  Floor { bays, rows, tier: try Tier.of(try height.parse_digits(10)) }
}

fn read_covers(words: [Text]) -> CoverLine? {
  (bays, rows) = try read_bays_and_rows(words)
  CoverLine { bays, rows }
}

// Reads the words of "bays 02 06, rows 05 07".
fn read_bays_and_rows(words: [Text]) -> (Set<Bay>, Set<Row>)? {
  rows_at = try words.find_where(word => word is "row" | "rows")
  if words[..rows_at] is not ["bay" | "bays", _, ..] { return none }
  var bays = Set<Bay>()
  for word in words[1..rows_at] { bays.add(try Bay.of(try word.parse_digits(10))) }
  (bays, try read_rows(words[rows_at + 1..]))
}

fn read_rows(words: [Text]) -> Set<Row>? {
  if words is ["all"] { return Set.of(all_rows) }
  var rows = Set<Row>()
  for word in words { rows.add(try Row.of(try word.parse_digits(10))) }
  if rows.is_empty() { none } else { rows }
}

// The rest of this file is the terms that the claims are written in, and their lemmas.

// A line starts an entry or is inside one. If it's inside, and would by itself be a box, then it's
// marked as hiding one, unless that's the very box that the entry gives.
pub spec fn is_reading_at(kinds: [LineKind], lines: [Text], index: Int) -> Bool {
  columns = columns_before(kinds, index)
  if kinds[index] is :taken_in(start, hides_box) {
    start < index < start + Entry.read(lines[start..], columns_before(kinds, start)).line_count
      and if box_on(lines[index], columns) is some(box) {
        hides_box or gives_box(kinds, start, box)
      }
  } else {
    is_reading_of(kinds[index], lines[index], Entry.read(lines[index..], columns))
  }
}

pub spec fn gives_box(kinds: [LineKind], index: Int, box: ListedBox) -> Bool {
  kinds[index] is :cargo(entry)
    and entry.line_count > 1
    and box_in(entry.cells, columns_before(kinds, index)) == box
}

pub spec fn columns_before(kinds: [LineKind], index: Int) -> Columns {
  decreases max(index, 0)

  if not (0 < index <= kinds.size) {
    return Columns { number: 0, length: 1, slot: 2, destination: 3 }
  }

  if kinds[index - 1] is :columns(named) { named } else { columns_before(kinds, index - 1) }
}

// Only a comment or an empty line is a remark, and only a line that says so is a heading. Finding
// the cells and the label, and reading a heading's values, are only tested.
pub spec fn is_reading_of(kind: LineKind, first_line: Str, entry: Entry) -> Bool {
  if has_length_and_slot(typed_cells(first_line)) and not is_remark(first_line) {
    return kind is :cargo(kept) and kept == entry
  }

  if is_remark(entry.text) { return kind is :remark }
  if has_length_and_slot(typed_cells(entry.text)) and kind is not :cargo(_) { return false }
  match kind {
    :remark | :taken_in(_, _) => false
    :cargo(kept) => kept == entry
    :ship(_) => labeled(entry.text).0 is "ship" | "vessel"
    :ports(_) => labeled(entry.text).0 is "ports" | "port order" | "rotation"
    :deck_tier(_) => labeled(entry.text).0 == "deck tier"
    :floor(_) => labeled(entry.text).0 is "floor" | "floors"
    :covers(_) => labeled(entry.text).0 is "cover" | "covers"
    :columns(columns) => named_columns(entry) == columns
  }
}

pub spec fn is_remark(text: Str) -> Bool {
  text.starts_with("# ")
    or (text.starts_with("\"# ") and is_one_quoted_cell(text))
    or text.chars.all(letter => letter.is_space() or letter is ',' | ';' | ':' | '"' | '\u{feff}')
}

proof fn later_lines_change_no_columns(before: [LineKind], after: [LineKind], index: Int) {
  require 0 <= index <= before.size <= after.size and identical(after[..before.size], before)
  claim columns_before(after, index) == columns_before(before, index)

  if index > 0 { later_lines_change_no_columns(before, after, index - 1) }
}

proof fn columns_last_until_named(kinds: [LineKind], from: Int, to: Int) {
  require 0 <= from <= to <= kinds.size and every at in from..to { kinds[at] is not :columns(_) }
  claim columns_before(kinds, to) == columns_before(kinds, from)

  if to > from { columns_last_until_named(kinds, from, to - 1) }
}
