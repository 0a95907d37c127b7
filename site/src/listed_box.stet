// What makes a box of an entry's cells, and how a length and a slot are written.
import ./columns { Columns }
import ./skipped { Reason }
import ./slot { Slot, SlotError, is_slot_code }

// A box's four cells as they're written. `feet` is read from `length`, and `slot` from `code`.
pub data ListedBox {
  number: Text,
  length: Text,
  code: Text,
  destination: Text,
  feet: Int,
  slot: Slot,
}

pub fn ListedBox.read(cells: [Text], columns: Columns) -> ListedBox fails Reason {
  claim succeeds
    == (cells.get(columns.number) is some(number)
      and not number.is_empty()
      and cells.get(columns.length) is some(length)
      and read_feet(length) is not none
      and cells.get(columns.slot) is some(code)
      and padded_slot(code) is not none
      and cells.get(columns.destination) is not none)
  claim if succeeds {
    result.number == cells[columns.number]
      and result.length == cells[columns.length]
      and result.code == cells[columns.slot]
      and result.destination == cells[columns.destination]
      and read_feet(result.length) == result.feet
      and padded_slot(result.code) == result.slot
  }

  number = cells.get(columns.number) else fail Reason.too_few_cells
  length = cells.get(columns.length) else fail Reason.too_few_cells
  code = cells.get(columns.slot) else fail Reason.too_few_cells
  destination = cells.get(columns.destination) else fail Reason.too_few_cells
  if number.is_empty() { fail Reason.no_number }
  feet = read_feet(length) else fail Reason.bad_length(length)
  slot = read_padded_slot(code) catch error { fail Reason.bad_slot(code, error) }
  ListedBox { number, length, code, destination, feet, slot }
}

pub fn box_in(cells: [Text], columns: Columns) -> ListedBox? {
  claim if ListedBox.read(cells, columns) returns box { result == box } else { result is none }

  ListedBox.read(cells, columns) catch _ { return none }
}

// Whether the cells look meant for a box, whichever columns they're in.
pub fn are_like_cargo(cells: [Text]) -> Bool {
  cells.any(cell => is_like_a_length(cell)) and cells.any(cell => is_like_a_slot(cell))
}

pub fn is_like_a_slot(cell: Str) -> Bool {
  cell.size is 5 | 6 and cell.bytes.all(byte => byte.is_digit())
}

pub fn is_like_a_length(cell: Str) -> Bool { read_feet(cell) is not none }

// Reads 20, 40', 40 ft or 40HC. A 45-footer stands in a forty-foot slot.
pub fn read_feet(length: Str) -> Int? {
  claim every feet in [20, 40, 45] {
    (result == feet)
      == (length.starts_with("{feet}") and not length.bytes[2..].any(byte => byte is '0'..='9'))
  }

  claim result is none | some(20 | 40 | 45)

  if length.size < 2 or length.bytes[2..].any(byte => byte.is_digit()) { return none }
  [20, 40, 45].first_where(feet => length.starts_with("{feet}"))
}

// A spreadsheet drops the leading zero of a slot in the first nine bays.
pub fn read_padded_slot(code: Str) -> Slot fails SlotError {
  spec whole = if code.size == 5 { "0".bytes + code.bytes } else { code.bytes }
  claim succeeds == is_slot_code(whole)
  claim if succeeds { result.has_code(whole) }

  if code.size != 5 { return Slot.read(code) }
  Slot.read("0{code}") catch _ { fail SlotError.not_six_digits }
}

pub fn padded_slot(code: Str) -> Slot? {
  read_padded_slot(code) catch _ { return none }
}

// Every container's line has these, whichever columns they're in.
pub spec fn has_length_and_slot(cells: [Text]) -> Bool {
  cells.any(cell => read_feet(cell) is not none)
    and cells.any(cell => 5 <= cell.size <= 6 and cell.bytes.all(byte => byte is '0'..='9'))
}
