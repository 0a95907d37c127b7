// The column names, which say where a box's four cells are in each entry under them.
import csv
import ./entry { Entry, typed_cells }

// Where each field is among an entry's cells, what separates the names, and how many there are.
pub data Columns {
  number: Size = 0,
  length: Size = 1,
  slot: Size = 2,
  destination: Size = 3,
  separator: csv.Separator? = none,
  count: Size = 4,
}

// What each column may be called, with the best name first. A box leaves this ship at its port of
// discharge, even if a sheet gives it a destination beyond that.
const number_names: List<Text> = [
  "container", "container number", "container no", "number", "box", "id",
]

const length_names: List<Text> = ["length", "size", "feet", "ft"]
const slot_names: List<Text> = ["slot", "position", "stowage", "cell"]

const port_column_names: List<Text> = [
  "pod", "discharge port", "port of discharge", "destination", "port",
]

// Gives none unless the entry names all four columns.
pub fn named_columns(entry: Entry) -> Columns? {
  // Spaces set names apart in the same way whichever columns came before.
  cells = if entry.separator is none { typed_cells(entry.text) } else { entry.cells }
  Columns {
    number: try column_named(cells, number_names),
    length: try column_named(cells, length_names),
    slot: try column_named(cells, slot_names),
    destination: try column_named(cells, port_column_names),
    separator: entry.separator,
    count: cells.size,
  }
}

// Whether the line is plainly meant to name the columns, even if it doesn't name all four.
pub fn is_like_column_names(cells: [Text]) -> Bool {
  [number_names, length_names, slot_names, port_column_names].count(
    names => column_named(cells, names) is not none
  ) >= 2
}

fn column_named(cells: [Text], names: [Text]) -> Size? {
  for name in names {
    column = cells.find_where(cell => (cell.strip_suffix(".") else cell).equals_no_case_ascii(name))
    if column is not none { return column }
  }

  none
}
