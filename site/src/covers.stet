// The hatch covers, each of which closes part of the hold and carries the deck boxes over it.
// Elsewhere, a cover is known by its place in the list.
import ./slot { Bay, Row, Slot }

// An even bay's cover spans both its odd bays.
pub data Cover { bay: Bay, rows: Set<Row> }

// What one line of a list gives: a cover for each of these bays.
pub data CoverLine { bays: Set<Bay>, rows: Set<Row> }

pub type Covers { pub readonly all: List<Cover> }
  claim every later in 0..@all.size {
    every earlier in 0..later {
      not @all[earlier].overlaps(@all[later].bay, @all[later].rows)
    }
  }

pub fn Covers.new() -> Covers { Covers { all: [] } }

// Whether either half of the slot is in the cover's bays and rows, at any height.
pub fn Cover.spans(self, slot: Slot) -> Bool {
  claim result == (@rows.has(slot.row) and slot.shares_stack(Slot { ..slot, bay: @bay }))

  @reaches(slot.bay) and @rows.has(slot.row)
}

pub fn Cover.reaches(self, bay: Bay) -> Bool { bays_meet(@bay, bay) }

// An even bay reaches one further each way.
fn bays_meet(a: Bay, b: Bay) -> Bool { (a - b).abs() <= Int(a % 2 == 0) + Int(b % 2 == 0) }

fn Cover.overlaps(self, bay: Bay, rows: Set<Row>) -> Bool { @reaches(bay) and @rows.has_any(rows) }

fn Cover.is_at(self, bay: Bay, rows: Set<Row>) -> Bool { @bay == bay and @rows == rows }

fn Covers.has(self, bay: Bay, rows: Set<Row>) -> Bool { @all.any(cover => cover.is_at(bay, rows)) }

pub fn Covers.has_all(self, line: CoverLine) -> Bool { line.bays.all(bay => @has(bay, line.rows)) }

// Whether the line would make two different covers overlap, even two of its own.
pub fn Covers.clashes_with(self, line: CoverLine) -> Bool {
  line.bays.any(bay => {
    line.bays.any(other => other != bay and bays_meet(other, bay))
      or @all.any(cover => cover.overlaps(bay, line.rows) and not cover.is_at(bay, line.rows))
  })
}

// A line that clashes adds nothing.
pub fn Covers.add(edit self, line: CoverLine) {
  claim if (old self).clashes_with(line) { identical(self, old self) } else { @has_all(line) }
  claim @all.size >= old @all.size and every at, cover in old @all { identical(@all[at], cover) }
  claim every at in old @all.size..@all.size { line.gives(@all[at]) }

  if @clashes_with(line) { return }
  for bay in line.bays {
    invariant every done in line.bays { _rest.has(done) or @has(done, line.rows) }
    invariant every cover in @all {
      every named in line.bays {
        cover.is_at(named, line.rows) or not cover.overlaps(named, line.rows)
      }
    }

    if not @has(bay, line.rows) { @all.push(Cover { bay, rows: line.rows }) }
  }
}

pub spec fn CoverLine.gives(self, cover: Cover) -> Bool {
  @bays.has(cover.bay) and @rows == cover.rows
}

// No twenty-foot slot is under two covers, or on two.
pub proof fn covers_never_overlap(covers: Covers, earlier: Size, later: Size, slot: Slot) {
  require earlier < later < covers.all.size and slot.bay % 2 == 1
  claim not (covers.all[earlier].spans(slot) and covers.all[later].spans(slot))
}
