// The grid that the drawings are laid on. A list needn't give the ship's whole shape, so the grid
// is the smallest that has room for every container, and for the shape that it does give.
import ./covers { Covers }
import ./floors { Floors }
import ./slot { Bay, Row, Slot, Tier, all_rows, lowest_deck_tier }
import ./stow { Container }

// Even an empty hold or deck is drawn this many tiers high.
const least_tiers = 3

// Two odd bays that a forty-footer can span, or one odd bay by itself.
pub data BayGroup { bays: List<Bay> }

pub data Frame {
  // From the bow to the stern.
  groups: List<BayGroup>,
  // From port to starboard, which is left to right when facing the bow.
  rows: List<Row>,
  hold_rows: List<Row>,
  // From the top down. The first `deck_height` of them are on deck.
  tiers: List<Tier>,
  deck_height: Size,
}

pub fn Frame.new(containers: [Container], floors: Floors, covers: Covers) -> Frame {
  slots = containers.map(container => container.slot)
    + floors.given.flat_map(floor => aft_edge(floor.bays.keys(), floor.rows, floor.tier))
    + covers.all.flat_map(cover => aft_edge([cover.bay], cover.rows, floors.deck_tier))
  hold = slots.filter(slot => not slot.is_on_deck())
  has_center_row = slots.any(slot => slot.row == 0)
  deck_tiers = tiers_around(floors.deck_tier, slots.filter(slot => slot.is_on_deck()))
  Frame {
    groups: bay_groups(slots),
    rows: rows_across(slots, has_center_row),
    hold_rows: rows_across(if hold.is_empty() { slots } else { hold }, has_center_row),
    tiers: deck_tiers + tiers_around(2, hold),
    deck_height: deck_tiers.size,
  }
}

// The slots that a part of the ship's shape needs room for. They're in an odd bay, so that only the
// containers decide how bays are paired. "All rows" says nothing of how broad the ship is.
fn aft_edge(bays: [Bay], rows: Set<Row>, tier: Tier) -> List<Slot> {
  last = Slot { bay: bays.max() else return [], row: 1, tier }
  named: List<Row> = if rows.size == all_rows.size { [last.row] } else { rows.keys() }
  named.map(row => Slot { bay: last.aft_bay(), row, tier })
}

fn rows_across(slots: [Slot], has_center_row: Bool) -> List<Row> {
  each_side = max(1, slots.map(slot => (slot.row + 1) / 2).max() else 0)
  var rows = List<Row>()
  for step in reverse 1..=each_side {
    if Row.of(step * 2) is some(row) { rows.push(row) }
  }

  if has_center_row { rows.push(0) }
  for step in 1..=each_side { rows.push(step * 2 - 1) }
  rows
}

fn tiers_around(usual_floor: Tier, slots: [Slot]) -> List<Tier> {
  var lowest: Int = usual_floor, highest = usual_floor + 2 * (least_tiers - 1)
  for slot in slots {
    (lowest, highest) = (min(lowest, slot.tier), max(highest, slot.tier))
  }

  List
    .filled_by((highest - lowest) / 2 + 1, step => highest - 2 * step)
    .filter_map(tier => Tier.of(tier))
}

// Most ships pair 01 with 03, and 05 with 07. A lone twenty-foot bay shifts the pairs after it,
// which shows in the even bays that the list uses.
fn bay_groups(slots: [Slot]) -> List<BayGroup> {
  var listed_in = List.filled(106, 0)
  for slot in slots { listed_in[slot.bay] += 1 }
  last = slots.map(slot => Int(slot.aft_bay())).max() else 1

  var groups = List<BayGroup>(), bay = 1
  while bay <= last {
    is_alone = bay == 99 or listed_in[bay + 3] > max(listed_in[bay + 1], listed_in[bay + 5])
    groups.push(BayGroup { bays: if is_alone { [bay] } else { [bay, bay + 2] } })
    bay += if is_alone { 2 } else { 4 }
  }

  groups
}

// A pair goes by the even bay between its two.
pub fn BayGroup.number(self) -> Bay {
  if @bays.size == 2 { @bays[0] + 1 } else { @bays[0] }
}

pub fn BayGroup.name(self) -> Text { "Bay {@number().zero_pad(2)}" }

// A slot that straddles two groups belongs to the forward one.
pub fn BayGroup.holds(self, slot: Slot) -> Bool { @bays.has(slot.fore_bay()) }

pub fn Frame.nearest_group(self, slot: Slot) -> Size {
  @groups.find_where(group => group.holds(slot)) else @groups.size - 1
}

pub fn Frame.has_place_for(self, slot: Slot) -> Bool {
  rows = if slot.is_on_deck() { @rows } else { @hold_rows }
  rows.has(slot.row) and @tiers.has(slot.tier) and @groups.any(group => group.holds(slot))
}

// The deck's lowest tier if this one is on deck, and otherwise the hold's.
pub fn Frame.lowest_under(self, tier: Tier) -> Tier {
  @tiers[(if tier >= lowest_deck_tier { @deck_height } else { @tiers.size }) - 1]
}

// Counts from 0 at the top.
pub fn Frame.level(self, tier: Tier) -> Size {
  @tiers.find(tier) else panic("the tier is in the frame")
}

// Counts from 0 at the left.
pub fn Frame.column(self, row: Row) -> Size {
  @rows.find(row) else panic("the row is in the frame")
}

// Every place in the cross section at an odd bay, in reading order.
pub fn Frame.places_in(self, bay: Bay) -> List<Slot> {
  @tiers
    .flat_map(tier => @rows.map(row => Slot { bay, row, tier }))
    .filter(slot => @has_place_for(slot))
}

// The place next to this one in its cross section. Right and down are positive.
pub fn Frame.beside(self, place: Slot, right: Int, down: Int) -> Slot? {
  row = try @rows.get((try @rows.find(place.row)) + right)
  tier = try @tiers.get((try @tiers.find(place.tier)) + down)
  next = Slot { bay: place.bay, row, tier }
  if @has_place_for(next) { next } else { none }
}
