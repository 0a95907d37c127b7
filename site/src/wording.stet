// The sentences in which the page explains codes, faults and lines that it can't read.
import ./covers { Cover }
import ./faults { Fault }
import ./floors { Floors }
import ./lifts { Dig }
import ./manifest { most_in_one_slot }
import ./plan { Call, Plan }
import ./reports { Totals }
import ./skipped { Reason }
import ./slot { Bay, Row, Slot, SlotError, Tier, all_rows, lowest_deck_tier }
import ./support { Support }

pub const floor_example = "Floor: bays 02 06, rows 05 07, tier 06"
const cover_example = "Cover: bays 02 06, rows 02 01 03"
pub const cover_advice = "To give the covers, add lines such as “{cover_example}”."

pub fn ordinal(number: Int) -> Text {
  is_teen = number % 100 is 11..=13
  suffix = match number % 10 {
    1 if not is_teen => "st"
    2 if not is_teen => "nd"
    3 if not is_teen => "rd"
    else => "th"
  }

  "{number}{suffix}"
}

fn boxes(count: Int) -> Text { count.with_noun("box", "boxes") }

pub fn bay_meaning(bay: Bay) -> Text {
  if bay % 2 == 1 {
    return "Odd, so twenty feet long: the {ordinal((bay + 1) / 2)} from the bow."
  }

  "Even, so forty feet long: it takes up bays {(bay - 1).zero_pad(2)} and {(bay + 1).zero_pad(2)}."
}

pub fn row_meaning(row: Row) -> Text {
  if row == 0 { return "On the ship's centerline." }
  if row % 2 == 0 {
    return "Even, so to port (left): the {ordinal(row / 2)} from the middle."
  }

  "Odd, so to starboard (right): the {ordinal((row + 1) / 2)} from the middle."
}

pub fn tier_meaning(slot: Slot, floors: Floors) -> Text {
  floor = floors.under(slot)
  if slot.tier < floor {
    if floors.given.is_empty() {
      return "Not on this ship, whose deck starts at tier {floor}."
    }

    return "Below {floor_at(floor)} here."
  }

  count = ordinal((slot.tier - floor) / 2 + 1)
  if slot.is_on_deck() {
    "On deck: the {count} above the hatch cover."
  } else {
    "In the hold: the {count} from the bottom."
  }
}

fn floor_at(tier: Tier) -> Text {
  if tier < lowest_deck_tier {
    "the hold's floor, which is at tier {tier.zero_pad(2)}"
  } else {
    "the deck, which starts at tier {tier}"
  }
}

pub table slot_error(error: SlotError) -> Str {
  :not_six_digits => "A slot has six digits: two each for its bay, row and tier."
  :no_bay_zero    => "Bays start at 01."
  :no_tier_zero   => "Tiers start at 02."
  :odd_tier       => "Tiers go up in twos, so they're always even."
}

pub fn skip_reason(reason: Reason) -> Text {
  match reason {
    :too_few_cells => "It needs a container, a length, a slot and a destination."
    :no_number => "The container has no number."
    :bad_length(length) => "“{length}” isn't a length of 20, 40 or 45 feet."
    :bad_slot(code, error) => "“{code}” isn't a slot. {slot_error(error)}"
    :below_deck_tier(tier, deck_tier) => "The deck starts at tier {deck_tier}. If this ship's starts lower, add a line such as “Deck tier: {tier}”."
    :below_floor(slot, floor) => "Slot {slot.code()} is below {floor_at(floor)} there."
    :crowded(slot) => "Slot {slot.code()} is already booked {most_in_one_slot} times over."
    :unclear_columns => "It doesn't name all of Container, Length, Slot and Destination, so the lines under it may be read from the wrong columns."
    :bad_deck_tier => "The deck tier has to be an even number from 70 to 98."
    :second_deck_tier => "The list already has a deck tier. The first one counts."
    :bad_floor => "A floor needs its bays (01 to 99), its rows (00 to 99, or all) and one even tier (02 to 98), as in “{floor_example}”."
    :bad_cover =>
      "A cover needs its bays (01 to 99) and its rows (00 to 99, or all), as in “{cover_example}”."
    :overlapping_covers => "It would make two different covers overlap, so none of it counts."
    :second_port_order => "The list already has a port order."
    :in_quotes(line) => "It would be a box, but a quote makes it part of line {line}. If it's a box, take that quote out."
  }
}

// What happens to a container at a port, as a title and a sentence.
pub fn verdict(plan: Plan, call: Call, id: Size) -> (Text, Text) {
  here = call.place.name
  if call.digs.get(id) is some(dig) {
    (if call.is_buried(id) { "Buried" } else { "Comes off at {here}" }, dig_summary(dig))
  } else if plan.stow.call(id) < call.index {
    ("Gone", "It comes off before the ship reaches {here}.")
  } else if call.extra_moves.has(id) {
    blocked = boxes(call.blocked_by(id).size)
    (
      "One extra move",
      "It's in the way of {blocked} for {here}, so it's lifted off once and reloaded.",
    )
  } else {
    ("Stays aboard", "It's in nobody's way at {here}.")
  }
}

fn dig_summary(dig: Dig) -> Text {
  if dig.lifts.is_empty() {
    if dig.covers.is_empty() { return "Nothing is above it, so it comes straight off." }
    return "No box is in its way, but {dig.covers.size.with_noun("cover", "covers")} must be opened."
  }

  lifts = "{boxes(dig.lifts.size)} must be lifted first"
  match dig.reload_count {
    0 => "{lifts}, and none needs reloading."
    1 => "{lifts}, and 1 needs reloading."
    else => "{lifts}, and {dig.reload_count} need reloading."
  }
}

pub fn totals_line(totals: Totals) -> Text {
  containers = totals.containers.with_noun("container", "containers")
  moves = totals.extra_moves.with_noun("extra move", "extra moves")
  "{containers}, {totals.buried.with_commas()} buried, {moves}"
}

// Its rows are given from port to starboard, as they're drawn.
pub fn cover_name(cover: Cover) -> Text {
  bay = "Cover of bay {cover.bay.zero_pad(2)}"
  if cover.rows.size == all_rows.size { return "{bay}, all rows" }
  rows = cover.rows.keys().sorted_by(row => if row % 2 == 0 { -row } else { row })
  "{bay}, {if rows.size == 1 { "row" } else { "rows" }} {rows.map(row => row.zero_pad(2)).join(" ")}"
}

pub table fault_title(fault: Fault) -> Str {
  :double_booked(_, _) => "Double-booked"
  :unsupported(_)      => "Unsupported"
  :wrong_bay           => "Wrong bay"
  :unknown_port        => "Unknown port"
  :repeated_number(_)  => "Listed twice"
}

pub fn fault_detail(plan: Plan, id: Size, fault: Fault) -> Text {
  container = plan.stow.containers[id]
  match fault {
    :double_booked(other, count) => clash_detail(plan, container.slot, other, count)
    :unsupported(support) => support_detail(container.slot, support)
    :wrong_bay => wrong_bay_detail(container.feet, container.slot)
    :unknown_port if container.destination.is_empty() =>
      "It has no destination, so it's taken to stay aboard."
    :unknown_port =>
      "“{container.destination}” isn't in the port order, so it's taken to stay aboard."
    :repeated_number(other) => "The same number is also in slot {plan.stow.slot(other).code()}."
  }
}

fn clash_detail(plan: Plan, slot: Slot, other_id: Size, count: Size) -> Text {
  other = plan.stow.containers[other_id]
  more = if count > 1 { " It overlaps {count - 1} more as well." } else { "" }
  if other.slot == slot {
    return "{other.number} is listed in the very same slot.{more}"
  }

  shared = max(slot.fore_bay(), other.slot.fore_bay())
  "It and {other.number}, in slot {other.slot.code()}, both take up bay {shared.zero_pad(2)}.{more}"
}

fn support_detail(slot: Slot, support: Support) -> Text {
  below = (slot.tier - 2).zero_pad(2)
  match support {
    :firm => panic("a firm footing isn't a fault")
    :floating => "Nothing is listed under it, in tier {below}."
    :overhanging(bay) => "One end hangs in the air: bay {bay.zero_pad(2)} is empty in tier {below}."
    :mid_roof => "An end rests on the middle of a forty-footer, which has no corner posts there."
  }
}

fn wrong_bay_detail(feet: Int, slot: Slot) -> Text {
  if slot.is_forty_foot() {
    "A {feet}-foot box belongs in an odd bay. It's drawn and counted in both halves of this even one."
  } else {
    "A {feet}-foot box belongs in an even bay. It's drawn and counted in this odd one alone."
  }
}
