// Whether a container has something to stand on.
import ./floors { Floors }
import ./slot { Bay, Slot }
import ./stow { Stow }

pub type Support =
  | firm
  | floating  // Nothing is in the tier below.
  | overhanging(empty_bay: Bay)  // Only half of a forty-footer has something below it.
  | mid_roof  // An end is on the middle of a forty-footer, which has no corner posts there.

pub fn support_of(stow: Stow, id: Size, floors: Floors) -> Support {
  require id < stow.size()
  spec own = stow.slot(id)
  spec has_fore = has_anything_under(stow, own, floors, own.fore_bay())
  spec has_aft = has_anything_under(stow, own, floors, own.aft_bay())
  claim (result is :firm) == not is_unsupported(stow, own, floors)
  claim (result is :floating) == (not has_fore and not has_aft)
  claim if result is :overhanging(bay) {
    own.occupies(bay) and not has_anything_under(stow, own, floors, bay)
  }

  claim if result is :mid_roof { has_fore and has_aft }

  // Nothing that's called firm has thin air under any part of it.
  claim if result is :firm { has_fore and has_aft }

  slot = stow.slot(id)
  (fore, aft) = (slot.fore_bay(), slot.aft_bay())
  is_fore_on_floor = slot.tier == floors.under_half(slot, fore)
  is_aft_on_floor = slot.tier == floors.under_half(slot, aft)
  if is_fore_on_floor and is_aft_on_floor { return :firm }

  below = stow.stacked_with(slot).filter(other => stow.slot(other).tier == slot.tier - 2)
  if (is_fore_on_floor or below.any(other => stow.slot(other).fore_bay() == fore))
      and (is_aft_on_floor or below.any(other => stow.slot(other).aft_bay() == aft)) {
    return :firm
  }

  is_fore_filled = is_fore_on_floor or below.any(other => stow.slot(other).fills(fore))
  is_aft_filled = is_aft_on_floor or below.any(other => stow.slot(other).fills(aft))
  match (is_fore_filled, is_aft_filled) {
    (false, false) => :floating
    (false, true) => :overhanging(fore)
    (true, false) => :overhanging(aft)
    (true, true) => :mid_roof
  }
}

// A container's weight goes through its corners, so each end has to be on its own bay's floor or
// deck, or on the end of another box.
pub spec fn is_unsupported(stow: Stow, slot: Slot, floors: Floors) -> Bool {
  is_fore_held = slot.tier == floors.stated(slot, slot.fore_bay()) or any id in 0..stow.size() {
    is_one_tier_down(stow.slot(id), slot) and stow.slot(id).fore_bay() == slot.fore_bay()
  }

  is_aft_held = slot.tier == floors.stated(slot, slot.aft_bay()) or any id in 0..stow.size() {
    is_one_tier_down(stow.slot(id), slot) and stow.slot(id).aft_bay() == slot.aft_bay()
  }

  not (is_fore_held and is_aft_held)
}

spec fn is_one_tier_down(lower: Slot, upper: Slot) -> Bool {
  lower.row == upper.row and lower.tier == upper.tier - 2
}

spec fn has_anything_under(stow: Stow, slot: Slot, floors: Floors, odd_bay: Bay) -> Bool {
  slot.tier == floors.stated(slot, odd_bay) or any id in 0..stow.size() {
    is_one_tier_down(stow.slot(id), slot) and stow.slot(id).occupies(odd_bay)
  }
}
