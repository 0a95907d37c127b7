// Whether a container has something to stand on.
import ./slot { Bay, Slot, Tier, lowest_hold_tier }
import ./stow { Stow }

pub type Support =
  | firm
  | floating  // Nothing is in the tier below.
  | overhanging(empty_bay: Bay)  // Only half of a forty-footer has something below it.
  | mid_roof  // An end is on the middle of a forty-footer, which has no corner posts there.

// `deck_tier` is the tier that stands on the hatch covers.
pub fn support_of(stow: Stow, id: Size, deck_tier: Tier) -> Support {
  require id < stow.size()
  spec own = stow.slot(id)
  spec needs_a_box = own.tier != 2 and own.tier != deck_tier
  spec has_fore = has_box_under(stow, own, own.fore_bay())
  spec has_aft = has_box_under(stow, own, own.aft_bay())
  claim (result is :firm) == (not needs_a_box or has_posts_under(stow, own))
  claim (result is :floating) == (needs_a_box and not has_fore and not has_aft)
  claim if result is :overhanging(bay) { own.occupies(bay) and not has_box_under(stow, own, bay) }
  claim if result is :mid_roof { has_fore and has_aft }

  // Nothing that's called firm has thin air under any part of it.
  claim if result is :firm and needs_a_box { has_fore and has_aft }

  slot = stow.slot(id)
  if slot.tier == lowest_hold_tier or slot.tier == deck_tier { return :firm }

  below = stow.occupants(Slot { ..slot, tier: slot.tier - 2 })
  (fore, aft) = (slot.fore_bay(), slot.aft_bay())
  if below.any(other => stow.slot(other).fore_bay() == fore)
      and below.any(other => stow.slot(other).aft_bay() == aft) {
    return :firm
  }

  is_fore_filled = below.any(other => stow.slot(other).fills(fore))
  is_aft_filled = below.any(other => stow.slot(other).fills(aft))
  match (is_fore_filled, is_aft_filled) {
    (false, false) => :floating
    (false, true) => :overhanging(fore)
    (true, false) => :overhanging(aft)
    (true, true) => :mid_roof
  }
}

// It's not on the hold's floor or the hatch cover, and an end of it has no other box's end below.
pub spec fn is_unsupported(stow: Stow, slot: Slot, deck_tier: Tier) -> Bool {
  slot.tier != 2 and slot.tier != deck_tier and not has_posts_under(stow, slot)
}

spec fn is_one_tier_down(lower: Slot, upper: Slot) -> Bool {
  lower.row == upper.row and lower.tier == upper.tier - 2
}

spec fn has_box_under(stow: Stow, slot: Slot, odd_bay: Int) -> Bool {
  any id in 0..stow.size() {
    is_one_tier_down(stow.slot(id), slot) and stow.slot(id).occupies(odd_bay)
  }
}

// A container's weight goes through its corners, so each end has to be on the end of another.
spec fn has_posts_under(stow: Stow, slot: Slot) -> Bool {
  (any id in 0..stow.size() {
    is_one_tier_down(stow.slot(id), slot) and stow.slot(id).fore_bay() == slot.fore_bay()
  })
    and (any id in 0..stow.size() {
      is_one_tier_down(stow.slot(id), slot) and stow.slot(id).aft_bay() == slot.aft_bay()
    })
}
