// The part of a row that matters to one container, as it's seen from the side.
import ./frame { Frame }
import ./slot { Bay, Slot, Tier }
import ./stow { Stow }

// `tiers` run from the top of the stack down to the one that the container stands on.
pub data Stack { first_bay: Bay, last_bay: Bay, tiers: List<Tier>, ids: List<Size> }

pub fn stack_around(stow: Stow, frame: Frame, id: Size, lifts: [Size]) -> Stack {
  own = stow.slot(id)
  in_row = lifts.filter(other => stow.slot(other).row == own.row)
  involved = (stow.stacked_with(own).into_list() + in_row).map(other => stow.slot(other))
  first_bay = involved.map(slot => slot.fore_bay()).min() else own.fore_bay()
  last_bay = involved.map(slot => slot.aft_bay()).max() else own.aft_bay()

  var ids = List<Size>(), highest = own.tier
  for other, container in stow.containers {
    slot = container.slot
    is_within = slot.row == own.row and first_bay <= slot.fore_bay() and slot.aft_bay() <= last_bay
    if is_within and slot.tier >= own.tier - 2 {
      ids.push(other)
      highest = max(highest, slot.tier)
    }
  }

  // A forty-footer is drawn first, so that it can't hide a twenty-footer that it overlaps.
  ids.sort_by(other => (not stow.slot(other).is_forty_foot(), other == id))
  Stack {
    first_bay,
    last_bay,
    tiers: frame.tiers.filter(tier => own.tier - 2 <= tier <= highest),
    ids,
  }
}
