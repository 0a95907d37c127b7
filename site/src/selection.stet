// The slot that's being explained, and which of the containers in it.
import ./plan { Call, Plan }
import ./slot { Slot }
import ./stow { Stow }

pub data Selection { slot: Slot, id: Size? }

pub fn of_container(stow: Stow, id: Size) -> Selection { Selection { slot: stow.slot(id), id } }

// A code that someone typed is explained as it is, with the container that's listed under it.
pub fn of_code(stow: Stow, slot: Slot) -> Selection {
  Selection { slot, id: stow.occupants(slot).into_list().min_by(id => (stow.slot(id) != slot, id)) }
}

// Until something is chosen, the page explains the container that's hardest to reach.
pub fn hardest_to_reach(plan: Plan, call: Call) -> Selection {
  if call.digs.values().min_by(dig => (-dig.reload_count, -dig.lifts.size)) is some(dig) {
    return of_container(plan.stow, dig.target)
  }

  if plan.stow.size() > 0 {
    of_container(plan.stow, 0)
  } else {
    of_code(plan.stow, Slot { bay: 1, row: 1, tier: 2 })
  }
}
