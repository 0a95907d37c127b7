// The ship as it's seen from the side, where each block stands for a whole tier across a bay.
import ./frame { BayGroup, Frame }
import ./plan { Call, Plan }
import ./slot { Tier }

// `half` is 0 for a group's forward bay and 1 for the one aft. `call` is the soonest that any of
// the block's containers comes off, so a bay with work in it always shows.
pub data Block { tier: Tier, half: Size, span: Size, call: Size }

pub data GroupProfile {
  group: BayGroup,
  blocks: List<Block>,
  leaving_count: Int,
  buried_count: Int,
  faulty_count: Int,
}

// Of the containers in one odd bay and tier, the soonest call, and whether only twenty-footers
// come off then.
type Soonest = (Size, Bool)

pub fn profile_of(plan: Plan, frame: Frame, call: Call) -> List<GroupProfile> {
  soonest = soonest_aboard(plan, call.index)
  var profiles = frame.groups.map(group => GroupProfile {
    group,
    blocks: frame.tiers.flat_map(tier => blocks_in(group, tier, soonest)),
    leaving_count: 0,
    buried_count: 0,
    faulty_count: 0,
  })

  for id, container in plan.stow.containers {
    edit profile = profiles[frame.nearest_group(container.slot)]
    if container.call == call.index { profile.leaving_count += 1 }
    if call.is_buried(id) { profile.buried_count += 1 }
    if not plan.faults[id].is_empty() { profile.faulty_count += 1 }
  }

  profiles
}

fn soonest_aboard(plan: Plan, call: Size) -> Map<(Int, Int), Soonest> {
  var soonest = Map<(Int, Int), Soonest>()
  for container in plan.stow.containers {
    if container.call < call { continue }
    slot = container.slot
    own: Soonest = (container.call, not slot.is_forty_foot())
    for bay in [slot.fore_bay(), slot.aft_bay()] {
      edit known = soonest.get_or_insert((bay, slot.tier), own)
      if own < known { known = own }
    }
  }

  soonest
}

fn blocks_in(group: BayGroup, tier: Tier, soonest: Map<(Int, Int), Soonest>) -> List<Block> {
  var blocks = List<Block>()
  for half, bay in group.bays {
    (call, is_twenty) = soonest.get((bay, tier)) else continue
    if not is_twenty and blocks is [fore] and fore.call == call {
      return [Block { tier, half: 0, span: 2, call }]
    }

    blocks.push(Block { tier, half, span: 1, call })
  }

  blocks
}
