// The ship as it's seen from the side, where each block stands for a whole tier across a bay.
import ./frame { BayGroup, Frame }
import ./plan { Call, Plan }
import ./slot { Tier }

// `half` is 0 for a group's forward bay and 1 for the one aft. `call` is the soonest that any of
// the block's containers comes off, so a bay with work in it always shows.
pub data Block { tier: Tier, half: Size, span: Size, call: Size }

pub data GroupProfile {
  group: BayGroup,
  blocks: List<Block>,
  leaving_count: Int,
  buried_count: Int,
  faulty_count: Int,
}

// Of the containers in one odd bay and tier, the soonest call, and whether only twenty-footers
// come off then.
type Soonest = (Size, Bool)

pub fn profile_of(plan: Plan, frame: Frame, call: Call) -> List<GroupProfile> {
  claim result.size == frame.groups.size
  claim every at, profile in result {
    has_counts_for(profile, at, plan, frame, call, plan.stow.size())
  }

  soonest = soonest_aboard(plan, call.index)
  var profiles = frame.groups.map(group => GroupProfile {
    group,
    blocks: frame.tiers.flat_map(tier => blocks_in(group, tier, soonest)),
    leaving_count: 0,
    buried_count: 0,
    faulty_count: 0,
  })

  for id, container in plan.stow.containers {
    invariant profiles.size == frame.groups.size
    invariant every at, counted in profiles { has_counts_for(counted, at, plan, frame, call, id) }

    edit profile = profiles[frame.nearest_group(container.slot)]
    if container.call == call.index { profile.leaving_count += 1 }
    if call.is_buried(id) { profile.buried_count += 1 }
    if not plan.faults[id].is_empty() { profile.faulty_count += 1 }
  }

  profiles
}

// The profile counts those of the first `size` containers that are in the group at `at`.
spec fn has_counts_for(
  profile: GroupProfile,
  at: Int,
  plan: Plan,
  frame: Frame,
  call: Call,
  size: Int,
) -> Bool {
  ids = range_list(0, size)
  profile.leaving_count
      == ids.count(id => is_in_group(plan, frame, id, at) and plan.stow.call(id) == call.index)
    and profile.buried_count
      == ids.count(id => is_in_group(plan, frame, id, at) and call.is_buried(id))
    and profile.faulty_count
      == ids.count(id => is_in_group(plan, frame, id, at) and plan.faults[id].size > 0)
}

spec fn is_in_group(plan: Plan, frame: Frame, id: Int, at: Int) -> Bool {
  0 <= id < plan.stow.size() and frame.nearest_group(plan.stow.slot(id)) == at
}

fn soonest_aboard(plan: Plan, call: Size) -> Map<(Int, Int), Soonest> {
  var soonest = Map<(Int, Int), Soonest>()
  for container in plan.stow.containers {
    if container.call < call { continue }
    slot = container.slot
    own: Soonest = (container.call, not slot.is_forty_foot())
    for bay in [slot.fore_bay(), slot.aft_bay()] {
      edit known = soonest.get_or_insert((bay, slot.tier), own)
      if own < known { known = own }
    }
  }

  soonest
}

fn blocks_in(group: BayGroup, tier: Tier, soonest: Map<(Int, Int), Soonest>) -> List<Block> {
  var blocks = List<Block>()
  for half, bay in group.bays {
    (call, is_twenty) = soonest.get((bay, tier)) else continue
    if not is_twenty and blocks is [fore] and fore.call == call {
      return [Block { tier, half: 0, span: 2, call }]
    }

    blocks.push(Block { tier, half, span: 1, call })
  }

  blocks
}
