// What a crane has to lift at a port. At a later port than this one, the containers for the ports
// before it have gone, and those that were reloaded are back in their own slots.
import ./stow { Stow }

// What it takes to reach one container.
pub data Dig { target: Size, lifts: List<Size>, reload_count: Int }

// `lifts` is in an order that a crane can follow, from the top down.
pub fn dig_for(stow: Stow, target: Size, call: Size) -> Dig {
  require target < stow.size()
  claim result.target == target
  claim every id in result.lifts { id < stow.size() }

  // A box is lifted if it's still aboard, and is over the target or over another that's lifted.
  claim every id in 0..stow.size() {
    result.lifts.has(id)
      == (stow.call(id) >= call and any lower in 0..stow.size() {
        (lower == target or result.lifts.has(lower)) and stow.slot(id).is_over(stow.slot(lower))
      })
  }

  // No box is lifted twice, or from under one that's yet to be lifted.
  claim every later in 0..result.lifts.size {
    every earlier in 0..later {
      result.lifts[later] != result.lifts[earlier]
        and not stow.slot(result.lifts[later]).is_over(stow.slot(result.lifts[earlier]))
    }
  }

  claim result.reload_count == result.lifts.count(id => stow.call(id) != call)

  var lifts = in_the_way(stow, Set.of([target]), call).into_list()
  lifts.sort_by(id => (-stow.slot(id).tier, stow.slot(id).bay))
  reload_count = lifts.count(id => stow.call(id) > call)
  Dig { target, lifts, reload_count }
}

pub fn leaving_at(stow: Stow, call: Size) -> Set<Size> {
  claim every id in result { id < stow.size() }
  claim every id in 0..stow.size() { result.has(id) == (stow.call(id) == call) }

  var leaving = Set<Size>()
  for id, container in stow.containers {
    if container.call == call { leaving.add(id) }
  }

  leaving
}

// The boxes that have to be lifted off at a port and then reloaded. It's a set, so a box that
// blocks several others is one extra move.
pub fn extra_moves(stow: Stow, call: Size) -> Set<Size> {
  claim every id in result { id < stow.size() }
  claim every id in 0..stow.size() {
    result.has(id)
      == (stow.call(id) > call and any lower in 0..stow.size() {
        (stow.call(lower) == call or result.has(lower)) and stow.slot(id).is_over(stow.slot(lower))
      })
  }

  // A box is never put back aboard at the port that it's for.
  claim every id in result { stow.call(id) != call }

  in_the_way(stow, leaving_at(stow, call), call).filter(id => stow.call(id) > call)
}

// The boxes over the targets, and those over these in turn. A forty-footer brings in a second
// stack.
fn in_the_way(stow: Stow, targets: Set<Size>, call: Size) -> Set<Size> {
  require every id in targets { id < stow.size() }
  claim every id in result { id < stow.size() and stow.call(id) >= call }
  claim every id in result { is_over_any(stow, id, targets, result) }
  claim every lower in 0..stow.size() {
    if targets.has(lower) or result.has(lower) { has_all_over(stow, lower, call, result) }
  }

  var found = Set<Size>(), pending = targets.keys()
  while pending.pop() is some(lower) {
    invariant every id in pending { targets.has(id) or found.has(id) }
    invariant every id in found { id < stow.size() and stow.call(id) >= call }
    invariant every id in found { is_over_any(stow, id, targets, found) }
    invariant every id in 0..stow.size() {
      if targets.has(id) or found.has(id) { pending.has(id) or has_all_over(stow, id, call, found) }
    }

    fresh = boxes_over(stow, lower, call).difference(found)
    found.add_all(fresh)
    pending.append(fresh.keys())
  }

  found
}

fn boxes_over(stow: Stow, lower: Size, call: Size) -> Set<Size> {
  require lower < stow.size()
  claim every id in result { id < stow.size() }
  claim every id in 0..stow.size() {
    result.has(id) == (stow.call(id) >= call and stow.slot(id).is_over(stow.slot(lower)))
  }

  slot = stow.slot(lower)
  stow.stacked_with(slot).filter(id => stow.call(id) >= call and stow.slot(id).tier > slot.tier)
}

spec fn is_over_any(stow: Stow, id: Size, targets: Set<Size>, found: Set<Size>) -> Bool {
  id < stow.size() and any lower in 0..stow.size() {
    (targets.has(lower) or found.has(lower)) and stow.slot(id).is_over(stow.slot(lower))
  }
}

spec fn has_all_over(stow: Stow, lower: Size, call: Size, found: Set<Size>) -> Bool {
  lower < stow.size() and every id in 0..stow.size() {
    if stow.call(id) >= call and stow.slot(id).is_over(stow.slot(lower)) { found.has(id) }
  }
}
