// What a crane has to lift at a port. At a later port than this one, the containers for the ports
// before it have gone, and those that were reloaded are back in their own slots.
import ./stow { Stow }

// What it takes to reach one container: the boxes to lift, and the hatch covers to open.
pub data Dig { target: Size, lifts: List<Size>, reload_count: Int, covers: List<Size> = [] }

// The boxes to lift before each cover can be opened at one port, as far as that's been worked out.
// Hundreds of containers may be under one cover, so their digs share this.
pub type Loads = Map<Size, Set<Size>>

// One box is in another's way if it's above it, or on a cover that the other is under.
spec fn blocks(stow: Stow, upper: Int, lower: Int) -> Bool {
  0 <= upper < stow.size()
    and 0 <= lower < stow.size()
    and (stow.slot(upper).is_over(stow.slot(lower)) or any cover in 0..stow.covers.all.size {
      stow.is_on_cover(upper, cover) and stow.is_under_cover(lower, cover)
    })
}

// `lifts` is in an order that a crane can follow, from the top down.
pub fn dig_for(stow: Stow, target: Size, call: Size, edit loads: Loads) -> Dig {
  require target < stow.size()
  proved require are_loads(stow, loads, call)
  claim are_loads(stow, loads, call)
  claim result.target == target and is_dig_at(stow, result, call)

  (found, covers) = in_the_way(stow, Set.of([target]), call, edit loads)
  var lifts = found.keys()
  lifts.sort_by(id => (-stow.slot(id).tier, stow.slot(id).bay))
  prove every id: Size { lifts.has(id) == found.has(id) }
  prove are_lifts_for(stow, target, call, lifts)
  prove is_in_crane_order(stow, lifts)
  reload_count = lifts.count(id => stow.call(id) > call)
  Dig { target, lifts, reload_count, covers }
}

pub spec fn is_dig_at(stow: Stow, dig: Dig, call: Size) -> Bool {
  are_lifts_for(stow, dig.target, call, dig.lifts)
    and is_in_crane_order(stow, dig.lifts)
    and dig.reload_count == dig.lifts.count(id => stow.call(id) != call)
    and dig.covers.all_distinct(cover => cover)
    and every cover: Size {
      dig.covers.has(cover)
        == (stow.is_under_cover(dig.target, cover)
          or any id in dig.lifts { stow.is_under_cover(id, cover) })
    }
}

// A box is lifted if it's still aboard, and blocks the target or another that's lifted.
spec fn are_lifts_for(stow: Stow, target: Size, call: Size, lifts: [Size]) -> Bool {
  target < stow.size() and (every id in lifts { id < stow.size() }) and every id in 0..stow.size() {
    lifts.has(id)
      == (stow.call(id) >= call and any lower in 0..stow.size() {
        (lower == target or lifts.has(lower)) and blocks(stow, id, lower)
      })
  }
}

// No box is lifted twice, or while one that blocks it is yet to be lifted.
spec fn is_in_crane_order(stow: Stow, lifts: [Size]) -> Bool {
  (every id in lifts { id < stow.size() }) and every later in 0..lifts.size {
    every earlier in 0..later {
      lifts[later] != lifts[earlier] and not blocks(stow, lifts[later], lifts[earlier])
    }
  }
}

pub fn leaving_at(stow: Stow, call: Size) -> Set<Size> {
  claim every id in result { id < stow.size() }
  claim every id in 0..stow.size() { result.has(id) == (stow.call(id) == call) }
  claim result.size == stow.containers.count(container => container.call == call)

  var leaving = Set<Size>()
  for id, container in stow.containers {
    if container.call == call { leaving.add(id) }
  }

  leaving
}

// The boxes that have to be lifted off at a port and then reloaded. It's a set, so a box that
// blocks several others is one extra move.
pub fn extra_moves(stow: Stow, call: Size) -> Set<Size> {
  claim are_extra_moves(stow, result, call)

  // A box is never put back aboard at the port that it's for.
  claim every id in result { stow.call(id) != call }

  var loads = Loads()
  (found, _) = in_the_way(stow, leaving_at(stow, call), call, edit loads)
  found.filter(id => stow.call(id) > call)
}

pub spec fn are_extra_moves(stow: Stow, moves: Set<Size>, call: Size) -> Bool {
  (every id in moves { id < stow.size() }) and every id in 0..stow.size() {
    moves.has(id)
      == (stow.call(id) > call and any lower in 0..stow.size() {
        (stow.call(lower) == call or moves.has(lower)) and blocks(stow, id, lower)
      })
  }
}

// A container's lifts and its port's extra moves are found separately. These two lemmas say that
// they agree, each by following the boxes down to one that's leaving.
pub proof fn lift_is_reloaded_or_leaves(
  stow: Stow,
  dig: Dig,
  moves: Set<Size>,
  call: Size,
  id: Size,
) {
  require is_dig_at(stow, dig, call) and stow.call(dig.target) == call
  require are_extra_moves(stow, moves, call)
  require id < stow.size() and dig.lifts.has(id)
  decreases stow.slot(id).tier
  claim moves.has(id) == (stow.call(id) != call)

  prove every lower in dig.lifts {
    if blocks(stow, id, lower) { moves.has(lower) == (stow.call(lower) != call) }
  } by {
    lift_is_reloaded_or_leaves(stow, dig, moves, call, lower)
  }
}

pub proof fn extra_move_is_a_lift(
  stow: Stow,
  digs: Map<Size, Dig>,
  moves: Set<Size>,
  call: Size,
  id: Size,
) {
  require every target in 0..stow.size() {
    if stow.call(target) == call { digs.has(target) }
  }

  require every target, dig in digs { dig.target == target and is_dig_at(stow, dig, call) }
  require are_extra_moves(stow, moves, call)
  require id < stow.size() and moves.has(id)
  decreases stow.slot(id).tier
  claim any _, dig in digs { dig.lifts.has(id) }

  prove every lower in moves {
    if blocks(stow, id, lower) {
      any _, dig in digs { dig.lifts.has(lower) }
    }
  } by {
    extra_move_is_a_lift(stow, digs, moves, call, lower)
  }
}

// The boxes that block the targets, and those that block these in turn, with the covers to open.
// A cover's load is all on deck, so it opens no further cover.
fn in_the_way(
  stow: Stow,
  targets: Set<Size>,
  call: Size,
  edit loads: Loads,
) -> (Set<Size>, List<Size>) {
  require every id in targets { id < stow.size() }
  proved require are_loads(stow, loads, call)
  claim are_loads(stow, loads, call)

  claim are_in_the_way(stow, result.0, targets, call)
  claim result.1.all_distinct(cover => cover)
  claim every cover: Size {
    result.1.has(cover) == any id in 0..stow.size() {
      (targets.has(id) or result.0.has(id)) and stow.is_under_cover(id, cover)
    }
  }

  var found = stacked_over(stow, targets, call)
  covers = covers_over(stow, targets.keys() + found.keys())
  spec stacked = found
  for at, cover in covers {
    invariant are_loads(stow, loads, call) and every done in covers[..at] { loads.has(done) }
    invariant every id: Size {
      found.has(id)
        == (stacked.has(id)
          or any done in covers[..at] { loads.get(done) is some(load) and load.has(id) })
    }

    if not loads.has(cover) { loads[cover] = load_on(stow, cover, call) }
    found.add_all(loads.get(cover) else panic("it's just been worked out"))
  }

  // Each box of a load blocks a hold box under its cover, or another box of the load.
  prove every cover in covers {
    loads.get(cover) is some(load) and is_load(stow, load, cover, call) and every id in load {
      found.has(id) and any lower in 0..stow.size() {
        (targets.has(lower) or stacked.has(lower) or load.has(lower)) and blocks(stow, id, lower)
      }
    }
  }

  prove every id in stacked { blocks_any(stow, id, targets, found) }
  prove every cover in covers {
    loads.get(cover) is some(load) and every id in load { blocks_any(stow, id, targets, found) }
  }

  prove every id in found { blocks_any(stow, id, targets, found) }

  // Nothing is left above any of them, or on a cover that one of them is under.
  prove every lower in 0..stow.size() {
    if targets.has(lower) or found.has(lower) { has_all_over(stow, lower, call, found) }
  }

  prove every lower in 0..stow.size() {
    every cover in 0..stow.covers.all.size {
      if (targets.has(lower) or found.has(lower)) and stow.is_under_cover(lower, cover) {
        covers.has(cover)
      }
    }
  }

  prove every cover in covers {
    every id in 0..stow.size() {
      if stow.is_on_cover(id, cover) and stow.call(id) >= call { found.has(id) }
    }
  }

  (found, covers)
}

spec fn are_in_the_way(stow: Stow, found: Set<Size>, targets: Set<Size>, call: Size) -> Bool {
  (every id in found { id < stow.size() }) and every id in 0..stow.size() {
    found.has(id) == (stow.call(id) >= call and blocks_any(stow, id, targets, found))
  }
}

spec fn blocks_any(stow: Stow, id: Size, targets: Set<Size>, found: Set<Size>) -> Bool {
  any lower in 0..stow.size() {
    (targets.has(lower) or found.has(lower)) and blocks(stow, id, lower)
  }
}

// Each cover that any of these boxes is under, once.
pub fn covers_over(stow: Stow, ids: [Size]) -> List<Size> {
  require every id in ids { id < stow.size() }
  claim result.all_distinct(cover => cover)
  claim every cover: Size {
    result.has(cover) == any id in ids { stow.is_under_cover(id, cover) }
  }

  in_hold = ids.filter(id => not stow.slot(id).is_on_deck())
  var found = List<Size>()
  for index, cover in stow.covers.all {
    invariant every done: Size {
      found.has(done) == (done < index and any id in ids { stow.is_under_cover(id, done) })
    }

    if in_hold.any(id => cover.spans(stow.slot(id))) { found.push(index) }
  }

  found
}

// The boxes still aboard on a cover, and those above them.
fn load_on(stow: Stow, cover: Size, call: Size) -> Set<Size> {
  require cover < stow.covers.all.size
  claim is_load(stow, result, cover, call)

  var carried = Set<Size>()
  for id, box in stow.containers {
    invariant every done: Size {
      carried.has(done) == (done < id and stow.is_on_cover(done, cover) and stow.call(done) >= call)
    }

    if box.call >= call and box.slot.is_on_deck() and stow.covers.all[cover].spans(box.slot) {
      carried.add(id)
    }
  }

  carried.union(stacked_over(stow, carried, call))
}

pub spec fn are_loads(stow: Stow, loads: Loads, call: Size) -> Bool {
  every cover, load in loads { is_load(stow, load, cover, call) }
}

spec fn is_load(stow: Stow, load: Set<Size>, cover: Size, call: Size) -> Bool {
  are_on_deck(stow, load) and every id in 0..stow.size() {
    load.has(id)
      == (stow.call(id) >= call
        and (stow.is_on_cover(id, cover) or any lower in 0..stow.size() {
          load.has(lower) and stow.slot(id).is_over(stow.slot(lower))
        }))
  }
}

// The boxes over the targets, and those over these in turn. A forty-footer brings in a second
// stack.
fn stacked_over(stow: Stow, targets: Set<Size>, call: Size) -> Set<Size> {
  require every id in targets { id < stow.size() }
  claim every id in result { id < stow.size() and stow.call(id) >= call }
  claim if are_on_deck(stow, targets) { are_on_deck(stow, result) }
  claim every id in result { is_over_any(stow, id, targets, result) }
  claim every lower in 0..stow.size() {
    if targets.has(lower) or result.has(lower) { has_all_over(stow, lower, call, result) }
  }

  var found = Set<Size>(), pending = targets.keys()
  while pending.pop() is some(lower) {
    invariant every id in pending { targets.has(id) or found.has(id) }
    invariant every id in found { id < stow.size() and stow.call(id) >= call }
    invariant if are_on_deck(stow, targets) { are_on_deck(stow, found) }
    invariant every id in found { is_over_any(stow, id, targets, found) }
    invariant every id in 0..stow.size() {
      if targets.has(id) or found.has(id) { pending.has(id) or has_all_over(stow, id, call, found) }
    }

    fresh = boxes_over(stow, lower, call).difference(found)
    found.add_all(fresh)
    pending.append(fresh.keys())
  }

  found
}

fn boxes_over(stow: Stow, lower: Size, call: Size) -> Set<Size> {
  require lower < stow.size()
  claim every id in result { id < stow.size() }
  claim every id in 0..stow.size() {
    result.has(id) == (stow.call(id) >= call and stow.slot(id).is_over(stow.slot(lower)))
  }

  slot = stow.slot(lower)
  stow.stacked_with(slot).filter(id => stow.call(id) >= call and stow.slot(id).tier > slot.tier)
}

spec fn are_on_deck(stow: Stow, ids: Set<Size>) -> Bool {
  every id in ids { id < stow.size() and stow.slot(id).tier >= 70 }
}

spec fn is_over_any(stow: Stow, id: Size, targets: Set<Size>, found: Set<Size>) -> Bool {
  id < stow.size() and any lower in 0..stow.size() {
    (targets.has(lower) or found.has(lower)) and stow.slot(id).is_over(stow.slot(lower))
  }
}

spec fn has_all_over(stow: Stow, lower: Size, call: Size, found: Set<Size>) -> Bool {
  lower < stow.size() and every id in 0..stow.size() {
    if stow.call(id) >= call and stow.slot(id).is_over(stow.slot(lower)) { found.has(id) }
  }
}
