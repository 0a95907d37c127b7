// All that the page knows about one list, worked out once.
import ./faults { Fault, are_faults_of, find_faults }
import ./lifts {
  Dig, Loads, are_extra_moves, covers_over, dig_for, extra_move_is_a_lift, extra_moves, is_dig_at,
  leaving_at, lift_is_reloaded_or_leaves,
}
import ./manifest { Manifest }
import ./route { Port, is_same_port, means_singapore }
import ./slot { Slot }
import ./stow { Stow }
import ./support { is_unsupported }

pub const sample_list: Str = embed "sample.csv"

// The page can only get a Plan from this file, so these claims hold of whichever one it shows.
pub type Plan {
  pub readonly manifest: Manifest,
  pub readonly stow: Stow,
  pub readonly faults: List<List<Fault>>,
  pub readonly calls: List<Call>,
}
  claim @stow.containers == @manifest.containers and identical(@stow.covers, @manifest.covers)
  claim @faults.size == @stow.size()
  claim every id, faults in @faults { are_faults_of(faults, @manifest, @stow, id) }
  // There's a call for each port, in the route's order.
  claim @calls.size == @manifest.route.ports.size
  claim every index, call in @calls {
    call.index == index and call.place == @manifest.route.ports[index] and call.is_work_on(@stow)
  }

// The work at one port. `digs` has each container that comes off there, in the order of their
// slots.
pub type Call {
  pub readonly index: Size,
  pub readonly place: Port,
  pub readonly digs: Map<Size, Dig>,
  pub readonly extra_moves: Set<Size>,
  pub readonly covers_to_open: List<Size>,
}
  // A container's count of reloads is how many of its lifts are marked as extra moves.
  claim every _, dig in @digs {
    dig.reload_count == dig.lifts.count(id => @extra_moves.has(id))
  }
  // Any other lift comes off here, and nothing that comes off here is reloaded.
  claim every _, dig in @digs {
    every id in dig.lifts { @extra_moves.has(id) or @digs.has(id) }
  }
  claim every id in @extra_moves { not @digs.has(id) }
  // The total has no move that isn't among some container's lifts.
  claim every id in @extra_moves {
    any _, dig in @digs { dig.lifts.has(id) }
  }

pub spec fn Call.is_work_on(self, stow: Stow) -> Bool {
  (every id in 0..stow.size() { @digs.has(id) == (stow.call(id) == @index) })
    and (every id, dig in @digs {
      id < stow.size() and dig.target == id and is_dig_at(stow, dig, @index)
    })
    and @digs.size == stow.containers.count(container => container.call == @index)
    and are_extra_moves(stow, @extra_moves, @index)
    and @covers_to_open.all_distinct(cover => cover)
    and every cover: Size {
      @covers_to_open.has(cover) == any id in 0..stow.size() {
        (@digs.has(id) or @extra_moves.has(id)) and stow.is_under_cover(id, cover)
      }
    }
}

pub fn Plan.new(take manifest: Manifest) -> Plan {
  claim identical(result.manifest, manifest)

  stow = Stow(manifest.containers, manifest.covers)
  faults = find_faults(manifest, stow)
  ports = manifest.route.ports
  calls = List.filled_by(ports.size, index => work_at(stow, index, ports[index]))
  Plan { manifest, stow, faults, calls }
}

pub fn sample() -> Plan {
  Plan(Manifest.read(sample_list) catch _ { panic("the sample has its ports") })
}

fn work_at(stow: Stow, index: Size, place: Port) -> Call {
  claim result.index == index and result.place == place and result.is_work_on(stow)

  digs = digs_at(stow, index)
  moves = extra_moves(stow, index)
  prove every _, dig in digs {
    every id in dig.lifts { moves.has(id) == (stow.call(id) != index) }
  } by {
    lift_is_reloaded_or_leaves(stow, dig, moves, index, id)
  }

  prove every id in moves {
    any _, dig in digs { dig.lifts.has(id) }
  } by {
    extra_move_is_a_lift(stow, digs, moves, index, id)
  }

  covers_to_open = covers_over(stow, digs.keys() + moves.keys())
  Call { index, place, digs, extra_moves: moves, covers_to_open }
}

fn digs_at(stow: Stow, call: Size) -> Map<Size, Dig> {
  claim result.size == stow.containers.count(container => container.call == call)
  claim every id in 0..stow.size() { result.has(id) == (stow.call(id) == call) }
  claim every id, dig in result {
    id < stow.size() and dig.target == id and is_dig_at(stow, dig, call)
  }

  leaving = in_slot_order(stow, leaving_at(stow, call).into_list())
  prove every id: Size {
    leaving.has(id) == (id < stow.size() and stow.call(id) == call)
  }

  prove leaving.all_distinct(id => id)
  var digs = Map<Size, Dig>(), loads = Loads()
  for at, id in leaving {
    invariant digs.size == at
    invariant every other: Size { digs.has(other) == leaving[..at].has(other) }

    digs[id] = dig_for(stow, id, call, edit loads)
  }

  digs
}

pub fn in_slot_order(stow: Stow, ids: [Size]) -> List<Size> {
  claim is_permutation(result, ids)

  ids.sorted_by(id => (sort_key(stow.slot(id)), id))
}

fn sort_key(slot: Slot) -> (Int, Int, Int) { (slot.bay, slot.row, slot.tier) }

// A container is buried if it comes off here, and cargo for a later port is in its way.
pub fn Call.is_buried(self, id: Size) -> Bool {
  claim result == (@digs.get(id) is some(dig) and any lift in dig.lifts { @extra_moves.has(lift) })

  @digs.get(id) is some(dig) and dig.reload_count > 0
}

pub fn Call.buried_count(self) -> Int {
  claim result == @digs.keys().count(id => @is_buried(id))

  @digs.count((_, dig) => dig.reload_count > 0)
}

// The containers coming off here that this one is in the way of.
pub fn Call.blocked_by(self, id: Size) -> List<Size> {
  claim result
    == @digs.keys().filter(target => @digs.get(target) is some(dig) and dig.lifts.has(id))

  var blocked = List<Size>()
  for target, dig in @digs {
    if dig.lifts.has(id) { blocked.push(target) }
  }

  blocked
}

pub fn Plan.unsupported_count(self) -> Int {
  claim result == @stow.containers.count(box => is_unsupported(@stow, box.slot, @manifest.floors))

  @faults.count(faults => faults.any(fault => fault is :unsupported(_)))
}

pub fn Plan.double_booked_count(self) -> Int {
  claim result == range_list(0, @stow.size()).count(id => @stow.is_double_booked(id))

  @faults.count(faults => faults.any(fault => fault is :double_booked(_, _)))
}

// The port's name as the port order spells it, if it's there.
pub fn Plan.destination(self, id: Size) -> Text {
  require id < @stow.size()
  spec listed = @stow.containers[id].destination
  claim listed.is_empty() or is_same_port(result, listed)

  container = @stow.containers[id]
  if @calls.get(container.call) is some(call) { return call.place.name }
  if container.destination.is_empty() { "no port" } else { container.destination }
}

// A box comes off at the port that the list names for it, and is never reloaded there.
pub proof fn comes_off_at_its_own_port(plan: Plan, index: Size, id: Size) {
  require index < plan.calls.size and id < plan.stow.size()

  spec call = plan.calls[index]
  spec is_for_here = is_same_port(call.place.name, plan.stow.containers[id].destination)
  claim call.digs.has(id) == is_for_here
  claim if is_for_here { not call.extra_moves.has(id) }
}

// Whatever its port order, a list's boxes for Singapore come off first, and are never reloaded.
pub proof fn singapore_comes_off_first(text: Str, plan: Plan, id: Size) {
  require Manifest.read(text) returns manifest and identical(plan.manifest, manifest)
  require id < plan.stow.size() and means_singapore(plan.stow.containers[id].destination)
  claim plan.calls.first() is some(first) and first.digs.has(id)
  claim every call in plan.calls { not call.extra_moves.has(id) }
}

// Two boxes for the same port come off together, and neither is a reload for the other.
pub proof fn same_port_is_never_reloaded(plan: Plan, index: Size, target: Size, other: Size) {
  require index < plan.calls.size and target < plan.stow.size() and other < plan.stow.size()

  spec (call, boxes) = (plan.calls[index], plan.stow.containers)
  claim if call.digs.has(target)
      and is_same_port(boxes[target].destination, boxes[other].destination) {
    call.digs.has(other) and not call.extra_moves.has(other)
  }
}

// No box goes unnoticed under one that isn't for this port or an earlier one.
pub proof fn later_cargo_buries(plan: Plan, index: Size, lower: Size, upper: Size) {
  require index < plan.calls.size and lower < plan.stow.size() and upper < plan.stow.size()

  spec (call, boxes) = (plan.calls[index], plan.stow.containers)

  require is_same_port(call.place.name, boxes[lower].destination)
  require every reached in 0..=index {
    not is_same_port(plan.calls[reached].place.name, boxes[upper].destination)
  }

  require boxes[upper].slot.is_over(boxes[lower].slot)

  claim call.is_buried(lower) and call.extra_moves.has(upper)

  comes_off_at_its_own_port(plan, index, lower)
  prove call.is_work_on(plan.stow)
  prove plan.manifest.route.is_call_for(boxes[upper].call, boxes[upper].destination)
  prove if boxes[upper].call <= index {
    is_same_port(plan.calls[boxes[upper].call].place.name, boxes[upper].destination)
  }

  prove plan.stow.call(upper) > index and plan.stow.call(lower) == index
  prove plan.stow.slot(upper).is_over(plan.stow.slot(lower))
  prove call.extra_moves.has(upper)
  prove call.digs.get(lower) is some(dig) and dig.lifts.has(upper)
}

// No box is lifted from under a cover while another is still on that cover. `turn` is the box's
// place among a container's lifts, and the container itself comes after the last of them.
pub proof fn cover_is_cleared_first(
  plan: Plan,
  index: Size,
  dig: Dig,
  turn: Size,
  cover: Size,
  upper: Size,
) {
  require index < plan.calls.size and plan.calls[index].digs.get(dig.target) == dig
  require turn <= dig.lifts.size
    and plan.stow.is_under_cover(dig.lifts.get(turn) else dig.target, cover)
  require plan.stow.is_on_cover(upper, cover) and plan.stow.call(upper) >= index
  claim dig.covers.has(cover) and any earlier in 0..turn { dig.lifts[earlier] == upper }

  prove is_dig_at(plan.stow, dig, index)
  prove dig.lifts.has(upper)
}
