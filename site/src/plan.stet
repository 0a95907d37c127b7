// All that the page knows about one list, worked out once.
import ./faults { Fault, find_faults }
import ./lifts { Dig, dig_for, extra_moves, leaving_at }
import ./manifest { Manifest }
import ./route { Port }
import ./slot { Slot }
import ./stow { Stow }

pub const sample_list: Str = embed "sample.csv"

pub data Plan { manifest: Manifest, stow: Stow, faults: List<List<Fault>>, calls: List<Call> }

// The work at one port. `digs` has each container that comes off there, in the order of their
// slots.
pub data Call { index: Size, place: Port, digs: Map<Size, Dig>, extra_moves: Set<Size> }

pub fn Plan.new(take manifest: Manifest) -> Plan {
  stow = Stow(manifest.containers)
  faults = find_faults(manifest, stow)
  ports = manifest.route.ports
  calls = List.filled_by(ports.size, index => work_at(stow, index, ports[index]))
  Plan { manifest, stow, faults, calls }
}

pub fn sample() -> Plan {
  Plan(Manifest.read(sample_list) catch _ { panic("the sample has its ports") })
}

fn work_at(stow: Stow, index: Size, place: Port) -> Call {
  leaving = in_slot_order(stow, leaving_at(stow, index).into_list())
  digs = Map.of(leaving, id => (id, dig_for(stow, id, index)))
  Call { index, place, digs, extra_moves: extra_moves(stow, index) }
}

pub fn in_slot_order(stow: Stow, ids: [Size]) -> List<Size> {
  ids.sorted_by(id => (sort_key(stow.slot(id)), id))
}

fn sort_key(slot: Slot) -> (Int, Int, Int) { (slot.bay, slot.row, slot.tier) }

// A container is buried if it comes off here, and is under cargo for a later port.
pub fn Call.is_buried(self, id: Size) -> Bool {
  @digs.get(id) is some(dig) and dig.reload_count > 0
}

pub fn Call.buried_count(self) -> Int { @digs.count((_, dig) => dig.reload_count > 0) }

// The containers coming off here that this one is in the way of.
pub fn Call.blocked_by(self, id: Size) -> List<Size> {
  var blocked = List<Size>()
  for target, dig in @digs {
    if dig.lifts.has(id) { blocked.push(target) }
  }

  blocked
}

pub fn Plan.unsupported_count(self) -> Int {
  @faults.count(faults => faults.any(fault => fault is :unsupported(_)))
}

pub fn Plan.double_booked_count(self) -> Int {
  @faults.count(faults => faults.any(fault => fault is :double_booked(_, _)))
}

// The port's name as the port order spells it, if it's there.
pub fn Plan.destination(self, id: Size) -> Text {
  container = @stow.containers[id]
  if @calls.get(container.call) is some(call) { return call.place.name }
  if container.destination.is_empty() { "no port" } else { container.destination }
}
