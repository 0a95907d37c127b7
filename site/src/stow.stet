// The containers aboard, indexed by stack, and the hatch covers among them. Elsewhere, a container
// is known by its place in the list.
import ./covers { Covers }
import ./slot { Slot }

pub data Container {
  number: Text,
  feet: Int,
  slot: Slot,
  // Where it comes off: 0 is this port, 1 is the next, and so on.
  call: Size,
  // The port as the list spells it, and the line that it's on.
  destination: Text = "",
  line: Size = 0,
}

// Where a stack stands. Its bay is odd.
type BayAndRow = (Int, Int)

pub type Stow {
  pub readonly containers: List<Container>,
  pub readonly covers: Covers,
  stacks: Map<BayAndRow, Set<Size>>,
}
  claim every _, members in @stacks {
    every id in members { id < @containers.size }
  }
  claim every id, container in @containers { is_filed(@stacks, id, container.slot) }

spec fn is_filed(stacks: Map<BayAndRow, Set<Size>>, id: Size, slot: Slot) -> Bool {
  stacks.get((slot.fore_bay(), slot.row)) is some(fore)
    and fore.has(id)
    and stacks.get((slot.aft_bay(), slot.row)) is some(aft)
    and aft.has(id)
}

pub fn Stow.new(take containers: List<Container>, take covers: Covers) -> Stow {
  claim result.containers == containers and identical(result.covers, covers)

  var stacks = Map<BayAndRow, Set<Size>>()
  for id, container in containers {
    slot = container.slot
    stacks.get_or_insert((slot.fore_bay(), slot.row), Set()).add(id)
    stacks.get_or_insert((slot.aft_bay(), slot.row), Set()).add(id)
  }

  Stow { containers, covers, stacks }
}

pub fn Stow.size(self) -> Size { @containers.size }

pub fn Stow.slot(self, id: Size) -> Slot {
  require id < @size()

  @containers[id].slot
}

pub fn Stow.call(self, id: Size) -> Size {
  require id < @size()

  @containers[id].call
}

// Every container that shares a stack with the slot, in the hold or on deck.
pub fn Stow.stacked_with(self, slot: Slot) -> Set<Size> {
  claim every id in result { id < @size() }
  claim every id in 0..@size() { result.has(id) == @slot(id).shares_stack(slot) }

  var found = Set<Size>()
  if @stacks.get((slot.fore_bay(), slot.row)) is some(fore) { found.add_all(fore) }
  if @stacks.get((slot.aft_bay(), slot.row)) is some(aft) { found.add_all(aft) }

  // Any container that shares a stack with the slot is filed under one of its two ends.
  prove every id in 0..@size() {
    if @slot(id).shares_stack(slot) { found.has(id) }
  }

  found.filter(id => @slot(id).shares_stack(slot))
}

// Every container that takes up any of the slot.
pub fn Stow.occupants(self, slot: Slot) -> Set<Size> {
  claim every id in result { id < @size() }
  claim every id in 0..@size() { result.has(id) == @slot(id).overlaps(slot) }

  @stacked_with(slot).filter(id => @slot(id).tier == slot.tier)
}

// The other containers that are booked into any of this one's space.
pub fn Stow.clashes(self, id: Size) -> Set<Size> {
  require id < @size()
  claim every other in result { other < @size() }
  claim every other in 0..@size() {
    result.has(other) == (other != id and @slot(other).overlaps(@slot(id)))
  }

  var found = @occupants(@slot(id))
  found.swap_remove(id)
  found
}

pub fn Stow.is_hold_covered(self) -> Bool {
  claim result == every id in 0..@size() {
    @slot(id).tier >= 70 or any cover in 0..@covers.all.size { @is_under_cover(id, cover) }
  }

  @containers.all(box => box.slot.is_on_deck() or @covers.all.any(cover => cover.spans(box.slot)))
}

pub spec fn Stow.is_under_cover(self, id: Int, cover: Int) -> Bool {
  0 <= id < @size()
    and 0 <= cover < @covers.all.size
    and @slot(id).tier < 70
    and @covers.all[cover].spans(@slot(id))
}

pub spec fn Stow.is_on_cover(self, id: Int, cover: Int) -> Bool {
  0 <= id < @size()
    and 0 <= cover < @covers.all.size
    and @slot(id).tier >= 70
    and @covers.all[cover].spans(@slot(id))
}

pub spec fn Stow.is_double_booked(self, id: Int) -> Bool {
  0 <= id < @size() and any other in 0..@size() { other != id and @slot(other).overlaps(@slot(id)) }
}

// No overlap goes unreported, whichever of the two containers is asked about.
pub proof fn shared_space_is_reported(stow: Stow, a: Size, b: Size, odd_bay: Int) {
  require a < stow.size() and b < stow.size() and a != b
  require stow.slot(a).row == stow.slot(b).row and stow.slot(a).tier == stow.slot(b).tier
  require stow.slot(a).occupies(odd_bay) and stow.slot(b).occupies(odd_bay)
  claim stow.clashes(a).has(b) and stow.clashes(b).has(a)
}
