// What the planner has open and is looking at. Everything else follows from these few vars.
import json { Json }
import storage
import ./frame { Frame }
import ./lifts { Dig }
import ./manifest { Manifest }
import ./plan { Plan, sample, sample_list }
import ./selection { Selection, hardest_to_reach, of_container }
import ./slot { Slot }

// The list is kept just as it was written. With none, the page shows the sample.
data Saved { list: Text? = none }
Saved is Json

live saved = storage.slot("stowage", Saved {}, on.outside_change: start_afresh())

// The port whose work is shown. The ship is at the first.
var call_index: Size = 0
var chosen: Selection? = none

// The bay group that's drawn, if the planner has moved away from the selection's.
var chosen_group: Size? = none

pub live list: Text = @saved.value.list else sample_list
pub live is_sample = @list == sample_list
pub live plan = plan_for(@list)
pub live frame = Frame(@plan.stow.containers, @plan.manifest.floors, @plan.stow.covers)
pub live is_hold_covered = @plan.stow.is_hold_covered()
pub live call = @plan.calls[@call_index]
pub live selected = @chosen else hardest_to_reach(@plan, @call)

// What it takes to reach the selected container, if it comes off at this port.
pub live dig: Dig? = if @selected.id is some(id) { @call.digs.get(id) } else { none }
pub live group_index = @chosen_group else @frame.nearest_group(@selected.slot)
pub live group = @frame.groups[@group_index]

// Only a list that can be read is saved, but the browser's storage can be changed by hand.
fn plan_for(list: Str) -> Plan {
  Plan(Manifest.read(list) catch _ { return sample() })
}

pub fn load(list: Str) {
  @saved.set(Saved { list: if list == sample_list { none } else { some(Text(list)) } })
  start_afresh()
}

fn start_afresh() { (@call_index, @chosen, @chosen_group) = (0, none, none) }

pub fn go_to_call(index: Size) {
  if index != @call_index { (@call_index, @chosen, @chosen_group) = (index, none, none) }
}

// Goes on to the port where a container comes off, and keeps it selected.
pub fn follow_to_its_port(id: Size) {
  @call_index = @plan.stow.call(id)
  select_container(id)
}

pub fn show_group(index: Int) {
  if 0 <= index < @frame.groups.size { @chosen_group = index }
}

// The drawing stays where it is if the selection is in it, even in part.
pub fn select(selection: Selection) {
  is_in_view = @group.bays.any(bay => selection.slot.fills(bay))
  @chosen_group = if is_in_view { some(@group_index) } else { none }
  @chosen = selection
}

pub fn select_container(id: Size) { select(of_container(@plan.stow, id)) }

// The box that's drawn in a place of a cross section. Of several, it's one that matters to the
// selection, or else one that's still aboard.
pub fn box_in(place: Slot) -> Size? {
  @plan.stow.occupants(place)
    .into_list()
    .min_by(id => (id != @selected.id, turn_of(id) is none, @plan.stow.call(id) < @call_index, id))
}

// A place stands for the box that's drawn there, whose own bay may be even.
pub fn select_place(place: Slot) {
  id = box_in(place) else return select(Selection { slot: place, id: none })
  select_container(id)
}

// When a box is lifted on the way to the selected one, counting from 1.
pub fn turn_of(id: Size) -> Int? {
  if @dig is some(dig) and dig.lifts.find(id) is some(index) { index + 1 } else { none }
}
