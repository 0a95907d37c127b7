// What the planner has open and is looking at. Everything else follows from these few vars.
import json { Json }
import storage
import ./frame { Frame }
import ./manifest { Manifest }
import ./plan { Plan, sample, sample_list }

// The list is kept just as it was written. With none, the page shows the sample.
data Saved { list: Text? = none }
Saved is Json

live saved = storage.slot("stowage", Saved {}, on.outside_change: start_afresh())

// The number of the bay group that's drawn.
var chosen_bay: Int? = none

pub live list: Text = @saved.value.list else sample_list
pub live is_sample = @list == sample_list
pub live plan = plan_for(@list)
pub live frame = Frame(@plan.stow.containers, @plan.manifest.deck_tier)
pub live call = @plan.calls[0]
pub live group_index = @frame.groups.find_where(group => group.number() == @chosen_bay) else 0
pub live group = @frame.groups[@group_index]

// Only a list that can be read is saved, but the browser's storage can be changed by hand.
fn plan_for(list: Str) -> Plan {
  Plan(Manifest.read(list) catch _ { return sample() })
}

pub fn load(list: Str) {
  @saved.set(Saved { list: if list == sample_list { none } else { some(Text(list)) } })
  start_afresh()
}

fn start_afresh() { @chosen_bay = none }

pub fn show_group(index: Int) {
  if @frame.groups.get(index) is some(group) { @chosen_bay = group.number() }
}
