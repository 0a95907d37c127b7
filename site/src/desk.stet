// What the planner has open and is looking at. Everything else follows from these few vars.
import ./frame { Frame }
import ./plan { sample }

// The odd or even bay that's drawn.
var chosen_bay: Int? = none

pub live plan = sample()
pub live frame = Frame(@plan.stow.containers, @plan.manifest.deck_tier)
pub live call = @plan.calls[0]
pub live group_index = @frame.groups.find_where(group => group.number() == @chosen_bay) else 0
pub live group = @frame.groups[@group_index]

pub fn show_group(index: Int) {
  if @frame.groups.get(index) is some(group) { @chosen_bay = group.number() }
}
