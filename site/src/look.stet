// How a container is drawn at a port, which is the same in every picture.
import ./plan { Call, Plan }

// The style sheet has this many colors for ports.
const color_count = 8
const most_colors_in_key = 3

pub type Stage = gone | leaving | staying

pub data Look {
  color: Int?,
  code: Text,
  stage: Stage,
  is_buried: Bool,
  is_extra_move: Bool,
  has_fault: Bool,
}

pub fn look_of(plan: Plan, call: Call, id: Size) -> Look {
  own_call = plan.stow.call(id)
  Look {
    color: color_of(plan, own_call),
    code: plan.calls.get(own_call)?.place.code else "?",
    stage: stage_at(own_call, call.index),
    is_buried: call.is_buried(id),
    is_extra_move: call.extra_moves.has(id),
    has_fault: not plan.faults[id].is_empty(),
  }
}

// A destination that isn't on the route has no color.
pub fn color_of(plan: Plan, call: Size) -> Int? {
  if call < plan.calls.size { call % color_count } else { none }
}

// The key shows a few of the later ports' colors. The last port has only its own to show.
pub fn staying_colors(plan: Plan, call: Size) -> List<Int> {
  later = plan.calls[min(call + 1, plan.calls.size - 1)..]
  later[..min(later.size, most_colors_in_key)].filter_map(next => color_of(plan, next.index))
}

pub fn stage_at(own_call: Size, call: Size) -> Stage {
  if own_call < call { :gone } else if own_call == call { :leaving } else { :staying }
}
