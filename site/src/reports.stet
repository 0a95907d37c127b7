// The rows of the page's three tables.
import fields
import ./plan { Call, Plan, in_slot_order }
import ./wording { fault_detail, fault_title }

pub data Discharge { id: Size, container: Text, slot: Text, feet: Int, above: Int, reloads: Int }
pub Discharge is fields.Fields

pub data ExtraMove {
  id: Size,
  container: Text,
  slot: Text,
  feet: Int,
  destination: Text,
  blocks: Int,
}

pub ExtraMove is fields.Fields

pub data Problem { id: Size, container: Text, slot: Text, kind: Text, detail: Text }
pub Problem is fields.Fields

pub fn discharges(plan: Plan, call: Call) -> List<Discharge> {
  call.digs.map((id, dig) => {
    container = plan.stow.containers[id]
    Discharge {
      id,
      container: container.number,
      slot: container.slot.code(),
      feet: container.feet,
      above: dig.lifts.size,
      reloads: dig.reload_count,
    }
  })
}

pub fn extra_moves(plan: Plan, call: Call) -> List<ExtraMove> {
  var blocks = List.filled(plan.stow.size(), 0)
  for _, dig in call.digs {
    for id in dig.lifts { blocks[id] += 1 }
  }

  in_slot_order(plan.stow, call.extra_moves.keys()).map(id => {
    container = plan.stow.containers[id]
    ExtraMove {
      id,
      container: container.number,
      slot: container.slot.code(),
      feet: container.feet,
      destination: plan.destination(id),
      blocks: blocks[id],
    }
  })
}

pub fn problems(plan: Plan) -> List<Problem> {
  var rows = List<Problem>()
  for id, container in plan.stow.containers {
    for fault in plan.faults[id] {
      rows.push(Problem {
        id,
        container: container.number,
        slot: container.slot.code(),
        kind: fault_title(fault),
        detail: fault_detail(plan, id, fault),
      })
    }
  }

  rows
}
