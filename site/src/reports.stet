// The rows of the page's three tables, and the totals of the first.
import fields
import ./faults { Fault }
import ./lifts { Dig }
import ./plan { Call, Plan, in_slot_order }
import ./wording { fault_detail, fault_title }

pub data Discharge { id: Size, container: Text, slot: Text, feet: Int, above: Int, reloads: Int }
pub Discharge is fields.Fields

pub data Totals { containers: Int, buried: Int, extra_moves: Int }

pub data ExtraMove {
  id: Size,
  container: Text,
  slot: Text,
  feet: Int,
  destination: Text,
  blocks: Int,
}

pub ExtraMove is fields.Fields

pub data Problem { id: Size, container: Text, slot: Text, kind: Text, detail: Text }
pub Problem is fields.Fields

pub fn discharges(plan: Plan, call: Call) -> List<Discharge> {
  claim result.map(row => row.id) == call.digs.keys()
  claim every row in result {
    names_its_container(plan, row.id, row.container, row.slot)
      and row.feet == plan.stow.containers[row.id].feet
      and call.digs.get(row.id) is some(dig)
      and row.above == dig.lifts.size
      and row.reloads == dig.reload_count
  }

  call.digs.map((id, dig) => {
    container = plan.stow.containers[id]
    Discharge {
      id,
      container: container.number,
      slot: container.slot.code(),
      feet: container.feet,
      above: dig.lifts.size,
      reloads: dig.reload_count,
    }
  })
}

// What it takes to get these rows' containers off. Their reloads can't just be added up, since a
// box that blocks several of them is one extra move.
pub fn totals(plan: Plan, call: Call, rows: [Discharge]) -> Totals {
  claim result.containers == rows.size
  claim result.buried == rows.count(row => call.is_buried(row.id))
  claim result.extra_moves == call.extra_moves.keys().count(id => is_lifted_for(call, rows, id))

  // A shipping line is never told of more moves than the whole port has, or of none while one of
  // its boxes is buried.
  claim result.extra_moves <= call.extra_moves.size
  claim (result.extra_moves == 0) == (result.buried == 0)

  // With no search, these are the figures under the ship, whatever the rows' order.
  claim if is_permutation(rows.map(row => row.id), call.digs.keys()) {
    result.containers == call.digs.size
      and result.buried == call.digs.keys().count(id => call.is_buried(id))
      and result.extra_moves == call.extra_moves.size
  }

  is_lifted = mark_lifts(plan.stow.size(), call, rows)
  prove every row in rows {
    if call.is_buried(row.id) {
      any id in call.extra_moves { is_lifted_for(call, rows, id) }
    }
  }

  spec ids = rows.map(row => row.id)
  prove rows.count(row => call.is_buried(row.id)) == ids.count(id => call.is_buried(id))
  prove if is_permutation(ids, call.digs.keys()) {
    every target, _ in call.digs { ids.has(target) }
  }

  prove if is_permutation(ids, call.digs.keys()) {
    every id in call.extra_moves { is_lifted_for(call, rows, id) }
  }

  Totals {
    containers: rows.size,
    buried: rows.count(row => call.is_buried(row.id)),
    extra_moves: call.extra_moves.count(id => is_lifted[id]),
  }
}

// For each container, whether it's lifted to reach any of the rows.
fn mark_lifts(container_count: Size, call: Call, rows: [Discharge]) -> List<Bool> {
  claim result.size == container_count
  claim every id in 0..container_count { result[id] == is_lifted_for(call, rows, id) }

  var marks = List.filled(container_count, false)
  for at, row in rows {
    dig = call.digs.get(row.id) else panic("the row is for another port")
    for turn, lift in dig.lifts {
      invariant every id in 0..container_count {
        marks[id] == (is_lifted_for(call, rows[..at], id) or dig.lifts[..turn].has(id))
      }

      marks[lift] = true
    }
  }

  marks
}

spec fn is_lifted_for(call: Call, rows: [Discharge], id: Size) -> Bool {
  any row in rows { call.digs.get(row.id) is some(dig) and dig.lifts.has(id) }
}

pub fn extra_moves(plan: Plan, call: Call) -> List<ExtraMove> {
  claim is_permutation(result.map(row => row.id), call.extra_moves.keys())
  claim every row in result {
    names_its_container(plan, row.id, row.container, row.slot)
      and row.feet == plan.stow.containers[row.id].feet
      and row.destination == plan.destination(row.id)
      and row.blocks == call.digs.values().sum(dig => dig.lifts.count_of(row.id))
  }

  blocks = times_lifted(plan.stow.size(), call.digs.values())
  in_slot_order(plan.stow, call.extra_moves.keys()).map(id => {
    container = plan.stow.containers[id]
    ExtraMove {
      id,
      container: container.number,
      slot: container.slot.code(),
      feet: container.feet,
      destination: plan.destination(id),
      blocks: blocks[id],
    }
  })
}

// For each container, how many of the digs lift it.
fn times_lifted(container_count: Size, digs: [Dig]) -> List<Int> {
  claim result.size == container_count
  claim every id in 0..container_count { result[id] == digs.sum(dig => dig.lifts.count_of(id)) }

  var times = List.filled(container_count, 0)
  for dig in digs {
    for lift in dig.lifts { times[lift] += 1 }
  }

  times
}

pub fn problems(plan: Plan) -> List<Problem> {
  claim result.map(row => (row.id, row.kind)) == fault_list(plan, plan.stow.size())
  claim every row in result { names_its_container(plan, row.id, row.container, row.slot) }

  var rows = List<Problem>()
  for id, container in plan.stow.containers {
    for at, fault in plan.faults[id] {
      invariant rows.map(row => (row.id, row.kind))
        == fault_list(plan, id) + titled(id, plan.faults[id][..at])

      rows.push(Problem {
        id,
        container: container.number,
        slot: container.slot.code(),
        kind: fault_title(fault),
        detail: fault_detail(plan, id, fault),
      })
    }
  }

  rows
}

spec fn names_its_container(plan: Plan, id: Size, number: Str, code: Str) -> Bool {
  plan.stow.containers.get(id) is some(own) and own.number == number and own.slot.has_code(code)
}

// Each fault of the first `count` containers, in order.
spec fn fault_list(plan: Plan, count: Size) -> [(Size, Text)] {
  if not (0 < count <= plan.faults.size) { return [] }
  fault_list(plan, count - 1) + titled(count - 1, plan.faults[count - 1])
}

spec fn titled(id: Size, faults: [Fault]) -> [(Size, Text)] {
  faults.map(fault => (id, Text(fault_title(fault))))
}
