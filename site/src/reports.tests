import ./helpers { plan_of }

// The totals at Singapore, for the containers with these numbers.
fn totals_for(lines: [Str], numbers: [Str]) -> Totals {
  plan = plan_of(lines)
  rows = discharges(plan, plan.calls[0]).filter(row => numbers.has(row.container))
  totals(plan, plan.calls[0], rows)
}

test "a box that blocks several of the rows is one extra move, and still one for each alone" {
  lines = ["A,20,010182,Singapore", "B,20,030182,Singapore", "C,40,020184,Colombo"]
  expect totals_for(lines, ["A", "B"]) == Totals { containers: 2, buried: 2, extra_moves: 1 }
  expect totals_for(lines, [each("A", "B")]) == Totals { containers: 1, buried: 1, extra_moves: 1 }
  expect totals_for(lines, []) == Totals { containers: 0, buried: 0, extra_moves: 0 }
}

test "a box on a cover is one extra move for all the rows that are under it" {
  lines = [
    "Cover: bay 02, rows 01 03 05", "A,40,020102,Singapore", "B,40,020302,Singapore",
    "C,40,020582,Colombo", "D,40,020304,Jeddah",
  ]
  expect totals_for(lines, ["A"]) == Totals { containers: 1, buried: 1, extra_moves: 1 }
  expect totals_for(lines, ["A", "B"]) == Totals { containers: 2, buried: 2, extra_moves: 2 }
}

test "a box for this port is no extra move, even if it isn't among the rows" {
  lines = ["A,40,020182,Singapore", "B,40,020184,Singapore"]
  expect totals_for(lines, ["A"]) == Totals { containers: 1, buried: 0, extra_moves: 0 }
}
