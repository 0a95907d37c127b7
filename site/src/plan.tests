import ./helpers { SmallBox, plan_of }

// These figures were worked out by a separate program, which compares every pair of containers.
test "the sample's figures at each port" {
  plan = sample()
  expect plan.stow.size() == 421 and plan.manifest.skipped == []
  expect plan.calls.map(call => call.digs.size) == [60, 58, 114, 94, 95]
  expect plan.calls.map(call => call.buried_count()) == [9, 0, 4, 3, 0]
  expect plan.calls.map(call => call.extra_moves.size) == [6, 0, 4, 1, 0]
  expect plan.unsupported_count() == 3 and plan.double_booked_count() == 2
}

test "each kind of fault is put down to the right container" {
  plan = plan_of([
    "A,40,020182,Colombo", "B,20,030182,Colombo", "C,40,060184,Colombo", "D,40,090182,Colombo",
    "E,20,140182,Colombo", "F,45,180182,Busan", "a,40,220182,Jeddah", "G,20,250182,Jeddah",
  ])
  expected: List<List<Fault>> = [
    [:double_booked(1, 1)], [:double_booked(0, 1)], [:unsupported(:floating)], [:wrong_bay],
    [:wrong_bay], [:unknown_port], [:repeated_number(0)], [],
  ]
  expect plan.faults == expected
}

test "a box for an unknown port has to be reloaded" {
  call = plan_of(["A,40,020182,Singapore", "B,40,020184,Busan"]).calls[0]
  expect call.is_buried(0) and call.extra_moves.keys() == [1] and call.blocked_by(1) == [0]
}

test "a box under another for the same port isn't buried" {
  call = plan_of(["A,40,020182,Singapore", "B,40,020184,Singapore"]).calls[0]
  expect not call.is_buried(0) and call.buried_count() == 0
}

test "a box is labeled with its port as the port order spells it, if it's there" {
  plan = plan_of(["A,20,010102,sgsin", "B,20,010202,Busan", "C,20,010302,"])
  expect [0, 1, 2].map(id => plan.destination(id)) == ["Singapore", "Busan", "no port"]
}

// Coming off, buried, extra moves, unsupported and double-booked, at each port.
fn figures_of(lines: [Text]) -> List<List<Int>> {
  plan = Plan(Manifest.read(lines.join("\n")))
  plan.calls.map(call => [
    call.digs.size,
    call.buried_count(),
    call.extra_moves.size,
    plan.unsupported_count(),
    plan.double_booked_count(),
  ])
}

test "repeating a container's line further down changes no figure at any port" (
  boxes: List<SmallBox>,
  repeats: List<(u8, u8)>,
) {
  if boxes.is_empty() { return }
  heading = each("Ports: Singapore, Colombo, Jeddah", "Ports: Jeddah, Colombo")
  ports = ["Singapore", "Colombo", each("Jeddah", "Oslo", "")]
  lines = boxes.map(box => "A{box.row},40,{box.slot().code()},{ports[box.call]}")
  var repeated = copy lines
  for (original, gap) in repeats {
    from = Int(original) % repeated.size
    repeated.insert(from + 1 + Int(gap) % (repeated.size - from), copy repeated[from])
  }

  expect figures_of([Text(heading)] + repeated) == figures_of([Text(heading)] + lines)
}
