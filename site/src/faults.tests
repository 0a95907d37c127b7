import ./helpers { SmallBox, plan_of }

// Whether a box in the level below has the same end, worked out without the code under test.
fn has_end_under(boxes: [SmallBox], box: SmallBox, end: fn(List<Int>) -> Int?) -> Bool {
  boxes.any(lower => {
    lower.row == box.row
      and lower.level == box.level - 1
      and end(lower.odd_bays()) == end(box.odd_bays())
  })
}

// The level that this half of a box stands on, if no box is under it. Each of `steps` gives a floor
// in its own bay, row and level.
fn floor_level(steps: [SmallBox], box: SmallBox, bay: Int) -> Int {
  bottom = if box.level < 3 { 0 } else { 3 }
  here = steps.filter(step => step.row == box.row and step.odd_bays().has(bay))
  [bottom + 2, bottom + 1].first_where(level => here.any(step => step.level == level)) else bottom
}

test "a list's faults are those that comparing every pair finds" (
  listed: List<SmallBox>,
  drawn_steps: List<SmallBox>,
) {
  steps = drawn_steps[..min(drawn_steps.size, each(0, 5))]
  floors = steps.map(step => "Floor: bay {step.bay}, row {step.row}, tier {step.slot().tier}")
  lines = List.filled_by(listed.size, id => "A{id},40,{listed[id].slot().code()},Jeddah")
  plan = plan_of([(lines + floors).join("\n")])

  // The reader leaves out a box below its floor, and an eleventh with the very same slot.
  var boxes = List<SmallBox>()
  for box in listed {
    if box.odd_bays().any(bay => box.level < floor_level(steps, box, bay)) { continue }
    if boxes.count(other => other.slot() == box.slot()) < 10 { boxes.push(box) }
  }

  expect plan.faults.size == boxes.size
  var double_booked = 0, unsupported = 0
  for id, box in boxes {
    clashes = boxes.count(other => other.level == box.level and other.is_in_line_with(box)) - 1
    on_floor = box.odd_bays().map(bay => box.level == floor_level(steps, box, bay))
    is_firm = (on_floor.first() == true or has_end_under(boxes, box, bays => bays.min()))
      and (on_floor.last() == true or has_end_under(boxes, box, bays => bays.max()))
    faults = plan.faults[id]
    expect faults.sum(fault => if fault is :double_booked(_, count) { count } else { 0 }) == clashes
    expect faults.count(fault => fault is :unsupported(_)) == Int(not is_firm)
    double_booked += Int(clashes > 0)
    unsupported += Int(not is_firm)
  }

  expect plan.double_booked_count() == double_booked and plan.unsupported_count() == unsupported
}

test "support is judged by the list's own deck tier" {
  plan = plan_of(["Deck tier: 80", "A,40,020180,Jeddah", "B,40,020282,Jeddah"])
  expect plan.faults[0] == [] and plan.faults[1] == [:unsupported(:floating)]
}

test "each repeat of a number names the first container that has it" {
  plan = plan_of([
    "A,20,010102,Jeddah", "b,20,010202,Jeddah", "B,20,010302,Jeddah", "B,20,010402,Jeddah",
  ])
  expected: List<List<Fault>> = [[], [], [:repeated_number(1)], [:repeated_number(1)]]
  expect plan.faults == expected
}

test "a number is listed twice in either case, but only of the letters A to Z" {
  plan = plan_of(["a1,40,020182,Singapore", "A1,40,060182,Singapore"])
  expect plan.faults[0] == [] and plan.faults[1] == [:repeated_number(0)]
  accented = plan_of(["Ä1,40,020182,Singapore", "ä1,40,060182,Singapore"])
  expect accented.faults[0] == [] and accented.faults[1] == []
}
