import ./helpers { SmallBox, plan_of }

// Whether a box in the level below has the same end, worked out without the code under test.
fn has_end_under(boxes: [SmallBox], box: SmallBox, end: fn(List<Int>) -> Int?) -> Bool {
  boxes.any(lower => {
    lower.row == box.row
      and lower.level == box.level - 1
      and end(lower.odd_bays()) == end(box.odd_bays())
  })
}

test "a list's faults are those that comparing every pair finds" (listed: List<SmallBox>) {
  lines = List.filled_by(listed.size, id => "A{id},40,{listed[id].slot().code()},Jeddah")
  plan = plan_of([lines.join("\n")])

  // The reader leaves out an eleventh box with the very same slot.
  var boxes = List<SmallBox>()
  for box in listed {
    if boxes.count(other => other.slot() == box.slot()) < 10 { boxes.push(box) }
  }

  expect plan.faults.size == boxes.size
  var double_booked = 0, unsupported = 0
  for id, box in boxes {
    clashes = boxes.count(other => other.level == box.level and other.is_in_line_with(box)) - 1
    is_firm = box.level is 0 | 3
      or (has_end_under(boxes, box, bays => bays.min())
        and has_end_under(boxes, box, bays => bays.max()))
    faults = plan.faults[id]
    expect faults.sum(fault => if fault is :double_booked(_, count) { count } else { 0 }) == clashes
    expect faults.count(fault => fault is :unsupported(_)) == Int(not is_firm)
    double_booked += Int(clashes > 0)
    unsupported += Int(not is_firm)
  }

  expect plan.double_booked_count() == double_booked and plan.unsupported_count() == unsupported
}

test "support is judged by the list's own deck tier" {
  plan = plan_of(["Deck tier: 80", "A,40,020180,Jeddah", "B,40,020282,Jeddah"])
  expect plan.faults[0] == [] and plan.faults[1] == [:unsupported(:floating)]
}

test "each repeat of a number names the first container that has it" {
  plan = plan_of([
    "A,20,010102,Jeddah", "b,20,010202,Jeddah", "B,20,010302,Jeddah", "B,20,010402,Jeddah",
  ])
  expected: List<List<Fault>> = [[], [], [:repeated_number(1)], [:repeated_number(1)]]
  expect plan.faults == expected
}
