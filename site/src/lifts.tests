import ./covers { Cover }
import ./helpers { SmallBay, SmallBox, SmallRow, in_order, plan_of, small_stow, stow_of }
import ./reports { Totals, discharges, totals }

fn dig_alone(stow: Stow, target: Size, call: Size) -> Dig {
  var loads = Loads()
  dig_for(stow, target, call, edit loads)
}

test "the boxes above are lifted from the top down, deck first" {
  stow = stow_of([("060102", 0), ("060104", 1), ("060182", 2), ("060184", 0), ("060382", 1)])
  expect dig_alone(stow, 0, 0) == Dig { target: 0, lifts: [3, 2, 1], reload_count: 2 }
  expect dig_alone(stow, 3, 0) == Dig { target: 3, lifts: [], reload_count: 0 }
}

test "a box that blocks several others is one extra move" {
  stow = stow_of([("050182", 0), ("070182", 0), ("060184", 0), ("060186", 1)])
  for target in 0..3 { expect dig_alone(stow, target, 0).reload_count == 1 }
  expect in_order(extra_moves(stow, 0)) == [3]
}

test "boxes that leave at the same port are lifted, but never reloaded" {
  stow = stow_of([("060182", 0), ("060184", 0), ("060186", 0)])
  expect dig_alone(stow, 0, 0) == Dig { target: 0, lifts: [2, 1], reload_count: 0 }
  expect extra_moves(stow, 0).is_empty()
}

test "a forty-footer in the way brings in what's over its other half, but not what's under it" {
  stow = stow_of([("050102", 0), ("070102", 1), ("060104", 1), ("070182", 1)])
  expect dig_alone(stow, 0, 0).lifts == [3, 2]
}

test "a twenty-footer over the other half of the bay isn't in the way" {
  stow = stow_of([("050182", 0), ("070182", 1), ("070184", 1)])
  expect extra_moves(stow, 0).is_empty()
}

test "at a later port, the boxes that have gone aren't in the way" {
  stow = stow_of([("050102", 1), ("060104", 0), ("070182", 2), ("050182", 2)])
  expect dig_alone(stow, 0, 1) == Dig { target: 0, lifts: [3], reload_count: 1 }
  expect in_order(extra_moves(stow, 1)) == [3]
}

test "a box that overhangs a cover brings in what's above it, but opens no other cover" {
  boxes: List<(Str, Size)> = [
    ("010102", 0), ("020382", 1), ("030384", 1), ("030182", 1), ("030302", 1),
  ]
  stow = stow_of(boxes, cover_lines: "Cover: bays 01 03, rows 01 03")
  expect dig_alone(stow, 0, 0) == Dig { target: 0, lifts: [2, 1], reload_count: 2, covers: [0] }
  expect dig_alone(stow, 1, 1) == Dig { target: 1, lifts: [2], reload_count: 0, covers: [] }
}

// The slow model is a crane. Before it lifts a box, it clears whatever is over that box, and clears
// and opens any cover that it's under.
data Crane { call: Size, covers: List<Cover>, lifted: Set<Size> = Set(), opened: Set<Size> = Set() }

fn is_within(box: SmallBox, cover: Cover) -> Bool {
  cover.rows.has(box.row) and box.is_in_line_with(SmallBox { ..box, bay: cover.bay })
}

fn Crane.clear_above(edit self, boxes: [SmallBox], target: SmallBox) {
  over = @covers.filter(cover => target.level < 3 and is_within(target, cover))
  for id, box in boxes {
    is_above = box.level > target.level and box.is_in_line_with(target)
    is_carried = box.level >= 3 and over.any(cover => is_within(box, cover))
    if (is_above or is_carried) and box.call >= @call and not @lifted.has(id) {
      @clear_above(boxes, box)
      @lifted.add(id)
    }
  }

  for index, cover in @covers {
    if over.has(cover) { @opened.add(index) }
  }
}

test "the lifts are a crane's, and the extra moves are their reloads" (
  boxes: List<SmallBox>,
  hatches: List<(SmallBay, SmallRow, SmallRow)>,
) {
  lines = hatches.map(((bay, row, other)) => "Cover: bay {bay}, rows {row} {other}")
  stow = small_stow(boxes, cover_lines: each("", lines.join("\n")))
  for call in 0..3 {
    var reloaded = Set<Size>(), loads = Loads()
    for target, box in boxes {
      if box.call != call { continue }
      var crane = Crane { call, covers: stow.covers.all }
      crane.clear_above(boxes, box)
      staying = crane.lifted.filter(id => boxes[id].call != call)
      dig = dig_for(stow, target, call, edit loads)
      expect dig.lifts.sorted() == in_order(crane.lifted) and dig.reload_count == staying.size
      expect dig.covers == in_order(crane.opened)
      reloaded.add_all(staying)
    }

    expect in_order(extra_moves(stow, call)) == in_order(reloaded)
  }
}

test "the totals of any rows are what one crane reloads to reach them all" (
  cargo: List<(SmallBox, Bool)>,
  hatches: List<(SmallBay, SmallRow, SmallRow)>,
) {
  ports = ["Singapore", "Colombo", "Jeddah"]
  var lines = hatches.map(((bay, row, other)) => "Cover: bay {bay}, rows {row} {other}")
  for at, (box, _) in cargo { lines.push("{at},40,{box.slot().code()},{ports[box.call]}") }
  plan = plan_of([lines.join("\n")])

  // A crowded slot's last boxes are left out, so each box is found by its number.
  read = plan.stow.containers.map(box => cargo[box.number.to_int() else panic("it's a number")])
  boxes = read.map(((box, _)) => box)
  for call in plan.calls {
    fresh = Crane { call: call.index, covers: plan.stow.covers.all }
    var crane = copy fresh, containers = 0, buried = 0
    for (box, is_wanted) in read {
      if box.call != call.index or not is_wanted { continue }
      var alone = copy fresh
      alone.clear_above(boxes, box)
      crane.clear_above(boxes, box)
      containers += 1
      if alone.lifted.any(id => boxes[id].call != call.index) { buried += 1 }
    }

    reloaded = crane.lifted.count(id => boxes[id].call != call.index)
    rows = discharges(plan, call).filter(row => read[row.id].1)
    expect totals(plan, call, rows) == Totals { containers, buried, extra_moves: reloaded }
  }
}
