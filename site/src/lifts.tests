import ./helpers { SmallBox, in_order, small_stow, stow_of }

test "the boxes above are lifted from the top down, deck first" {
  stow = stow_of([("060102", 0), ("060104", 1), ("060182", 2), ("060184", 0), ("060382", 1)])
  expect dig_for(stow, 0, 0) == Dig { target: 0, lifts: [3, 2, 1], reload_count: 2 }
  expect dig_for(stow, 3, 0) == Dig { target: 3, lifts: [], reload_count: 0 }
}

test "a box that blocks several others is one extra move" {
  stow = stow_of([("050182", 0), ("070182", 0), ("060184", 0), ("060186", 1)])
  for target in 0..3 { expect dig_for(stow, target, 0).reload_count == 1 }
  expect in_order(extra_moves(stow, 0)) == [3]
}

test "boxes that leave at the same port are lifted, but never reloaded" {
  stow = stow_of([("060182", 0), ("060184", 0), ("060186", 0)])
  expect dig_for(stow, 0, 0) == Dig { target: 0, lifts: [2, 1], reload_count: 0 }
  expect extra_moves(stow, 0).is_empty()
}

test "a forty-footer in the way brings in what's over its other half, but not what's under it" {
  stow = stow_of([("050102", 0), ("070102", 1), ("060104", 1), ("070182", 1)])
  expect dig_for(stow, 0, 0).lifts == [3, 2]
}

test "a twenty-footer over the other half of the bay isn't in the way" {
  stow = stow_of([("050182", 0), ("070182", 1), ("070184", 1)])
  expect extra_moves(stow, 0).is_empty()
}

test "at a later port, the boxes that have gone aren't in the way" {
  stow = stow_of([("050102", 1), ("060104", 0), ("070182", 2), ("050182", 2)])
  expect dig_for(stow, 0, 1) == Dig { target: 0, lifts: [3], reload_count: 1 }
  expect in_order(extra_moves(stow, 1)) == [3]
}

// The slow model is a crane, which clears whatever is over a box before it lifts that box.
fn clear_above(boxes: [SmallBox], target: Size, call: Size, edit lifted: Set<Size>) {
  for id, box in boxes {
    is_above = box.level > boxes[target].level and box.is_in_line_with(boxes[target])
    if is_above and box.call >= call and not lifted.has(id) {
      clear_above(boxes, id, call, edit lifted)
      lifted.add(id)
    }
  }
}

test "the lifts are a crane's, and the extra moves are their reloads" (boxes: List<SmallBox>) {
  stow = small_stow(boxes)
  for call in 0..3 {
    var reloaded = Set<Size>()
    for target, box in boxes {
      if box.call != call { continue }
      var lifted = Set<Size>()
      clear_above(boxes, target, call, edit lifted)
      staying = lifted.filter(id => boxes[id].call != call)
      dig = dig_for(stow, target, call)
      expect dig.lifts.sorted() == in_order(lifted) and dig.reload_count == staying.size
      reloaded.add_all(staying)
    }

    expect in_order(extra_moves(stow, call)) == in_order(reloaded)
  }
}
