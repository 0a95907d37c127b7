import ./helpers { SmallBox, at, in_order, small_stow, stow_of }

test "a forty-footer clashes with a twenty-footer in either of its odd bays" {
  stow = stow_of([("060182", 0), ("050182", 0), ("070182", 0), ("090182", 0), ("030182", 0)])
  expect in_order(stow.clashes(0)) == [1, 2]
  expect in_order(stow.clashes(1)) == [0] and in_order(stow.clashes(2)) == [0]
  expect stow.clashes(3).is_empty() and stow.clashes(4).is_empty()
}

test "forty-footers clash if their even bays are next to each other" {
  stow = stow_of([("020182", 0), ("040182", 0), ("080182", 0)])
  expect in_order(stow.clashes(0)) == [1] and in_order(stow.clashes(1)) == [0]
  expect stow.clashes(2).is_empty()
}

test "a forty-foot slot may hold two twenty-footers, which don't clash" {
  stow = stow_of([("050182", 0), ("070182", 0)])
  expect in_order(stow.occupants(at("060182"))) == [0, 1]
  expect stow.clashes(0).is_empty() and stow.clashes(1).is_empty()
}

test "the clashes are those that comparing every pair finds" (boxes: List<SmallBox>) {
  stow = small_stow(boxes)
  for id, box in boxes {
    for other_id, other in boxes {
      is_clash = id != other_id and box.level == other.level and box.is_in_line_with(other)
      expect stow.clashes(id).has(other_id) == is_clash
    }
  }
}
