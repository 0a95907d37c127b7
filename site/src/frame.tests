import ./helpers { at, plan_of }

fn frame_for(slots: [Slot], deck_tier: Tier = 82) -> Frame {
  Frame(
    slots.map(slot => Container { number: "A", feet: 40, slot, call: 0 }),
    Floors(deck_tier, []),
    Covers(),
  )
}

fn bays_for(codes: [Str]) -> Text {
  groups = frame_for(codes.map(at)).groups
  groups.map(group => group.bays.map(bay => "{bay}").join("+")).join(" ")
}

test "even rows are on the left and odd ones on the right, with the deck over the hold" {
  frame = frame_for([at("020588"), at("020202"), at("020008")])
  expect frame.rows == [6, 4, 2, 0, 1, 3, 5] and frame.hold_rows == [2, 0, 1]
  expect frame.tiers == [88, 86, 84, 82, 8, 6, 4, 2] and frame.deck_height == 4
}

test "row 00 is left out of a ship that doesn't use it" {
  expect frame_for([at("020382")]).rows == [4, 2, 1, 3]
}

expect bays_for([]) == "1+3"
expect bays_for(["020182", "090182"]) == "1+3 5+7 9+11"
expect bays_for(["010182", "040182", "080182"]) == "1 3+5 7+9"
expect bays_for(["020182", "040182", "060182"]) == "1+3 5+7"

test "every container has a place in the cross section of each bay that it fills" (
  slots: List<Slot>,
) {
  frame = frame_for(slots, deck_tier: 70)
  bays = frame.groups.flat_map(group => group.bays)
  for slot in slots {
    for bay in [slot.fore_bay(), slot.aft_bay()] {
      expect bays.count(other => other == bay) == 1 and frame.has_place_for(Slot { ..slot, bay })
    }
  }
}

fn frame_of(lines: [Str]) -> Frame {
  manifest = plan_of(lines).manifest
  Frame(manifest.containers, manifest.floors, manifest.covers)
}

test "there's room for each floor, but one for all rows makes the ship no broader" {
  frame = frame_of(["Floor: bay 06, row 03, tier 08", "Floor: bay 02, rows all, tier 78"])
  expect frame.rows == [4, 2, 1, 3] and frame.hold_rows == frame.rows and frame.groups.size == 2
  expect frame.tiers == [86, 84, 82, 80, 78, 8, 6, 4, 2] and frame.deck_height == 5
}

test "there's room for each cover" {
  frame = frame_of(["A,40,020102,Jeddah", "Cover: bay 10, rows 00 03", "Cover: bay 02, rows all"])
  expect frame.rows == [4, 2, 0, 1, 3] and frame.groups.size == 3
}
