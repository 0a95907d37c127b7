import ./helpers { at, plan_of }

expect [1, 2, 3, 4, 11, 12, 13, 21, 42].map(ordinal).join(" ")
  == "1st 2nd 3rd 4th 11th 12th 13th 21st 42nd"

expect bay_meaning(1) == "Odd, so twenty feet long: the 1st from the bow."
expect bay_meaning(13) == "Odd, so twenty feet long: the 7th from the bow."
expect bay_meaning(10) == "Even, so forty feet long: it takes up bays 09 and 11."

expect row_meaning(0) == "On the ship's centerline."
expect row_meaning(6) == "Even, so to port (left): the 3rd from the middle."
expect row_meaning(3) == "Odd, so to starboard (right): the 2nd from the middle."

expect tier_meaning(at("010108"), Floors(82, [])) == "In the hold: the 4th from the bottom."
expect tier_meaning(at("010182"), Floors(82, [])) == "On deck: the 1st above the hatch cover."
expect tier_meaning(at("010182"), Floors(80, [])) == "On deck: the 2nd above the hatch cover."

expect tier_meaning(at("010180"), Floors(82, []))
  == "Not on this ship, whose deck starts at tier 82."

test "a tier is counted from the higher of its halves' floors" {
  plan = plan_of(["Floor: bay 01, row 01, tier 06", "Floor: bay 03, row 01, tier 78"])
  (code, meaning) = each(
    ("020108", "In the hold: the 2nd from the bottom."),
    ("030108", "In the hold: the 4th from the bottom."),
    ("020104", "Below the hold's floor, which is at tier 06 here."),
    ("030182", "On deck: the 3rd above the hatch cover."),
    ("020182", "On deck: the 1st above the hatch cover."),
    ("020180", "Below the deck, which starts at tier 82 here."),
  )
  expect tier_meaning(at(code), plan.manifest.floors) == meaning
}

// What the page says about the first of these containers.
fn details(lines: [Str]) -> List<Text> {
  plan = plan_of(lines)
  plan.faults[0].map(fault => "{fault_title(fault)}: {fault_detail(plan, 0, fault)}")
}

test "a double booking names the other container, and the bay that they share" {
  expect details(["A,40,060182,Jeddah", "B,40,080182,Jeddah"])
    == ["Double-booked: It and B, in slot 080182, both take up bay 07."]
  expect details(["A,40,060182,Jeddah", "B,20,050182,Jeddah", "C,20,070182,Jeddah"])
    == ["Double-booked: It and B, in slot 050182, both take up bay 05. It overlaps 1 more as well."]
  expect details(["A,40,060182,Jeddah", "B,40,060182,Jeddah"])
    == ["Double-booked: B is listed in the very same slot."]
}

test "an unsupported container's explanation says where the gap is" {
  expect details(["A,40,060106,Jeddah"]) == ["Unsupported: Nothing is listed under it, in tier 04."]
  expect details(["A,40,060184,Jeddah", "B,20,050182,Jeddah"])
    == ["Unsupported: One end hangs in the air: bay 07 is empty in tier 82."]
}

test "a container can have several faults" {
  expect details(["A,40,050182,Busan"]) == [
    "Wrong bay: A 40-foot box belongs in an even bay. It's drawn and counted in this odd one alone.",
    "Unknown port: “Busan” isn't in the port order, so it's taken to stay aboard.",
  ]
}

test "a cover is named by its bay and its rows" {
  plan = plan_of(["Cover: bay 2, rows 1 2 3 4 0", "Cover: bay 5, row 7", "Cover: bay 10, rows all"])
  expect plan.stow.covers.all.map(cover_name) == [
    "Cover of bay 02, rows 04 02 00 01 03",
    "Cover of bay 05, row 07",
    "Cover of bay 10, all rows",
  ]
}

test "a box under an empty cover doesn't come straight off" {
  plan = plan_of(["Cover: bays 01 03, rows all", "A,40,020102,Singapore"])
  expect verdict(plan, plan.calls[0], 0).1 == "No box is in its way, but 2 covers must be opened."
}
