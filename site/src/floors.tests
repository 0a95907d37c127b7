import ./helpers { at, reasons }
import ./manifest { Manifest }

fn floor(bay: Bay, row: Row, tier: Tier) -> Floor {
  Floor { bays: Set.of([bay]), rows: Set.of([row]), tier }
}

test "an even bay's floor is in both its odd bays, and other places keep the usual ones" {
  floors = Floors(80, [floor(2, 5, 6)])
  expect ["010508", "030508", "050508", "010308", "010584"].map(code => floors.under(at(code)))
    == [6, 6, 2, 2, 80]
}

test "of two floors the higher counts, in either order, even if it's below the deck tier" {
  given: List<Floor> = [floor(1, 1, 76), floor(2, 1, 72), floor(3, 1, 4), floor(2, 1, 8)]
  floors = Floors(82, each(given, given.reversed()))
  expect ["010182", "030182", "020182", "030102"].map(code => floors.under(at(code)))
    == [76, 72, 76, 8]
}

test "a floor may be written in several ways, and may come before an unlabeled port order" {
  line = each(
    "Floor: bays 02 20, rows 05 40, tier 06",
    "FLOORS: Bay 2 020 2, ROW 40 5, Tiers 6",
    `"Floor: bays 02 20, rows 05 40, tier 06",,,`,
    `"Floor";"bays 02 20";"rows 05 40";"tier 06";""`,
    "floor:\tbays 02\u{a0}20\t\trows 05 40\ttier 06",
    "Floor: bays 02, 20, rows 05, 40, tier 06",
  )
  manifest = Manifest.read("{line}\nSingapore, Colombo")
  expect manifest.floors.given == [Floor { bays: Set.of([2, 20]), rows: Set.of([5, 40]), tier: 6 }]
  expect manifest.skipped == []
}

test "a floor with a part that's missing, out of place or impossible is reported" {
  parts = each(
    "",
    "bay 02, row 01",
    "bay 02, tier 06",
    "row 01, tier 06",
    "bay, row 01, tier 06",
    "bay 02, rows, tier 06",
    "bay 02, row 01, tier",
    "row 01, bay 02, tier 06",
    "bay 02, tier 06, row 01",
    "bays 02 00, row 01, tier 06",
    "bays 02 100, row 01, tier 06",
    "bays all, row 01, tier 06",
    "bay 02, rows 01 100, tier 06",
    "bay 02, rows 01 -1, tier 06",
    "bay 02, rows all 01, tier 06",
    "bay 02, row 01, tier 05",
    "bay 02, row 01, tier 00",
    "bay 02, row 01, tier 100",
    "bay 02, row 01, tiers 06 84",
  )
  expect reasons("Floor: {parts}\nA,40,020102,Colombo") == [:bad_floor]
}

test "a lower deck tier is only advised where it would make room for the box" {
  floor = "Floor: bay 01, row 01, tier 80"
  expect reasons("A,20,010180,Colombo\n{floor}") == []
  expect reasons("A,40,020180,Colombo\n{floor}") == [:below_deck_tier(80, 82)]
  expect reasons("A,20,010178,Colombo\n{floor}") == [:below_floor(Slot.read("010178"), 80)]
}
