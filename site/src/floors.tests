import ./helpers { at }

fn floor(bay: Bay, row: Row, tier: Tier) -> Floor {
  Floor { bays: Set.of([bay]), rows: Set.of([row]), tier }
}

test "an even bay's floor is in both its odd bays, and other places keep the usual ones" {
  floors = Floors(80, [floor(2, 5, 6)])
  expect ["010508", "030508", "050508", "010308", "010584"].map(code => floors.under(at(code)))
    == [6, 6, 2, 2, 80]
}

test "of two floors the higher counts, in either order, even if it's below the deck tier" {
  given: List<Floor> = [floor(1, 1, 76), floor(2, 1, 72), floor(3, 1, 4), floor(2, 1, 8)]
  floors = Floors(82, each(given, given.reversed()))
  expect ["010182", "030182", "020182", "030102"].map(code => floors.under(at(code)))
    == [76, 72, 76, 8]
}
