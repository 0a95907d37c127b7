expect Slot.read("140682") == Slot { bay: 14, row: 6, tier: 82 }
expect Slot.read("010002") == Slot { bay: 1, row: 0, tier: 2 }
expect Slot.read("14068") fails SlotError.not_six_digits
expect Slot.read("1406822") fails SlotError.not_six_digits
expect Slot.read("14-682") fails SlotError.not_six_digits
expect Slot.read("000682") fails SlotError.no_bay_zero
expect Slot.read("140600") fails SlotError.no_tier_zero
expect Slot.read("140683") fails SlotError.odd_tier

test "a slot's code reads back as that slot" (slot: Slot) { expect Slot.read(slot.code()) == slot }

test "a forty-foot slot overlaps both of its odd bays, and the even bays that share one" {
  forty = Slot.read("060182")
  for bay in 1..=12 {
    expect forty.overlaps(Slot { ..forty, bay }) == (4 <= bay <= 8)
  }

  expect not forty.overlaps(Slot.read("060282"))
  expect not forty.overlaps(Slot.read("060184"))
}

test "the deck is over the hold, in the same row only" {
  expect Slot.read("060182").is_over(Slot.read("070102"))
  expect not Slot.read("070102").is_over(Slot.read("060182"))
  expect not Slot.read("060382").is_over(Slot.read("070102"))
  expect not Slot.read("050182").is_over(Slot.read("070102"))
}
