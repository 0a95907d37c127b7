// A slot's six digits, BBRRTT, and the space on the ship that they stand for.

pub const lowest_hold_tier = 2

// No hold is deep enough to reach this tier, so tiers from here up are on deck.
pub const lowest_deck_tier = 70

// Bays count from the bow. An odd bay is twenty feet long, and an even bay is the two beside it.
pub type Bay = Int where 1 <= it <= 99

// Rows count outward from the centerline, even to port and odd to starboard.
pub type Row = Int where 0 <= it <= 99

pub const all_rows: List<Row> = List.filled_by(100, row => Row(row))

// Tiers count upward in twos.
pub type Tier = Int where 2 <= it <= 98 and it % 2 == 0

pub data Slot { bay: Bay, row: Row, tier: Tier }

pub type SlotError = not_six_digits | no_bay_zero | no_tier_zero | odd_tier

pub fn Slot.read(code: Str) -> Slot {
  claim succeeds == is_slot_code(code)
  claim if succeeds { result.has_code(code) }

  if code.size != 6 or not code.bytes.all(byte => byte.is_digit()) { fail SlotError.not_six_digits }
  bay = Bay.of(two_digits(code[0], code[1])) else fail SlotError.no_bay_zero
  row = two_digits(code[2], code[3])
  height = two_digits(code[4], code[5])
  if height == 0 { fail SlotError.no_tier_zero }
  tier = Tier.of(height) else fail SlotError.odd_tier
  Slot { bay, row, tier }
}

fn two_digits(tens: u8, ones: u8) -> Int { (Int(tens) - 48) * 10 + Int(ones) - 48 }

pub spec fn Slot.has_code(self, code: [u8]) -> Bool {
  is_slot_code(code)
    and @bay == pair_at(code, 0)
    and @row == pair_at(code, 2)
    and @tier == pair_at(code, 4)
}

spec fn pair_at(code: [u8], at: Int) -> Int { 10 * (code[at] - '0') + (code[at + 1] - '0') }

pub spec fn is_slot_code(code: [u8]) -> Bool {
  code.size == 6
    and code.all(byte => byte is '0'..='9')
    and pair_at(code, 0) > 0
    and pair_at(code, 4) > 0
    and pair_at(code, 4) % 2 == 0
}

pub fn Slot.code(self) -> Text {
  claim @has_code(result)

  "{@bay.zero_pad(2)}{@row.zero_pad(2)}{@tier.zero_pad(2)}"
}

pub fn Slot.is_forty_foot(self) -> Bool { @bay % 2 == 0 }

pub fn Slot.is_on_deck(self) -> Bool { @tier >= lowest_deck_tier }

// The odd bay that the slot's forward end is in.
pub fn Slot.fore_bay(self) -> Bay {
  claim @occupies(result) and every bay in 1..result { not @occupies(bay) }

  if @is_forty_foot() { @bay - 1 } else { @bay }
}

// The odd bay that the slot's after end is in.
pub fn Slot.aft_bay(self) -> Bay {
  claim @occupies(result) and every bay in result + 1..=99 { not @occupies(bay) }

  if @is_forty_foot() { @bay + 1 } else { @bay }
}

// The brief's rule, which the claims are written in: a slot in an odd bay occupies that bay, and
// one in an even bay occupies both neighboring odd bays.
pub spec fn Slot.occupies(self, odd_bay: Int) -> Bool {
  if @bay % 2 == 1 { odd_bay == @bay } else { odd_bay == @bay - 1 or odd_bay == @bay + 1 }
}

pub fn Slot.fills(self, odd_bay: Int) -> Bool {
  claim result == @occupies(odd_bay)

  odd_bay == @fore_bay() or odd_bay == @aft_bay()
}

// Whether the two slots have some of the ship's floor in common, whatever their tiers.
pub fn Slot.shares_stack(self, other: Slot) -> Bool {
  claim result
    == (@row == other.row and any bay in 1..=99 { @occupies(bay) and other.occupies(bay) })

  spec common = max(@fore_bay(), other.fore_bay())

  // If they have any bay in common, this is one.
  prove if common <= min(@aft_bay(), other.aft_bay()) {
    @occupies(common) and other.occupies(common)
  }

  @row == other.row and @fore_bay() <= other.aft_bay() and other.fore_bay() <= @aft_bay()
}

pub fn Slot.overlaps(self, other: Slot) -> Bool {
  claim result == (@shares_stack(other) and @tier == other.tier)

  @tier == other.tier and @shares_stack(other)
}

// Whether this slot is anywhere over the other. The deck is over the hold.
pub fn Slot.is_over(self, other: Slot) -> Bool {
  claim result == (@shares_stack(other) and @tier > other.tier)

  @tier > other.tier and @shares_stack(other)
}
