// A line that's left out of a list, and why.
import ./slot { Slot, SlotError, Tier }

pub data Skipped { line: Size, reason: Reason }

pub type Reason =
  | too_few_cells
  | no_number
  | bad_length(Text)
  | bad_slot(Text, SlotError)
  | below_deck_tier(Tier, deck_tier: Tier)
  | below_floor(Slot, floor: Tier)
  | crowded(Slot)
  | unclear_columns
  | bad_deck_tier
  | second_deck_tier
  | bad_floor
  | bad_cover
  | overlapping_covers
  | second_port_order
  | in_quotes(of_line: Size)
