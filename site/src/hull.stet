// The ship's own shape in one cross section.
import ./floors { Floors }
import ./frame { Frame }
import ./slot { Bay, Row, Slot, Tier, lowest_deck_tier, lowest_hold_tier }

// Rows that are side by side, from `first` to starboard, and have their floor at the same tier.
pub data Ledge { first: Row, width: Int, tier: Tier }

// Where the hold's floor or the deck is higher than the frame's lowest.
pub fn steps_in(frame: Frame, floors: Floors, bay: Bay) -> List<Ledge> {
  deck = deck_ledges(frame, floors, bay, Set.of(frame.rows))
  hold = ledges(frame, floors, bay, Set.of(frame.hold_rows), lowest_hold_tier)
  (deck + hold).filter(ledge => ledge.tier > frame.lowest_under(ledge.tier))
}

// The pieces in which a hatch cover over these rows is drawn.
pub fn deck_ledges(frame: Frame, floors: Floors, bay: Bay, rows: Set<Row>) -> List<Ledge> {
  ledges(frame, floors, bay, rows, lowest_deck_tier)
}

// `any_tier` chooses the hold or the deck.
fn ledges(frame: Frame, floors: Floors, bay: Bay, rows: Set<Row>, any_tier: Tier) -> List<Ledge> {
  var found = List<Ledge>(), tier_to_port: Tier? = none
  for row in frame.rows {
    if not rows.has(row) {
      tier_to_port = none
      continue
    }

    tier = floors.under(Slot { bay, row, tier: any_tier })
    if tier_to_port != tier { found.push(Ledge { first: row, width: 0, tier }) }
    found[found.size - 1].width += 1
    tier_to_port = tier
  }

  found
}
