// Where the hold's floor is, and where the deck starts, in each bay and row.
import ./slot { Bay, Row, Slot, Tier, lowest_deck_tier, lowest_hold_tier }

// What one line of a list gives. From tier 70 up, it's the deck's start.
pub data Floor { bays: Set<Bay>, rows: Set<Row>, tier: Tier }

// An odd bay, a row, and whether it's their deck or their hold.
type Place = (Bay, Row, Bool)

pub type Floors {
  // Where the deck starts, in the places that aren't given one of their own.
  pub readonly deck_tier: Tier,
  pub readonly given: List<Floor>,
  highest: Map<Place, Tier>,
}
  claim every place: Place { @highest.get(place) == highest_given(@given, place) }

pub fn Floors.new(deck_tier: Tier, take given: List<Floor>) -> Floors {
  claim result.deck_tier == deck_tier and identical(result.given, given)

  var highest = Map<Place, Tier>()
  for floor in given { lay(edit highest, floor) }

  Floors { deck_tier, given, highest }
}

fn lay(edit highest: Map<Place, Tier>, floor: Floor) {
  claim every place: Place {
    highest.get(place) == raised((old highest).get(place), floor.tier, floor.is_for(place))
  }

  places = floor.places()
  for at, next in places {
    invariant every place: Place {
      highest.get(place) == raised((old highest).get(place), floor.tier, places[..at].has(place))
    }

    edit known = highest.get_or_insert(next, floor.tier)
    known = max(known, floor.tier)
  }
}

fn Floor.places(self) -> List<Place> {
  claim every place: Place { result.has(place) == @is_for(place) }

  var places = List<Place>()
  for bay in @bays {
    spec before = places
    for row in @rows {
      invariant every place: Place {
        places.has(place)
          == (before.has(place) or (@is_for_bay(bay, place) and not _rest.has(place.1)))
      }

      slot = Slot { bay, row, tier: @tier }
      places.push((slot.fore_bay(), row, slot.is_on_deck()))
      places.push((slot.aft_bay(), row, slot.is_on_deck()))
    }
  }

  places
}

// The lowest tier for the half of the slot that's in this odd bay: the deck's if the slot is on
// deck, and otherwise the hold's.
pub fn Floors.under_half(self, slot: Slot, odd_bay: Bay) -> Tier {
  claim result == @stated(slot, odd_bay)

  usual = if slot.is_on_deck() { @deck_tier } else { lowest_hold_tier }
  @highest.get((odd_bay, slot.row, slot.is_on_deck())) else usual
}

// The higher of the floors under the slot's halves.
pub fn Floors.under(self, slot: Slot) -> Tier {
  claim (slot.tier < result) == @is_below(slot)

  max(@under_half(slot, slot.fore_bay()), @under_half(slot, slot.aft_bay()))
}

// Whether a line of the list puts a floor above either half of the slot. If so, no deck tier would
// make room for it.
pub fn Floors.is_given_above(self, slot: Slot) -> Bool {
  [slot.fore_bay(), slot.aft_bay()].any(
    bay => @highest.get((bay, slot.row, slot.is_on_deck())) is some(tier) and tier > slot.tier
  )
}

pub fn Floors.has_hold_floor(self) -> Bool { @given.any(floor => floor.tier < lowest_deck_tier) }

// The rest of this file is the terms that the claims are written in.

pub spec fn Floors.stated(self, slot: Slot, odd_bay: Bay) -> Tier {
  highest_given(@given, (odd_bay, slot.row, slot.tier >= 70))
    else (if slot.tier >= 70 { @deck_tier } else { 2 })
}

pub spec fn Floors.is_below(self, slot: Slot) -> Bool {
  slot.tier < @stated(slot, slot.fore_bay()) or slot.tier < @stated(slot, slot.aft_bay())
}

spec fn highest_given(floors: [Floor], place: Place) -> Tier? {
  last = try floors.last()
  raised(highest_given(floors[..floors.size - 1], place), last.tier, last.is_for(place))
}

spec fn raised(known: Tier?, tier: Tier, applies: Bool) -> Tier? {
  if not applies or (known is some(other) and other > tier) { known } else { tier }
}

spec fn Floor.is_for(self, place: Place) -> Bool {
  any bay in @bays { @is_for_bay(bay, place) }
}

spec fn Floor.is_for_bay(self, bay: Bay, place: Place) -> Bool {
  (odd_bay, row, is_deck) = place
  is_deck == (@tier >= 70) and @rows.has(row) and odd_bay % 2 == 1 and bay - 1 <= odd_bay <= bay + 1
}
