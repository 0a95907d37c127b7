// Finds what a list's headings say, wherever they are, and which of several counts.
import ./cells { lines_of }
import ./covers { Covers }
import ./entry { typed_cells }
import ./floors { Floor }
import ./line { LineKind, kinds_of }
import ./listed_box { has_length_and_slot }
import ./port_order { unlabeled_ports }
import ./slot { Tier }

const usual_deck_tier = 82

// The ports as they're listed, and the index of the line that they're on.
pub data PortOrder { at: Size, names: List<Text> }

// The port order needs no label if it comes before the column names and the containers.
pub fn port_order_in(kinds: [LineKind]) -> PortOrder? {
  claim if result is some(order) {
    order.at < kinds.size and not order.names.is_empty() and match kinds[order.at] {
      :ports(names) => names == order.names
      :cargo(entry) => entry.line_count <= 1 and not has_length_and_slot(typed_cells(entry.text))
      else => false
    }
  }

  // No other line's ports are passed over for it.
  claim every at, kind in kinds {
    if kind is :ports(names) and not names.is_empty() {
      result is some(order) and order.at <= at and kinds[order.at] is :ports(_)
    }
  }

  for at, kind in kinds {
    if kind is :ports(names) and not names.is_empty() { return PortOrder { at, names } }
  }

  at = try kinds.find_where(kind => kind is :cargo(_) | :columns(_))
  :cargo(entry) = kinds[at] else return none
  if entry.line_count > 1 { return none }
  PortOrder { at, names: try unlabeled_ports(entry.text) }
}

// The names in a list's port order, if it has one.
pub fn listed_ports(text: Str) -> List<Text> {
  port_order_in(kinds_of(lines_of(text)))?.names else []
}

pub fn ship_name(kinds: [LineKind]) -> Text {
  for kind in reverse kinds {
    if kind is :ship(name) { return name }
  }

  ""
}

pub fn deck_tier_in(kinds: [LineKind]) -> Tier {
  claim result == stated_deck_tier(kinds)

  for kind in kinds {
    if kind is :deck_tier(some(tier)) { return tier }
  }

  usual_deck_tier
}

pub fn floors_in(kinds: [LineKind]) -> List<Floor> {
  claim every kind in kinds {
    if kind is :floor(some(floor)) { result.has(floor) }
  }

  claim every floor in result {
    any kind in kinds { kind is :floor(some(given)) and given == floor }
  }

  kinds.filter_map(kind => if kind is :floor(floor) { floor } else { none })
}

pub fn covers_in(kinds: [LineKind]) -> Covers {
  claim are_covers_of(result, kinds)

  var covers = Covers()
  for at, kind in kinds {
    invariant are_covers_of(covers, kinds[..at])

    if kind is :covers(some(given)) { covers.add(given) }
  }

  covers
}

// The rest of this file is the terms that the claims are written in.

pub spec fn stated_deck_tier(kinds: [LineKind]) -> Tier {
  first = kinds.first() else return 82
  if first is :deck_tier(some(tier)) { tier } else { stated_deck_tier(kinds[1..]) }
}

pub spec fn are_covers_of(covers: Covers, kinds: [LineKind]) -> Bool {
  (every cover in covers.all {
    any kind in kinds {
      kind is :covers(some(given)) and given.gives(cover) and covers.has_all(given)
    }
  })
    and every kind in kinds {
      if kind is :covers(some(given)) { covers.has_all(given) or covers.clashes_with(given) }
    }
}
