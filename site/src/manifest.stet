// Reads a stowage list: a few heading lines, and then a line for each container.
import unicode
import ./cells { lines_of }
import ./columns { Columns, is_like_column_names }
import ./covers { Covers }
import ./entry { typed_cells }
import ./floors { Floors }
import ./headings {
  are_covers_of, covers_in, deck_tier_in, floors_in, port_order_in, ship_name, stated_deck_tier,
}
import ./line { LineKind, box_on, columns_before, gives_box, is_remark, kinds_of }
import ./listed_box { ListedBox, has_length_and_slot, padded_slot, read_feet }
import ./route { Route, is_same_port, is_singapore, key_for, means_singapore }
import ./skipped { Reason, Skipped }
import ./slot { Slot }
import ./stow { Container }

part manifest_boxes, manifest_terms

pub type Manifest {
  pub readonly ship: Text,
  pub readonly route: Route,
  // Whether Singapore is only on the route because some of the containers are for it.
  pub readonly is_singapore_added: Bool,
  pub readonly floors: Floors,
  pub readonly covers: Covers,
  pub readonly containers: List<Container>,
  pub readonly skipped: List<Skipped>,
  // The numbers of the lines that only repeat a container, in order.
  pub readonly repeats: List<Size>,
  // How many slots had five digits, as they do once a spreadsheet has dropped the leading zero.
  pub readonly padded_count: Int,
}
  // Each container has the call of the port that it's for.
  claim every container in @containers { @route.is_call_for(container.call, container.destination) }
  // None has either half below its floor or its deck, where the ship has no room for it.
  claim every container in @containers { not @floors.is_below(container.slot) }
  // No box is here twice, so nothing that's worked out from these can count one twice.
  claim every later in 0..@containers.size {
    every earlier in 0..later { not is_same_box(@containers[earlier], @containers[later]) }
  }

pub type NoPortOrder {}

pub fn Manifest.read(text: Str) -> Manifest {
  spec lines = lines_of(text)
  spec kinds = kinds_of(lines)
  spec order = port_order_in(kinds)
  claim fails == (order is none)
  claim if succeeds and order is some(listed) {
    result.is_singapore_added
      == (not listed.names.any(name => means_singapore(name))
        and result.containers.any(container => means_singapore(container.destination)))
  }

  claim if succeeds and order is some(listed) {
    ports = Route(listed.names).names()
    result.route.names() == if result.is_singapore_added { ["Singapore"] + ports } else { ports }
  }

  claim if succeeds and order is some(listed) { result.route.passed == Route(listed.names).passed }

  // No box for Singapore is carried on.
  claim if succeeds {
    every container in result.containers {
      if means_singapore(container.destination) { container.call == 0 }
    }
  }

  // Each line is one container, one repeat or is reported once, unless it's a remark or a heading.
  claim if succeeds and order is some(listed) {
    every index in 0..kinds.size {
      result.times_listed(index + 1)
        == Int(not result.is_remark_or_heading(kinds, index, listed.at))
    }
  }

  // No box goes without notice: a line with a length and a slot is never taken for a heading.
  claim if succeeds {
    every index, line in lines {
      if has_length_and_slot(typed_cells(line)) and not is_remark(line) {
        result.times_listed(index + 1) == 1 or kinds[index] is :taken_in(_, _)
      }
    }
  }

  // Nor does a quote hide one. A line that it takes in, and that would by itself be a box, is
  // reported, unless the line where its entry starts stands for that very box.
  claim if succeeds {
    every index, line in lines {
      if kinds[index] is :taken_in(start, _)
          and box_on(line, columns_before(kinds, index)) is some(box) {
        result.times_listed(index + 1) == 1
          or (gives_box(kinds, start, box) and result.times_listed(start + 1) == 1)
      }
    }
  }

  // Each container is as its line has it, and no line is taken for a repeat or turned away
  // without cause.
  claim if succeeds { result.is_true_to(kinds) }

  // The deck starts where the first line about it says, or else at tier 82.
  claim if succeeds { result.floors.deck_tier == stated_deck_tier(kinds) }

  // No deck tier is overruled without notice.
  claim if succeeds { result.reports_other_deck_tiers(kinds) }

  // The floors are those of every line that gives one, wherever it is.
  claim if succeeds { identical(result.floors.given, floors_in(kinds)) }

  // Each cover is from a line that counts in full, and no line is overruled without an overlap.
  claim if succeeds { are_covers_of(result.covers, kinds) }

  manifest_of(kinds_of(lines_of(text)))
}

// The headings are found first, since a floor may come after the boxes that stand on it.
fn manifest_of(kinds: [LineKind]) -> Manifest {
  claim if succeeds { result.is_true_to(kinds) }

  order = port_order_in(kinds) else fail NoPortOrder {}
  var manifest = Manifest {
    ship: ship_name(kinds),
    route: Route(order.names),
    is_singapore_added: false,
    floors: Floors(deck_tier_in(kinds), floors_in(kinds)),
    covers: covers_in(kinds),
    containers: [],
    skipped: [],
    repeats: [],
    padded_count: 0,
  }

  manifest.add_lines(kinds, order.at)
  if not manifest.route.starts_at_singapore()
      and manifest.containers.any(container => is_singapore(container.destination)) {
    prove not order.names.any(name => means_singapore(name))
    prove manifest.route.passed.is_empty()
    spec before = manifest
    manifest.put_singapore_first()
    proof calls_change_no_reading(before, manifest, kinds)
  }

  manifest
}

// A list is often headed by just the onward ports.
fn Manifest.put_singapore_first(edit self) {
  proved require every stop in @route.ports { not means_singapore(stop.name) }
  claim @route.names() == ["Singapore"] + old @route.names() and @route.starts_at_singapore()
  claim @is_singapore_added and @has_shape_of(old self) and @route.passed.is_empty()
  claim @repeats == old @repeats and @skipped == old @skipped
  claim @containers.size == old @containers.size
  claim every id, container in @containers {
    container == Container { ..old @containers[id], call: container.call }
  }

  @route = @route.with_singapore_first()
  @is_singapore_added = true
  for edit container in @containers {
    container.call = @route.call_for(container.destination) else @route.ports.size
  }
}
