// Reads a stowage list: a few heading lines, and then a line for each container.
import unicode
import ./cells { lines_of }
import ./columns { Columns, is_like_column_names }
import ./covers { Covers }
import ./entry { typed_cells }
import ./floors { Floors }
import ./headings {
  are_covers_of, covers_in, deck_tier_in, floors_in, port_order_in, ship_name, stated_deck_tier,
}
import ./line { LineKind, box_on, columns_before, gives_box, is_remark, kinds_of }
import ./listed_box { ListedBox, has_length_and_slot, padded_slot, read_feet }
import ./route { Route, is_same_port, is_singapore, key_for, means_singapore }
import ./skipped { Reason, Skipped }
import ./slot { Slot }
import ./stow { Container }

// A slot that was filled down a whole spreadsheet would take minutes to check, box against box.
pub const most_in_one_slot = 10

pub type Manifest {
  pub readonly ship: Text,
  pub readonly route: Route,
  // Whether Singapore is only on the route because some of the containers are for it.
  pub readonly is_singapore_added: Bool,
  pub readonly floors: Floors,
  pub readonly covers: Covers,
  pub readonly containers: List<Container>,
  pub readonly skipped: List<Skipped>,
  // The numbers of the lines that only repeat a container, in order.
  pub readonly repeats: List<Size>,
  // How many slots had five digits, as they do once a spreadsheet has dropped the leading zero.
  pub readonly padded_count: Int,
}
  // Each container has the call of the port that it's for.
  claim every container in @containers { @route.is_call_for(container.call, container.destination) }
  // None has either half below its floor or its deck, where the ship has no room for it.
  claim every container in @containers { not @floors.is_below(container.slot) }
  // No box is here twice, so nothing that's worked out from these can count one twice.
  claim every later in 0..@containers.size {
    every earlier in 0..later { not is_same_box(@containers[earlier], @containers[later]) }
  }

pub type NoPortOrder {}

pub fn Manifest.read(text: Str) -> Manifest {
  spec lines = lines_of(text)
  spec kinds = kinds_of(lines)
  spec order = port_order_in(kinds)
  claim fails == (order is none)
  claim if succeeds and order is some(listed) {
    result.is_singapore_added
      == (not listed.names.any(name => means_singapore(name))
        and result.containers.any(container => means_singapore(container.destination)))
  }

  claim if succeeds and order is some(listed) {
    ports = Route(listed.names).names()
    result.route.names() == if result.is_singapore_added { ["Singapore"] + ports } else { ports }
  }

  claim if succeeds and order is some(listed) { result.route.passed == Route(listed.names).passed }

  // No box for Singapore is carried on.
  claim if succeeds {
    every container in result.containers {
      if means_singapore(container.destination) { container.call == 0 }
    }
  }

  // Each line is one container, one repeat or is reported once, unless it's a remark or a heading.
  claim if succeeds and order is some(listed) {
    every index in 0..kinds.size {
      result.times_listed(index + 1)
        == Int(not result.is_remark_or_heading(kinds, index, listed.at))
    }
  }

  // No box goes without notice: a line with a length and a slot is never taken for a heading.
  claim if succeeds {
    every index, line in lines {
      if has_length_and_slot(typed_cells(line)) and not is_remark(line) {
        result.times_listed(index + 1) == 1 or kinds[index] is :taken_in(_, _)
      }
    }
  }

  // Nor does a quote hide one. A line that it takes in, and that would by itself be a box, is
  // reported, unless the line where its entry starts stands for that very box.
  claim if succeeds {
    every index, line in lines {
      if kinds[index] is :taken_in(start, _)
          and box_on(line, columns_before(kinds, index)) is some(box) {
        result.times_listed(index + 1) == 1
          or (gives_box(kinds, start, box) and result.times_listed(start + 1) == 1)
      }
    }
  }

  // Each container is as its line has it, and no line is taken for a repeat or turned away
  // without cause.
  claim if succeeds { result.is_true_to(kinds) }

  // The deck starts where the first line about it says, or else at tier 82.
  claim if succeeds { result.floors.deck_tier == stated_deck_tier(kinds) }

  // No deck tier is overruled without notice.
  claim if succeeds { result.reports_other_deck_tiers(kinds) }

  // The floors are those of every line that gives one, wherever it is.
  claim if succeeds { identical(result.floors.given, floors_in(kinds)) }

  // Each cover is from a line that counts in full, and no line is overruled without an overlap.
  claim if succeeds { are_covers_of(result.covers, kinds) }

  manifest_of(kinds_of(lines_of(text)))
}

fn manifest_of(kinds: [LineKind]) -> Manifest {
  order = port_order_in(kinds) else fail NoPortOrder {}
  var manifest = Manifest {
    ship: ship_name(kinds),
    route: Route(order.names),
    is_singapore_added: false,
    floors: Floors(deck_tier_in(kinds), floors_in(kinds)),
    covers: covers_in(kinds),
    containers: [],
    skipped: [],
    repeats: [],
    padded_count: 0,
  }

  manifest.add_lines(kinds, order.at)
  if not manifest.route.starts_at_singapore()
      and manifest.containers.any(container => is_singapore(container.destination)) {
    prove not order.names.any(name => means_singapore(name))
    prove manifest.route.passed.is_empty()
    spec before = manifest
    manifest.put_singapore_first()
    proof calls_change_no_reading(before, manifest, kinds)
  }

  manifest
}

// A list is often headed by just the onward ports.
fn Manifest.put_singapore_first(edit self) {
  proved require every stop in @route.ports { not means_singapore(stop.name) }
  claim @route.names() == ["Singapore"] + old @route.names() and @route.starts_at_singapore()
  claim @is_singapore_added and @has_shape_of(old self) and @route.passed.is_empty()
  claim @repeats == old @repeats and @skipped == old @skipped
  claim @containers.size == old @containers.size
  claim every id, container in @containers {
    container == Container { ..old @containers[id], call: container.call }
  }

  @route = @route.with_singapore_first()
  @is_singapore_added = true
  for edit container in @containers {
    container.call = @route.call_for(container.destination) else @route.ports.size
  }
}

fn Manifest.add_lines(edit self, kinds: [LineKind], order_at: Size) {
  proved require @containers.is_empty() and @skipped.is_empty() and @repeats.is_empty()
  claim identical(@route, old @route) and @has_shape_of(old self)
  claim every index in 0..kinds.size {
    @times_listed(index + 1) == Int(not @is_remark_or_heading(kinds, index, order_at))
  }

  claim @is_true_to(kinds) and @reports_other_deck_tiers(kinds)

  var columns = Columns {}, listed_in = Map<Slot, List<Container>>()
  for index, kind in kinds {
    invariant columns == columns_before(kinds, index) and is_tally_of(listed_in, @containers)

    // Each line so far has met the fate that it should, and no later line can change that.
    invariant every container in @containers { is_from_its_line(container, kinds) }
    invariant every repeat in @repeats { @is_repeat(kinds, repeat - 1) }
    invariant every bad in @skipped {
      bad.line <= index and @has_cause_to_skip(kinds, bad.line - 1)
    }

    invariant every container in @containers { container.line <= index }
    invariant every other in 0..kinds.size {
      @times_listed(other + 1)
        == Int(other < index and not @is_remark_or_heading(kinds, other, order_at))
    }

    line = index + 1
    match kind {
      :cargo(entry) if index != order_at => {
        cells = entry.cells
        @add(line, cells, columns, edit listed_in) catch error {
          prove @has_cause_to_skip(kinds, index)
          reason = if is_like_column_names(cells) { Reason.unclear_columns } else { error }
          @skipped.push(Skipped { line, reason })
        }
      }
      :taken_in(start, true) => @skipped.push(Skipped { line, reason: :in_quotes(start + 1) })
      :columns(named) => columns = named
      :ports(_) if index > order_at => @skipped.push(Skipped { line, reason: :second_port_order })
      :deck_tier(none) => @skipped.push(Skipped { line, reason: :bad_deck_tier })
      :deck_tier(some(tier)) if tier != @floors.deck_tier =>
        @skipped.push(Skipped { line, reason: :second_deck_tier })
      :floor(none) => @skipped.push(Skipped { line, reason: :bad_floor })
      :covers(none) => @skipped.push(Skipped { line, reason: :bad_cover })
      :covers(some(given)) if not @covers.has_all(given) =>
        @skipped.push(Skipped { line, reason: :overlapping_covers })
      else => {}
    }
  }
}

// A container whose destination isn't on the route is given a call after the last one.
fn Manifest.add(
  edit self,
  line: Size,
  cells: [Text],
  columns: Columns,
  edit listed_in: Map<Slot, List<Container>>,
) fails Reason {
  proved require is_tally_of(listed_in, @containers)
  claim is_tally_of(listed_in, @containers)
  claim if fails and slot_if_valid(cells, columns, @floors) is some(slot) {
    @containers.count(container => container.slot == slot) >= 10
      and not @containers.any(container => is_box_in(cells, columns, container))
  }

  claim identical(@route, old @route) and @has_shape_of(old self) and @skipped == old @skipped
  spec is_repeat = old @containers.any(container => is_box_in(cells, columns, container))
  claim if fails or is_repeat { @containers == old @containers }
  claim @repeats == if succeeds and is_repeat { old @repeats + [line] } else { old @repeats }
  claim if succeeds and not is_repeat {
    @containers.last() is some(added)
      and added.line == line
      and is_as_written(added, cells, columns)
      and @containers == old @containers + [added]
  }

  ListedBox { number, code, destination, feet, slot, .. } = ListedBox.read(cells, columns)
  floor = @floors.under(slot)
  if slot.tier < floor {
    if @floors.is_given_above(slot) { fail Reason.below_floor(slot, floor) }
    fail Reason.below_deck_tier(slot.tier, floor)
  }

  call = @route.call_for(destination) else @route.ports.size
  container = Container { number, feet, slot, call, destination, line }
  edit others = listed_in.get_or_insert(slot, [])
  if others.any(other => is_listed_again(other, container)) { return @repeats.push(line) }
  if others.size == most_in_one_slot { fail Reason.crowded(slot) }
  others.push(container)
  if code.size == 5 { @padded_count += 1 }
  @containers.push(container)
}

// Whether two containers in one slot are the same box.
fn is_listed_again(a: Container, b: Container) -> Bool {
  claim if a.slot == b.slot { result == is_same_box(a, b) }

  a.feet == b.feet
    and unicode.name_key(a.number) == unicode.name_key(b.number)
    and key_for(a.destination) == key_for(b.destination)
}

// The rest of this file is the terms that the claims are written in.

spec fn is_same_box(a: Container, b: Container) -> Bool {
  unicode.name_key(a.number) == unicode.name_key(b.number)
    and a.feet == b.feet
    and a.slot == b.slot
    and is_same_port(a.destination, b.destination)
}

// How many containers, repeats and reports there are for the line with this number.
spec fn Manifest.times_listed(self, line: Int) -> Int {
  @containers.count(container => container.line == line)
    + @repeats.count_of(line)
    + @skipped.count(bad => bad.line == line)
}

spec fn Manifest.is_remark_or_heading(self, kinds: [LineKind], index: Int, order_at: Int) -> Bool {
  0 <= index < kinds.size and match kinds[index] {
    :remark | :ship(_) | :columns(_) => true
    :ports(_) => index <= order_at
    :deck_tier(tier) => tier == @floors.deck_tier
    :floor(floor) => floor is not none
    :covers(line) => line is some(given) and @covers.has_all(given)
    :taken_in(_, hides_box) => not hides_box
    :cargo(_) => index == order_at
  }
}

spec fn Manifest.is_true_to(self, kinds: [LineKind]) -> Bool {
  (every container in @containers { is_from_its_line(container, kinds) })
    and (every line in @repeats { @is_repeat(kinds, line - 1) })
    and every bad in @skipped { @has_cause_to_skip(kinds, bad.line - 1) }
}

// How a line was read doesn't depend on the calls, which change when Singapore is put first.
proof fn calls_change_no_reading(before: Manifest, after: Manifest, kinds: [LineKind]) {
  require before.is_true_to(kinds) and identical(after.floors, before.floors)
  require after.repeats == before.repeats and after.skipped == before.skipped
  require after.containers.size == before.containers.size
  require every id, container in after.containers {
    container == Container { ..before.containers[id], call: container.call }
  }

  claim after.is_true_to(kinds)

  prove every slot: Slot {
    after.containers.count(box => box.slot == slot)
      == before.containers.count(box => box.slot == slot)
  }
}

spec fn is_from_its_line(container: Container, kinds: [LineKind]) -> Bool {
  columns = columns_before(kinds, container.line - 1)
  kinds.get(container.line - 1) is some(:cargo(entry))
    and is_as_written(container, entry.cells, columns)
}

spec fn is_as_written(container: Container, cells: [Text], columns: Columns) -> Bool {
  cells.get(columns.number) == container.number
    and cells.get(columns.destination) == container.destination
    and cells.get(columns.length) is some(length)
    and read_feet(length) == container.feet
    and cells.get(columns.slot) is some(code)
    and padded_slot(code) == container.slot
}

// The line gives a container that was read further up.
spec fn Manifest.is_repeat(self, kinds: [LineKind], index: Int) -> Bool {
  columns = columns_before(kinds, index)
  kinds.get(index) is some(:cargo(entry)) and any container in @containers {
    container.line <= index and is_box_in(entry.cells, columns, container)
  }
}

// The cells give this container, though perhaps in another spelling.
spec fn is_box_in(cells: [Text], columns: Columns, container: Container) -> Bool {
  cells.get(columns.number) is some(number)
    and unicode.name_key(number) == unicode.name_key(container.number)
    and cells.get(columns.destination) is some(destination)
    and is_same_port(destination, container.destination)
    and cells.get(columns.length) is some(length)
    and read_feet(length) == container.feet
    and cells.get(columns.slot) is some(code)
    and padded_slot(code) == container.slot
}

// A line that has all that a container needs is only left out if its slot has ten other boxes.
spec fn Manifest.has_cause_to_skip(self, kinds: [LineKind], index: Int) -> Bool {
  if not (0 <= index < kinds.size) { return false }
  :cargo(entry) = kinds[index] else return true
  slot = slot_if_valid(entry.cells, columns_before(kinds, index), @floors) else return true
  @containers.count(container => container.slot == slot) >= 10 and not @is_repeat(kinds, index)
}

spec fn slot_if_valid(cells: [Text], columns: Columns, floors: Floors) -> Slot? {
  if (try cells.get(columns.number)).is_empty() or cells.get(columns.destination) is none {
    return none
  }

  if read_feet(try cells.get(columns.length)) is none { return none }
  slot = try padded_slot(try cells.get(columns.slot))
  if floors.is_below(slot) { none } else { slot }
}

spec fn Manifest.reports_other_deck_tiers(self, kinds: [LineKind]) -> Bool {
  every index, kind in kinds {
    if kind is :deck_tier(tier) and tier != @floors.deck_tier {
      @skipped.any(bad => bad.line == index + 1)
    }
  }
}

spec fn Manifest.has_shape_of(self, other: Manifest) -> Bool {
  identical(@floors, other.floors) and identical(@covers, other.covers)
}

spec fn is_tally_of(listed_in: Map<Slot, List<Container>>, containers: [Container]) -> Bool {
  every slot: Slot {
    (listed_in.get(slot) else []) == containers.filter(container => container.slot == slot)
  }
}
