// The terms that the manifest's claims are written in. They restate what the code does on purpose,
// so that one slip can't change both.
part of manifest

spec fn is_same_box(a: Container, b: Container) -> Bool {
  unicode.name_key(a.number) == unicode.name_key(b.number)
    and a.feet == b.feet
    and a.slot == b.slot
    and is_same_port(a.destination, b.destination)
}

// How many containers, repeats and reports there are for the line with this number.
spec fn Manifest.times_listed(self, line: Int) -> Int {
  @containers.count(container => container.line == line)
    + @repeats.count_of(line)
    + @skipped.count(bad => bad.line == line)
}

spec fn Manifest.is_remark_or_heading(self, kinds: [LineKind], index: Int, order_at: Int) -> Bool {
  0 <= index < kinds.size and match kinds[index] {
    :remark | :ship(_) | :columns(_) => true
    :ports(_) => index <= order_at
    :deck_tier(tier) => tier == @floors.deck_tier
    :floor(floor) => floor is not none
    :covers(covers) => covers is some(given) and @covers.has_all(given)
    :taken_in(_, hides_box) => not hides_box
    :cargo(_) => index == order_at
  }
}

spec fn Manifest.is_true_to(self, kinds: [LineKind]) -> Bool {
  opaque

  (every container in @containers { is_from_its_line(container, kinds) })
    and (every line in @repeats { @is_repeat(kinds, line - 1) })
    and every bad in @skipped { @has_cause_to_skip(kinds, bad.line - 1) }
}

spec fn is_from_its_line(container: Container, kinds: [LineKind]) -> Bool {
  columns = columns_before(kinds, container.line - 1)
  kinds.get(container.line - 1) is some(:cargo(entry))
    and is_as_written(container, entry.cells, columns)
}

spec fn is_as_written(container: Container, cells: [Text], columns: Columns) -> Bool {
  cells.get(columns.number) == container.number
    and cells.get(columns.destination) == container.destination
    and cells.get(columns.length) is some(length)
    and read_feet(length) == container.feet
    and cells.get(columns.slot) is some(code)
    and padded_slot(code) == container.slot
}

// The line gives a container that was read further up.
spec fn Manifest.is_repeat(self, kinds: [LineKind], index: Int) -> Bool {
  columns = columns_before(kinds, index)
  kinds.get(index) is some(:cargo(entry)) and any container in @containers {
    container.line <= index and is_box_in(entry.cells, columns, container)
  }
}

// The cells give this container, though perhaps in another spelling.
spec fn is_box_in(cells: [Text], columns: Columns, container: Container) -> Bool {
  cells.get(columns.number) is some(number)
    and unicode.name_key(number) == unicode.name_key(container.number)
    and cells.get(columns.destination) is some(destination)
    and is_same_port(destination, container.destination)
    and cells.get(columns.length) is some(length)
    and read_feet(length) == container.feet
    and cells.get(columns.slot) is some(code)
    and padded_slot(code) == container.slot
}

// A line that has all that a container needs is only left out if its slot has ten other boxes.
spec fn Manifest.has_cause_to_skip(self, kinds: [LineKind], index: Int) -> Bool {
  if not (0 <= index < kinds.size) { return false }
  :cargo(entry) = kinds[index] else return true
  slot = slot_if_valid(entry.cells, columns_before(kinds, index), @floors) else return true
  @containers.count(container => container.slot == slot) >= 10 and not @is_repeat(kinds, index)
}

spec fn slot_if_valid(cells: [Text], columns: Columns, floors: Floors) -> Slot? {
  if (try cells.get(columns.number)).is_empty() or cells.get(columns.destination) is none {
    return none
  }

  if read_feet(try cells.get(columns.length)) is none { return none }
  slot = try padded_slot(try cells.get(columns.slot))
  if floors.is_below(slot) { none } else { slot }
}

spec fn Manifest.reports_other_deck_tiers(self, kinds: [LineKind]) -> Bool {
  every index, kind in kinds {
    if kind is :deck_tier(tier) and tier != @floors.deck_tier {
      @skipped.any(bad => bad.line == index + 1)
    }
  }
}

spec fn Manifest.has_shape_of(self, other: Manifest) -> Bool {
  identical(@floors, other.floors) and identical(@covers, other.covers)
}

spec fn is_tally_of(listed_in: Map<Slot, List<Container>>, containers: [Container]) -> Bool {
  every slot: Slot {
    (listed_in.get(slot) else []) == containers.filter(container => container.slot == slot)
  }
}

// How a line was read doesn't depend on the calls, which change when Singapore is put first.
proof fn calls_change_no_reading(before: Manifest, after: Manifest, kinds: [LineKind]) {
  require before.is_true_to(kinds) and identical(after.floors, before.floors)
  require after.repeats == before.repeats and after.skipped == before.skipped
  require after.containers.size == before.containers.size
  require every id, container in after.containers {
    container == Container { ..before.containers[id], call: container.call }
  }

  claim after.is_true_to(kinds)

  prove every slot: Slot {
    after.containers.count(box => box.slot == slot)
      == before.containers.count(box => box.slot == slot)
  }
}
