// Goes through a list's lines, and adds each as a container, a repeat or a line that's left out.
part of manifest

// A slot that was filled down a whole spreadsheet would take minutes to check, box against box.
pub const most_in_one_slot = 10

fn Manifest.add_lines(edit self, kinds: [LineKind], order_at: Size) {
  proved require @containers.is_empty() and @skipped.is_empty() and @repeats.is_empty()
  claim identical(@route, old @route) and @has_shape_of(old self)
  claim every index in 0..kinds.size {
    @times_listed(index + 1) == Int(not @is_remark_or_heading(kinds, index, order_at))
  }

  claim @is_true_to(kinds) and @reports_other_deck_tiers(kinds)

  var columns = Columns {}, listed_in = Map<Slot, List<Container>>()
  for index, kind in kinds {
    invariant columns == columns_before(kinds, index) and is_tally_of(listed_in, @containers)

    // Each line so far has met the fate that it should, and no later line can change that.
    invariant every container in @containers { is_from_its_line(container, kinds) }
    invariant every repeat in @repeats { @is_repeat(kinds, repeat - 1) }
    invariant every bad in @skipped {
      bad.line <= index and @has_cause_to_skip(kinds, bad.line - 1)
    }

    invariant every container in @containers { container.line <= index }
    invariant every other in 0..kinds.size {
      @times_listed(other + 1)
        == Int(other < index and not @is_remark_or_heading(kinds, other, order_at))
    }

    line = index + 1
    match kind {
      :cargo(entry) if index != order_at => {
        cells = entry.cells
        @add(line, cells, columns, edit listed_in) catch error {
          prove @has_cause_to_skip(kinds, index)
          reason = if is_like_column_names(cells) { Reason.unclear_columns } else { error }
          @skipped.push(Skipped { line, reason })
        }
      }
      :taken_in(start, true) => @skipped.push(Skipped { line, reason: :in_quotes(start + 1) })
      :columns(named) => columns = named
      :ports(_) if index > order_at => @skipped.push(Skipped { line, reason: :second_port_order })
      :deck_tier(none) => @skipped.push(Skipped { line, reason: :bad_deck_tier })
      :deck_tier(some(tier)) if tier != @floors.deck_tier =>
        @skipped.push(Skipped { line, reason: :second_deck_tier })
      :floor(none) => @skipped.push(Skipped { line, reason: :bad_floor })
      :covers(none) => @skipped.push(Skipped { line, reason: :bad_cover })
      :covers(some(given)) if not @covers.has_all(given) =>
        @skipped.push(Skipped { line, reason: :overlapping_covers })
      else => {}
    }
  }
}

// A container whose destination isn't on the route is given a call after the last one.
fn Manifest.add(
  edit self,
  line: Size,
  cells: [Text],
  columns: Columns,
  edit listed_in: Map<Slot, List<Container>>,
) fails Reason {
  proved require is_tally_of(listed_in, @containers)
  claim is_tally_of(listed_in, @containers)
  claim if fails and slot_if_valid(cells, columns, @floors) is some(slot) {
    @containers.count(container => container.slot == slot) >= 10
      and not @containers.any(container => is_box_in(cells, columns, container))
  }

  claim identical(@route, old @route) and @has_shape_of(old self) and @skipped == old @skipped
  spec is_repeat = old @containers.any(container => is_box_in(cells, columns, container))
  claim if fails or is_repeat { @containers == old @containers }
  claim @repeats == if succeeds and is_repeat { old @repeats + [line] } else { old @repeats }
  claim if succeeds and not is_repeat {
    @containers.last() is some(added)
      and added.line == line
      and is_as_written(added, cells, columns)
      and @containers == old @containers + [added]
  }

  ListedBox { number, code, destination, feet, slot, .. } = ListedBox.read(cells, columns)
  floor = @floors.under(slot)
  if slot.tier < floor {
    if @floors.is_given_above(slot) { fail Reason.below_floor(slot, floor) }
    fail Reason.below_deck_tier(slot.tier, floor)
  }

  call = @route.call_for(destination) else @route.ports.size
  container = Container { number, feet, slot, call, destination, line }
  edit others = listed_in.get_or_insert(slot, [])
  if others.any(other => is_listed_again(other, container)) { return @repeats.push(line) }
  if others.size == most_in_one_slot { fail Reason.crowded(slot) }
  others.push(container)
  if code.size == 5 { @padded_count += 1 }
  @containers.push(container)
}

// Whether two containers in one slot are the same box.
fn is_listed_again(a: Container, b: Container) -> Bool {
  claim if a.slot == b.slot { result == is_same_box(a, b) }

  a.feet == b.feet
    and unicode.name_key(a.number) == unicode.name_key(b.number)
    and key_for(a.destination) == key_for(b.destination)
}
