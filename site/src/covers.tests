import ./helpers { SmallBay, SmallRow, at, plan_of }
import ./skipped { Reason }

// The bay of each cover, and why any line was left out.
fn read(lines: [Str]) -> (List<Bay>, List<Reason>) {
  manifest = plan_of(lines).manifest
  (manifest.covers.all.map(cover => cover.bay), manifest.skipped.map(bad => bad.reason))
}

test "each bay has its own cover, and the same one twice is one" {
  (bays, reasons) = read(["Cover: bays 02 06 2, rows 01 03", "COVERS: bay 6 9, ROW 3 1 3"])
  expect bays == [2, 6, 9] and reasons == []
}

test "none of a line counts if it would make two different covers overlap" {
  parts =
    each("10 02, row 01", "10 02, rows all", "10 03, rows 01 03", "10 04, row 03", "10 11, row 05")
  (bays, reasons) =
    read(["Cover: bay 02, rows 01 03", "Cover: bays {parts}", "Cover: bay 09, rows all"])
  expect bays == [2, 9] and reasons == [:overlapping_covers]
}

test "a cover with a part that's missing, left over or impossible is reported" {
  parts = each(
    "",
    "bay 02",
    "row 01, bay 02",
    "bays 02 00, row 01",
    "bay 02, rows 01 100",
    "bay 02, row 01, tier 82",
  )
  (bays, reasons) = read(["Cover: {parts}"])
  expect bays == [] and reasons == [:bad_cover]
}

test "a cover spans a slot if either half is in its bays and rows" {
  cover = Cover { bay: 6, rows: Set.of([1, 5]) }
  for bay in 1..=12 {
    expect cover.spans(Slot { bay, row: 5, tier: 2 }) == (4 <= bay <= 8)
  }

  expect cover.spans(at("060198")) and not cover.spans(at("060382"))
}

// The slow model knows a cover by the odd bays and rows that it's over.
fn stacks_under(bay: Int, rows: [SmallRow]) -> Set<(Int, Int)> {
  odd_bays = [bay - 1, bay, bay + 1].filter(near => near % 2 == 1)
  Set.of(odd_bays.flat_map(odd => rows.map(row => (odd, Int(row)))))
}

test "a line counts just when it leaves no stack under two different covers" (
  drawn: List<(SmallBay, SmallBay, SmallRow, SmallRow)>,
) {
  var lines = List<Text>(), laid = List<Set<(Int, Int)>>(), unread = List<Size>()
  for index, (bay, other_bay, row, other_row) in drawn {
    lines.push("Cover: bays {bay} {other_bay}, rows {row} {other_row}")
    var tried = copy laid
    for named in [bay, other_bay] {
      stacks = stacks_under(named, [row, other_row])
      if not tried.has(stacks) { tried.push(stacks) }
    }

    all = tried.flat_map(stacks => stacks.keys())
    if Set.of(all).size == all.size { laid = tried } else { unread.push(index + 2) }
  }

  manifest = plan_of([lines.join("\n")]).manifest
  expect manifest.skipped.map(bad => bad.line) == unread
  expect manifest.covers.all.map(
    cover => stacks_under(cover.bay, cover.rows.map(row => SmallRow(row)))
  ) == laid
}
