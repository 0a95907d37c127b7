// Lists as large as real ones get.
import test_tabs { css, open_tab }
import ./steps { cell, container_count, drop_list, figures, search_table, totals }

with test_tabs

// 24 forty-foot bays of 24 rows and 22 tiers. The lowest two tiers are twenty-footers for
// Singapore.
fn largest_ship() -> Text {
  ports = ["Rotterdam", "Piraeus", "Jeddah", "Colombo"]
  var list = "Ports: Singapore, Colombo, Jeddah, Piraeus, Rotterdam\n"
  for bay in 2..=94 by 4 {
    for row in 1..=24 {
      for level in 0..22 {
        tier = if level < 12 { 2 + 2 * level } else { 72 + 2 * (level - 12) }
        bays: List<Int> = if level < 2 { [bay - 1, bay + 1] } else { [bay] }
        for own_bay in bays {
          code = "{own_bay.zero_pad(2)}{row.zero_pad(2)}{tier.zero_pad(2)}"
          rest = if level < 2 {
            "20,{code},Singapore"
          } else {
            "40,{code},{ports[(level - 2) / 5]}"
          }

          list.add("MRLU{code}0,{rest}\n")
        }
      }
    }
  }

  "Deck tier: 72\n{list}"
}

test "the largest ship afloat is read and drawn" {
  set_time_limit(120s)
  tab = open_tab("/")
  drop_list(tab, largest_ship())
  expect container_count(tab) == "13,824 containers"
  expect figures(tab) == "2,304 2,304 11,520 0 0"
  expect totals(tab) == "2,304 containers, 2,304 buried, 11,520 extra moves"
  tab.click(css(cell("032404")))
  expect tab.texts(css(".verdict"))
    == ["Buried. 20 boxes must be lifted first, and 20 need reloading."]
}

test "the largest ship is read and drawn with its covers too" {
  set_time_limit(120s)
  bays = List.filled_by(24, index => "{4 * index + 2}").join(" ")
  covers = ["24 22 20 18 16 14 12 10", "8 6 4 2 1 3 5 7", "9 11 13 15 17 19 21 23"].map(
    rows => "Cover: bays {bays}, rows {rows}\n"
  )
  tab = open_tab("/")
  drop_list(tab, "{largest_ship()}{covers.join("")}Floor: bays {bays}, rows all, tier 72")
  expect figures(tab) == "2,304 2,304 11,520 0 0 72"
  tab.click(css(cell("032404")))
  expect tab.texts(css(".verdict"))
    == ["Buried. 90 boxes must be lifted first, and 90 need reloading."]

  // These two are in one stack, under 10 boxes in the hold and the 80 on their cover.
  search_table(tab, "MRLU03240")
  expect totals(tab) == "2 containers, 2 buried, 90 extra moves"
}

test "a slot that was filled down thousands of lines is reported, and doesn't hang the page" {
  tab = open_tab("/")
  lines = List.filled_by(5000, number => "MRLU{number},40,020182,Singapore")
  drop_list(tab, "Ports: Singapore\n{lines.join("\n")}")
  expect figures(tab) == "10 0 0 0 10"
  expect tab.is_visible("Line 12: Slot 020182 is already booked 10 times over.")
  expect tab.is_visible("The drawings and counts leave out 4,990 lines that couldn't be read.")
}
