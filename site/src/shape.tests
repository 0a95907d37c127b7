// Lists that give the ship's shape, and what the page shows for them.
import test_tabs { BrowserTab, css, role }
import ./helpers { two_ports }
import ./steps { cell, container_count, figures, notices, open_whole_list, table_column, unread }

with test_tabs

fn tier_meaning(tab: BrowserTab, place: Str) -> Text {
  tab.click(css(cell(place)))
  tab.texts(css(".decoded dd"))[2]
}

test "a box on a step is supported, and its tier is counted from there" {
  boxes = "A,40,020506,Singapore\nB,20,030706,Colombo\nC,40,020306,Colombo\nD,40,060506,Colombo"
  tab = open_whole_list([two_ports, "Floor: bays 02, rows 05 07, tier 06", boxes])
  expect figures(tab) == "1 0 0 2 0"
    and table_column(tab, "Container", of: "Problems") == ["C", "D"]
  expect tier_meaning(tab, "010506") == "In the hold: the 1st from the bottom."
  expect tier_meaning(tab, "010306") == "In the hold: the 3rd from the bottom."
  expect tier_meaning(tab, "010504") == "Below the hold's floor, which is at tier 06 here."
  expect figures(open_whole_list([two_ports, boxes])) == "1 0 0 4 0"
}

const half_step = """
  Floor: bay 01, rows all, tier 04
  A,40,020104,Singapore
  B,20,030102,Singapore
  C,40,020204,Colombo
  D,40,020302,Colombo
  """

test "a forty-footer may span a step and a twenty-footer, but can't have a half below the floor" {
  tab = open_whole_list([two_ports, half_step])
  expect unread(tab)
    == ["Line 6: Slot 020302 is below the hold's floor, which is at tier 04 there."]
  expect container_count(tab) == "3 containers"
    and figures(tab) == "2 0 0 1 0"
    and table_column(tab, "Container", of: "Problems") == ["C"]
  expect table_column(tab, "Why") == ["One end hangs in the air: bay 03 is empty in tier 02."]
}

test "the deck starts at the higher of two lines' tiers, wherever they are in the list" {
  (high, low) = ("Floor: bay 02, row 02, tier 84", "Floor: bay 02, rows all, tier 80")
  (first, last) = each((high, low), (low, high))
  boxes = "A,40,020180,Singapore\nB,40,020182,Colombo\nC,40,060182,Colombo\nD,40,020284,Colombo"
  tab = open_whole_list([two_ports, first, boxes, last])
  expect container_count(tab) == "4 containers" and figures(tab) == "1 1 1 0 0"
  expect notices(tab) == []
}

// The left, top, width and height of the one rectangle that this selects.
fn outline(tab: BrowserTab, selector: Str) -> Text {
  ["x", "y", "width", "height"].map(name => tab.attribute(css(selector), name) else "?").join(" ")
}

const fore = ".sections figure:first-child"
const aft = ".sections figure:last-child"

test "a step is drawn in its own bay and rows, in the cross section and from the side" {
  tab = open_whole_list([two_ports, half_step])
  expect tab.attribute(css(cell("010202")), "transform") == "translate(26 218)"
  expect outline(tab, "{fore} .step") == "25 218 82 39" and tab.count(css("{aft} .step")) == 0
  expect tab.count(css("{cell("010202")} .vacant")) == 0
  expect tab.count(css("{cell("030202")} .vacant")) == 1
  tab.click(css(cell("010104")))
  expect outline(tab, ".stack-side .step") == "20 40 46 36"
}

test "a raised deck is drawn as a step, with the hatch cover on top" {
  tab = open_whole_list([two_ports, "Floor: bay 03, rows all, tier 84", "A,20,030284,Singapore"])
  expect tab.attribute(css(cell("030284")), "transform") == "translate(26 62)"
  expect outline(tab, "{aft} .hatch") == "21 99 90 8"
  expect outline(tab, "{aft} .step") == "25 104 82 37"
  expect outline(tab, "{fore} .hatch") == "21 135 90 8" and tab.count(css("{fore} .step")) == 0
}

test "the caution about floors says how to give one, and goes once the hold has one" {
  (tier, is_cautioned) = each(("84", true), ("05", true), ("02", false))
  tab = open_whole_list([two_ports, "Floor: bay 06, row 01, tier {tier}", "A,40,020102,Singapore"])
  tab.click(role(:tab, "Problems"))
  cautions = tab.texts(css(".reports .caution"))
  expect cautions.size == Int(is_cautioned) and cautions.all(text => text.contains("“Floor: bays"))
}

const covers = "Cover: bays 02 06, rows 02 01 03"
const first_cover = "Cover of bay 02, rows 02 01 03"

const around_a_cover = """
  A,20,010102,Singapore
  B,40,020382,Colombo
  C,40,020384,Singapore
  D,20,030282,Colombo
  E,40,020582,Colombo
  F,40,020302,Colombo
  G,40,060182,Colombo
  """

// The boxes to lift and the covers to open, in order, for the box in this place.
fn lifts_for(tab: BrowserTab, place: Str) -> List<Text> {
  tab.click(css(cell(place)))
  tab.texts(css(".lifts button, .lifts .name"))
}

test "the boxes on a cover are lifted first, wherever its line is and however it's written" {
  (first, last) = each(
    (covers, ""),
    ("", `"Cover: bays 02 06, rows 02 01 03",,,`),
    ("", "cover:;BAYS 2 6;rows 2 1 3;"),
  )
  tab = open_whole_list([two_ports, first, around_a_cover, last])
  expect figures(tab) == "2 1 2 0 0 1" and lifts_for(tab, "010102") == ["C", "B", "D", first_cover]
  expect tab.texts(css(".lifts .fate")) == ["Comes off", "Reload", "Reload", "Open"]
  expect tab.is_visible("Buried. 3 boxes must be lifted first, and 2 need reloading.")
  expect tab.texts(css("{fore} .lift text")) == ["1", "2"]
  expect tab.texts(css("{cell("030282")} .lift text")) == ["3"]
  tab.click(role(:tab, "Extra moves"))
  expect tab.texts(css("tbody .row-link")) == ["B", "D"] and tab.count(css(".caution")) == 0

  tab.click("At Colombo")
  expect figures(tab) == "5 0 0 0 0 1" and lifts_for(tab, "010302") == ["B", "D", first_cover]
}

test "without the cover, only the boxes above are lifted" {
  expect figures(open_whole_list([two_ports, around_a_cover])) == "2 0 0 0 0"
}

test "a box on two covers is one extra move" {
  (destination, expected) = each(("Singapore", "2 2 1 0 0 2"), ("Colombo", "1 1 1 0 0 1"))
  boxes = "A,40,020102,Singapore\nB,40,060302,{destination}\nC,40,040282,Colombo"
  expect figures(open_whole_list([two_ports, covers, boxes])) == expected
}

test "a hold box that's only in the way opens its covers too" {
  tab = open_whole_list([
    two_ports, "Cover: bays 01 03, rows 01 03", "A,20,010102,Singapore", "B,20,030102,Colombo",
    "C,40,020104,Colombo", "D,20,030382,Colombo",
  ])
  expect lifts_for(tab, "010102")
    == ["D", "Cover of bay 01, rows 01 03", "Cover of bay 03, rows 01 03", "C"]
  expect tab.texts(css(".lifts .turn")) == ["1", "2"] and figures(tab) == "1 1 2 0 0 2"
}

test "lines of the shape that can't be read count for nothing, and the cautions stay" {
  tab = open_whole_list([
    two_ports, covers, "Cover: bay 02, rows 03 01 02", "Cover: bays 10 06, rows 03 05",
    "Floor: bay 02, row 01, tier 05", "Floor: bay 10, tier 06", "A,40,100302,Singapore",
    "B,40,100582,Colombo", "Cover,40,020182,Colombo",
  ])
  expect unread(tab).map(text => Text(text.cut(':').0)) == ["Line 4", "Line 5", "Line 6"]
  expect container_count(tab) == "3 containers" and figures(tab) == "1 0 0 0 0 0"
  tab.click(role(:tab, "Extra moves"))
  expect lifts_for(tab, "090302") == []
  for panel in [".inspector", ".reports"] {
    expect tab.has_text(css("{panel} .caution"), "“Cover: bays")
  }
}

test "the caution about covers stays while any hold box has none" {
  tab = open_whole_list([two_ports, covers, "A,40,020102,Singapore", "B,40,100102,Colombo"])
  expect lifts_for(tab, "010102") == [first_cover]
  expect tab.has_text(css(".inspector .caution"), "no cover for some boxes in the hold")
}

test "each cover is drawn over its own rows, and marked at a port where it's opened" {
  tab = open_whole_list([
    two_ports,
    "Cover: bay 02, rows 02 01",
    "Cover: bay 03, rows 04 03",
    "A,40,020102,Singapore",
    "B,20,030302,Colombo",
  ])
  expect tab.attribute(css(cell("010282")), "transform") == "translate(66 98)"
  expect outline(tab, "{fore} .hatch") == "69 135 74 8"
  expect outline(tab, "{aft} .to-open .hatch") == "69 135 74 8"
  expect tab.has_text(css(".legend"), "Cover to open")

  // The other cover's rows aren't side by side, so it's in two pieces.
  tab.click("At Colombo")
  expect tab.count(css("{fore} .to-open")) == 0 and tab.count(css("{aft} .to-open .hatch")) == 2
  expect outline(tab, "{aft} .to-open .hatch:last-child") == "149 135 34 8"
}
