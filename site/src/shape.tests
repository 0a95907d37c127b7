// Lists that give the ship's shape, and what the page shows for them.
import test_tabs { BrowserTab, css, role }
import ./steps { cargo, cell, figures, open_list }

with test_tabs

const two_ports = "Ports: Singapore, Colombo"

fn unread(tab: BrowserTab) -> List<Text> { tab.texts(css(".unread[role=alert] li")) }

// One column of the table of problems, counting from 1.
fn problems(tab: BrowserTab, column: Int) -> List<Text> {
  tab.click(role(:tab, "Problems"))
  tab.texts(css("tbody td:nth-child({column})"))
}

fn tier_meaning(tab: BrowserTab, place: Str) -> Text {
  tab.click(css(cell(place)))
  tab.texts(css(".decoded dd"))[2]
}

test "a box on a step is supported, and its tier is counted from there" {
  boxes = "A,40,020506,Singapore\nB,20,030706,Colombo\nC,40,020306,Colombo\nD,40,060506,Colombo"
  tab = open_list([two_ports, "Floor: bays 02, rows 05 07, tier 06", boxes])
  expect figures(tab) == "1 0 0 2 0" and problems(tab, 1) == ["C", "D"]
  expect tier_meaning(tab, "010506") == "In the hold: the 1st from the bottom."
  expect tier_meaning(tab, "010306") == "In the hold: the 3rd from the bottom."
  expect tier_meaning(tab, "010504") == "Below the hold's floor, which is at tier 06 here."
  expect figures(open_list([two_ports, boxes])) == "1 0 0 4 0"
}

const half_step = """
  Floor: bay 01, rows all, tier 04
  A,40,020104,Singapore
  B,20,030102,Singapore
  C,40,020204,Colombo
  D,40,020302,Colombo
  """

test "a forty-footer may span a step and a twenty-footer, but can't have a half below the floor" {
  tab = open_list([two_ports, half_step])
  expect unread(tab)
    == ["Line 6: Slot 020302 is below the hold's floor, which is at tier 04 there."]
  expect cargo(tab) == "3 containers" and figures(tab) == "2 0 0 1 0" and problems(tab, 1) == ["C"]
  expect problems(tab, 4) == ["One end hangs in the air: bay 03 is empty in tier 02."]
}

test "the deck starts at the higher of two lines' tiers, wherever they are in the list" {
  (high, low) = ("Floor: bay 02, row 02, tier 84", "Floor: bay 02, rows all, tier 80")
  (first, last) = each((high, low), (low, high))
  boxes = "A,40,020180,Singapore\nB,40,020182,Colombo\nC,40,060182,Colombo\nD,40,020284,Colombo"
  tab = open_list([two_ports, first, boxes, last])
  expect cargo(tab) == "4 containers" and figures(tab) == "1 1 1 0 0"
  expect tab.count(css(".notice")) == 0
}

// The left, top, width and height of the one rectangle that this selects.
fn outline(tab: BrowserTab, selector: Str) -> Text {
  ["x", "y", "width", "height"].map(name => tab.attribute(css(selector), name) else "?").join(" ")
}

const fore = ".sections figure:first-child"
const aft = ".sections figure:last-child"

test "a step is drawn in its own bay and rows, in the cross section and from the side" {
  tab = open_list([two_ports, half_step])
  expect tab.attribute(css(cell("010202")), "transform") == "translate(26 218)"
  expect outline(tab, "{fore} .step") == "25 218 82 39" and tab.count(css("{aft} .step")) == 0
  expect tab.count(css("{cell("010202")} .vacant")) == 0
  expect tab.count(css("{cell("030202")} .vacant")) == 1
  tab.click(css(cell("010104")))
  expect outline(tab, ".stack-side .step") == "20 40 46 36"
}

test "a raised deck is drawn as a step, with the hatch cover on top" {
  tab = open_list([two_ports, "Floor: bay 03, rows all, tier 84", "A,20,030284,Singapore"])
  expect tab.attribute(css(cell("030284")), "transform") == "translate(26 62)"
  expect outline(tab, "{aft} .hatch") == "21 99 90 8"
  expect outline(tab, "{aft} .step") == "25 104 82 37"
  expect outline(tab, "{fore} .hatch") == "21 135 90 8" and tab.count(css("{fore} .step")) == 0
}

test "the caution about floors says how to give one, and goes once the hold has one" {
  (tier, is_cautioned) = each(("84", true), ("05", true), ("02", false))
  tab = open_list([two_ports, "Floor: bay 06, row 01, tier {tier}", "A,40,020102,Singapore"])
  tab.click(role(:tab, "Problems"))
  cautions = tab.texts(css(".reports .caution"))
  expect cautions.size == Int(is_cautioned) and cautions.all(text => text.contains("“Floor: bays"))
}
