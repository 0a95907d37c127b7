// The line of totals with the Coming off table.
import test_tabs { BrowserTab, css, open_tab, role }
import ./steps {
  download, drop_list, figures, open_under_three_ports, open_whole_list, search_table, table_column,
  table_search, totals,
}

with test_tabs

const four_ports = "Ports: Singapore, Colombo, Jeddah, Busan"
const boxes = """
  MRLU1,40,020102,Singapore
  KTAU1,40,020104,Colombo
  KTAU2,40,020106,Jeddah
  MRLU2,40,060102,Singapore
  PDRU1,40,060104,Singapore
  PDRU2,40,100102,Singapore
  KTAU3,40,100104,Colombo
  KTAU4,40,100382,Jeddah
  """
const all_four = "4 containers, 2 buried, 3 extra moves"
const nothing = "0 containers, 0 buried, 0 extra moves"

fn hide_column(tab: BrowserTab, label: Str) {
  tab.click("Columns")
  tab.click(css(".reports label", text: label))
  expect not tab.has_text(css("thead"), label)
}

test "with no search the totals are for every row, whatever the order and the columns" {
  tab = open_whole_list([four_ports, boxes])
  expect totals(tab) == all_four
  tab.click(css("th button", text: "Slot"))
  expect table_column(tab, "Container") == ["MRLU1", "MRLU2", "PDRU1", "PDRU2"]
    and totals(tab) == all_four
  hide_column(tab, "Need reloading")
  expect totals(tab) == all_four
}

test "a search changes the totals and the download, but not the figures or the rows" {
  tab = open_whole_list([four_ports, boxes])
  search_table(tab, "mrlu")
  expect totals(tab) == "2 containers, 1 buried, 2 extra moves" and figures(tab) == "4 2 3 0 0"
  expect tab.texts(css("tbody tr")) == ["MRLU1 020102 40 2 Buried 2", "MRLU2 060102 40 1 0"]
  expect download(tab) == [
    "Container,Slot,Feet,Lift first,Need reloading",
    "MRLU1,'020102,40,2,2",
    "MRLU2,'060102,40,1,0",
  ]

  search_table(tab, "")
  expect totals(tab) == all_four
}

test "the totals follow each search, and hiding the column that it matched changes nothing" {
  tab = open_whole_list([four_ports, boxes])
  search_table(tab, "PDRU")
  expect totals(tab) == "2 containers, 1 buried, 1 extra move"
  search_table(tab, "MRLU1")
  expect totals(tab) == "1 container, 1 buried, 2 extra moves"
  search_table(tab, "0601")
  expect totals(tab) == "2 containers, 0 buried, 0 extra moves"
  hide_column(tab, "Slot")
  expect totals(tab) == "2 containers, 0 buried, 0 extra moves"
}

test "the totals follow the port, and are zeros if there are no rows" {
  tab = open_whole_list([four_ports, boxes])
  search_table(tab, "KTAU")
  expect totals(tab) == nothing
  tab.click("At Colombo")
  expect tab.value(css(table_search)) == ""
  expect totals(tab) == "2 containers, 1 buried, 1 extra move"
  tab.click("At Busan")
  expect totals(tab) == nothing
}

test "the totals follow an edit, and include the reloads that a cover causes" {
  tab = open_whole_list([four_ports, boxes])
  tab.click("Edit list")
  tab.type("List", "{four_ports}\n{boxes}\nCover: bay 10, rows 01 03")
  tab.click("Read this list")
  expect totals(tab) == "4 containers, 2 buried, 4 extra moves"
  search_table(tab, "PDRU")
  expect totals(tab) == "2 containers, 1 buried, 2 extra moves"
}

test "the totals are for all of the table's pages, as the download is" {
  stacks = List.filled_by(30, index => {
    row = (index + 1).zero_pad(2)
    "S{row},40,02{row}02,Singapore\nC{row},40,02{row}04,Colombo"
  })

  tab = open_whole_list([four_ports, stacks.join("\n")])
  expect table_column(tab, "Container").size == 25
    and totals(tab) == "30 containers, 30 buried, 30 extra moves"
  tab.click("Next page")
  expect table_column(tab, "Container").size == 5
    and totals(tab) == "30 containers, 30 buried, 30 extra moves"
  expect download(tab).size == 1 + 30
}

test "a box that blocks several rows shows against each, but is one extra move in the totals" {
  tab = open_under_three_ports([
    "MRLU1,20,010182,Singapore", "PDRU1,20,030182,Singapore", "MRLU2,40,020184,Singapore",
    "KTAU1,40,020186,Colombo",
  ])
  expect totals(tab) == "3 containers, 3 buried, 1 extra move" and figures(tab) == "3 3 1 0 0"
  search_table(tab, "MRLU")
  expect totals(tab) == "2 containers, 2 buried, 1 extra move"
  expect table_column(tab, "Need reloading") == ["Buried 1", "Buried 1"]
  search_table(tab, "PDRU")
  expect totals(tab) == "1 container, 1 buried, 1 extra move"
}

test "the totals follow a shorter list, whether it's opened here or in another tab" {
  tab = open_tab("/")
  expect totals(tab) == "60 containers, 9 buried, 6 extra moves"
  tab.click("At Rotterdam")
  search_table(tab, "MRLU")
  drop_list(if each(true, false) { copy tab } else { open_tab("/") }, "{four_ports}\n{boxes}")
  expect totals(tab) == all_four
}

test "the other tables have no totals" {
  tab = open_whole_list([four_ports, boxes])
  tab.click(role(:tab, each("Extra moves", "Problems")))
  expect tab.count(css(".totals")) == 0
}

test "on a phone, the totals are on one line just above the search" {
  tab = open_tab("/")
  tab.resize(360, 640)
  search_table(tab, "U")
  (line, search) = (tab.bounding_box(css(".totals")), tab.bounding_box(css(table_search)))
  expect line.y >= 0 and 0 < line.height < 30 and 0 < search.y - line.y < 50
  expect not tab.overflows_horizontally(css("html"))
}
