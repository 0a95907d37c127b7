import test_tabs { css, open_tab, role, wait }
import ./helpers { list_of, two_ports }
import ./steps {
  download, drop_list, open_under_three_ports, open_whole_list, search_table, table_column,
}

with test_tabs

const boxes = [
  "A,20,010182,Singapore", "B,20,030182,Singapore", "C,40,020184,Colombo", "D,40,020186,Singapore",
  "E,20,050282,Singapore", "F,20,050284,Jeddah", "G,20,070286,Jeddah",
]

test "each container coming off is listed with its lifts, the most buried first" {
  tab = open_under_three_ports(boxes)
  expect table_column(tab, "Container") == ["A", "B", "E", "D"]
  expect tab.count(css("tbody .row-link")) == 4
  expect table_column(tab, "Slot") == ["010182", "030182", "050282", "020186"]
  expect table_column(tab, "Feet") == ["20", "20", "20", "40"]
  expect table_column(tab, "Lift first") == ["2", "2", "1", "0"]
  expect table_column(tab, "Need reloading") == ["Buried 1", "Buried 1", "Buried 1", "0"]
}

test "each extra move is listed once, with how many boxes it blocks" {
  tab = open_under_three_ports(boxes)
  tab.click(css(".figures button:nth-child(3)"))
  expect table_column(tab, "Container") == ["C", "F"]
  expect table_column(tab, "Destination") == ["Colombo", "Jeddah"]
  expect table_column(tab, "Boxes it blocks") == ["2", "1"]
  tab.click("At Colombo")
  expect tab.is_visible("Nothing needs reloading at Colombo.")
}

test "the sample's problems are explained, and a row shows its container" {
  tab = open_tab("/")
  tab.click(role(:tab, "Problems"))
  expect table_column(tab, "Slot") == ["140582", "150582", "060486", "140884", "290384"]
  expect table_column(tab, "Problem")
    == ["Double-booked", "Double-booked", "Unsupported", "Unsupported", "Unsupported"]
  expect table_column(tab, "Why")[2] == "Nothing is listed under it, in tier 84."
  tab.click(css("tbody tr:last-child button"))
  expect tab.texts(css(".decoded b")) == ["29", "03", "84"]
  expect tab.texts(css(".sections figcaption b")) == ["Bay 29", "Bay 31"]
}

test "a problem's kind is shown as a badge" {
  tab = open_under_three_ports(["A,40,020182,Oslo"])
  tab.click(role(:tab, "Problems"))
  expect tab.texts(css("tbody .badge")) == ["Unknown port"]
}

test "a search of one list doesn't hide the rows of the next" {
  tab = open_tab("/")
  search_table(tab, "KTAU9355541")
  wait(1s)
  expect table_column(tab, "Slot") == ["130204"]
  drop_list(tab, list_of(boxes))
  expect table_column(tab, "Container") == ["A", "B", "E", "D"]
}

test "a table can be downloaded for a spreadsheet" {
  tab = open_under_three_ports(boxes)
  tab.click(role(:tab, "Extra moves"))

  // The apostrophes stop a spreadsheet from dropping a slot's leading zero.
  expect download(tab) == [
    "Container,Slot,Feet,Destination,Boxes it blocks",
    "C,'020184,40,Colombo,2",
    "F,'050284,20,Jeddah,1",
  ]
  expect tab.downloads().map(file => file.name) == ["extra moves at Singapore.csv"]
}

test "the problems are downloaded in the table's order" {
  tab = open_whole_list([
    two_ports,
    "A,40,020182,Singapore",
    "B,20,030182,Colombo",
    "C,40,060184,Oslo",
  ])
  tab.click(role(:tab, "Problems"))
  expect download(tab) == [
    "Container,Slot,Problem,Why",
    "A,'020182,Double-booked,It and B, in slot 030182, both take up bay 03.",
    "B,'030182,Double-booked,It and A, in slot 020182, both take up bay 03.",
    "C,'060184,Unknown port,“Oslo” isn't in the port order, so it's taken to stay aboard.",
    "C,'060184,Unsupported,Nothing is listed under it, in tier 82.",
  ]
  expect tab.downloads().map(file => file.name) == ["problems.csv"]
}
