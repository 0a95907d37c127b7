import test_tabs { BrowserTab, css, open_tab, role, wait }
import ./helpers { list_of }
import ./steps { drop_list, open_with }

with test_tabs

const cargo = [
  "A,20,010182,Singapore", "B,20,030182,Singapore", "C,40,020184,Colombo", "D,40,020186,Singapore",
  "E,20,050282,Singapore", "F,20,050284,Jeddah", "G,20,070286,Jeddah",
]

fn column_of(tab: BrowserTab, number: Int) -> Text {
  tab.texts(css("tbody td:nth-child({number})")).join("|")
}

test "each container coming off is listed with its lifts, the most buried first" {
  tab = open_with(cargo)
  expect column_of(tab, 1) == "A|B|E|D" and column_of(tab, 2) == "010182|030182|050282|020186"
  expect column_of(tab, 3) == "20|20|20|40"
  expect column_of(tab, 4) == "2|2|1|0" and column_of(tab, 5) == "Buried 1|Buried 1|Buried 1|0"
}

test "each extra move is listed once, with how many boxes it blocks" {
  tab = open_with(cargo)
  tab.click(css(".figures button:nth-child(3)"))
  expect column_of(tab, 1) == "C|F" and column_of(tab, 4) == "Colombo|Jeddah"
  expect column_of(tab, 5) == "2|1"
  tab.click("At Colombo")
  expect tab.is_visible("Nothing needs reloading at Colombo.")
}

test "the sample's problems are explained, and a row shows its container" {
  tab = open_tab("/")
  tab.click(role(:tab, "Problems"))
  expect column_of(tab, 2) == "140582|150582|060486|140884|290384"
  expect column_of(tab, 3) == "Double-booked|Double-booked|Unsupported|Unsupported|Unsupported"
  expect column_of(tab, 4).contains("|Nothing is listed under it, in tier 84.|")
  tab.click(css("tbody tr:last-child button"))
  expect tab.texts(css(".decoded b")) == ["29", "03", "84"]
  expect tab.texts(css(".sections figcaption b")) == ["Bay 29", "Bay 31"]
}

test "a search of one list doesn't hide the rows of the next" {
  tab = open_tab("/")
  tab.type(css(".reports input[type=search]"), "KTAU9355541")
  wait(1s)
  expect column_of(tab, 2) == "130204"
  drop_list(tab, list_of(cargo))
  expect column_of(tab, 1) == "A|B|E|D"
}

test "a table can be downloaded for a spreadsheet" {
  tab = open_with(cargo)
  tab.click(role(:tab, "Extra moves"))
  tab.click("Download")
  expect tab.downloads().map(file => file.name) == ["extra moves at Singapore.csv"]

  // The apostrophes stop a spreadsheet from dropping a slot's leading zero.
  expect tab.downloads()[0].text().replace("\"", "").lines() == [
    "Container,Slot,Feet,Destination,Boxes it blocks",
    "C,'020184,40,Colombo,2",
    "F,'050284,20,Jeddah,1",
  ]
}
