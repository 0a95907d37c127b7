import test_tabs { BrowserTab, css, role }
import ./helpers { two_ports }
import ./steps { notices, open_under_three_ports, open_whole_list }

with test_tabs

const field = "Find a slot or a container"
const boxes = ["MRLU1,40,020182,Singapore", "KTAU2,20,050182,Colombo", "KTAU3,20,070182,Jeddah"]

// The slot's digits, and the container that's explained.
fn look_up(tab: BrowserTab, typed: Str) -> Text {
  tab.type(field, typed)
  tab.press("enter")
  tab.texts(css(".decoded b, .container h3")).join(" ")
}

test "a code is explained whatever is in its slot" {
  tab = open_under_three_ports(boxes)
  expect look_up(tab, "07-01-82") == "07 01 82 KTAU3"
  expect tab.texts(css(".sections figcaption b")) == ["Bay 05", "Bay 07"]

  expect look_up(tab, "030182") == "03 01 82 MRLU1"
  expect tab.is_visible("It's listed as 020182, which overlaps this slot.")

  expect look_up(tab, "060182") == "06 01 82 KTAU2"
  expect tab.texts(css(".roommates button")) == ["KTAU3"]

  expect look_up(tab, "989798") == "98 97 98"
  expect tab.is_visible("No container is listed in this slot.")
    and tab.count(css(".section .ring")) == 0
}

test "a container is found by any part of its number" {
  tab = open_under_three_ports(boxes)
  tab.type(field, "ktau")
  expect tab.texts(role(:option)).filter(text => text.starts_with("KTAU"))
    == ["KTAU2 050182 Colombo", "KTAU3 070182 Jeddah"]
  expect look_up(tab, "au 3") == "07 01 82 KTAU3"
}

test "what isn't a code is told why not, and the selection stays" {
  tab = open_under_three_ports(boxes)
  expect look_up(tab, "140283") == "02 01 82 MRLU1"
  expect tab.is_visible("Tiers go up in twos, so they're always even.")
  tab.type(field, "1402")
  expect tab.is_visible("A slot has six digits: two each for its bay, row and tier.")
  tab.type(field, "zzz")
  expect tab.is_visible("No container has that in its number.")
}

test "a container is found by its whole number, even if that's part of other numbers" {
  tab = open_under_three_ports(["C12,20,010182,Singapore", "C1,20,010282,Singapore"])
  expect look_up(tab, "C1") == "01 02 82 C1"
}

test "a slot with five digits gets its leading zero in a list, but not in the finder" {
  tab = open_whole_list([two_ports, "A,40,20182,Singapore"])
  expect notices(tab)
    == ["A leading zero was added to 1 slot with only five digits, since spreadsheets drop it."]
  tab.type(field, "20182")
  expect tab.count(css("search [role=option]")) == 0
  expect tab.is_visible("A slot has six digits: two each for its bay, row and tier.")
  tab.type(field, "020182")
  expect tab.count(css("search [role=option]")) == 1
}

test "a port's tag is bold where its box comes off, and pale both before and after" {
  tab = open_under_three_ports(boxes)
  tab.click("At Colombo")
  for (number, stage) in [("MRLU1", "staying"), ("KTAU2", "leaving"), ("KTAU3", "staying")] {
    expect look_up(tab, number).ends_with(number)
    expect tab.attribute(css(".container header .port-tag"), "data-stage") == stage
  }
}
