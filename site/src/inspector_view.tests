import test_tabs { BrowserTab, css, open_tab }
import ./helpers { list_of }
import ./steps { cell, drop_list, figures, open_under_three_ports }

with test_tabs

// A and B are twenty-footers under the forty-footer C. D stands on deck over B's half only.
const stack = [
  "A,20,010102,Singapore", "B,20,030102,Singapore", "C,40,020104,Colombo", "D,20,030182,Singapore",
  "E,40,020282,Jeddah",
]

fn verdict(tab: BrowserTab) -> Text { tab.texts(css(".inspector .verdict")).join("") }

fn code(tab: BrowserTab) -> Text { tab.texts(css(".decoded b")).join("") }

test "the page opens on the sample's most deeply buried container" {
  tab = open_tab("/")
  expect code(tab) == "130204" and tab.texts(css(".panel > header h2")).has("Bay 14")
  expect verdict(tab) == "Buried. 5 boxes must be lifted first, and 3 need reloading."
}

test "a buried container's lifts are listed and drawn in order" {
  tab = open_under_three_ports(stack)
  tab.click(css(cell("010102")))
  expect verdict(tab) == "Buried. 2 boxes must be lifted first, and 1 needs reloading."
  expect tab.texts(css(".lifts button")) == ["D", "C"]
  expect tab.texts(css(".lifts .fate")) == ["Comes off", "Reload"]
  expect tab.texts(css(".lifts small .digits")) == ["030182", "020104"]
  expect tab.texts(css(".lifts .port-tag")) == ["Singapore", "Colombo"]
  expect tab.texts(css("{cell("030182")} .lift text")) == ["1"]
  expect tab.texts(css("{cell("010104")} .lift text")) == ["2"]
  expect tab.count(css(".cell .lift")) == 3 and tab.count(css(".section .ring")) == 1
}

test "a container under boxes for the same port isn't buried" {
  tab = open_under_three_ports(["A,40,020182,Singapore", "B,40,020184,Singapore"])
  expect verdict(tab)
    == "Comes off at Singapore. 1 box must be lifted first, and none needs reloading."
  tab.click(css(".lifts button"))
  expect verdict(tab) == "Comes off at Singapore. Nothing is above it, so it comes straight off."
}

test "either half of a forty-footer selects its even bay, and it names the boxes that it blocks" {
  tab = open_under_three_ports(stack)
  tab.click(css(cell(each("010104", "030104"))))
  expect code(tab) == "020104" and tab.count(css(".section .ring")) == 2
  expect tab.texts(css(".decoded dd")) == [
    "Even, so forty feet long: it takes up bays 01 and 03.",
    "Odd, so to starboard (right): the 1st from the middle.",
    "In the hold: the 2nd from the bottom.",
  ]
  expect verdict(tab)
    == "One extra move. It's in the way of 2 boxes for Singapore, so it's lifted off once and reloaded."
  expect tab.texts(css(".blocked button")) == ["A", "B"]
}

test "an empty slot is explained too" {
  tab = open_under_three_ports(stack)
  tab.click(css(cell("030284")))
  expect code(tab) == "030284" and tab.is_visible("No container is listed in this slot.")
}

test "both boxes in a double-booked slot can be reached" {
  tab = open_under_three_ports(["A,40,020182,Colombo", "B,20,030182,Colombo"])
  tab.click(css(cell("030182")))
  expect verdict(tab) == "Stays aboard. It's in nobody's way at Singapore."
  tab.click("B")
  expect tab.texts(css(".inspector p.fault"))
    == ["Double-booked. It and A, in slot 020182, both take up bay 03."]
  expect tab.is_visible("It's on line 3 of the list.")
}

test "the arrow keys move the selection, and stop at the edge" {
  tab = open_under_three_ports(stack)
  tab.focus(css(".sections figure:first-child .section"))
  var visited = List<Text>()
  for key in ["down", "up", "left", "left", "up", "up", "right"] {
    tab.press(key)
    visited.push(code(tab))
  }

  expect visited == ["010102", "020104", "010204", "010204", "010206", "020282", "010182"]
}

test "a selection doesn't outlive its list, even if another tab replaces that" {
  tab = open_tab("/")
  tab.click(css(cell("150486")))
  drop_list(open_tab("/"), list_of(["A,40,060182,Singapore"]))
  expect code(tab) == "060182"
}

test "the Reload marks add up to each container's count, and together to the port's total" {
  tab = open_under_three_ports([
    "A,20,010182,colombo", "B,20,030182,COLOMBO", "C,40,020184,Jeddah", "D,40,020186,Colombo",
    "E,40,020188,Singapore", "F,40,020190,Busan",
  ])
  tab.click("At Colombo")
  expect figures(tab) == "3 3 2 0 0"

  tab.click(css(cell(each("010182", "030182"))))
  expect verdict(tab) == "Buried. 3 boxes must be lifted first, and 2 need reloading."
  expect tab.texts(css(".lifts button")) == ["F", "D", "C"]
  expect tab.texts(css(".lifts .fate")) == ["Reload", "Comes off", "Reload"]

  tab.click(css(cell("010186")))
  expect verdict(tab) == "Buried. 1 box must be lifted first, and 1 needs reloading."
  expect tab.texts(css(".lifts .fate")) == ["Reload"]
}
