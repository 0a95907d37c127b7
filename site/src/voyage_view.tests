import test_tabs { css, open_tab }
import ./helpers { list_of }
import ./steps { cell, drop_list, figures, open_under_three_ports, open_whole_list }

with test_tabs

test "the sample's figures follow the chosen port" {
  tab = open_tab("/")
  expect tab.texts(css(".ports small")) == ["60 off, now", "58 off", "114 off", "94 off", "95 off"]
  expect figures(tab) == "60 9 6 3 2" and tab.count(css(".ahead")) == 0
  tab.click("At Jeddah")
  expect figures(tab) == "94 3 1 3 2" and tab.count(css(".ahead")) == 1
}

test "one box over three is one extra move, and a box for this port is none" {
  tab = open_under_three_ports([
    "A,20,010182,Singapore", "B,20,030182,Singapore", "C,40,020184,Singapore", "D,40,020186,Jeddah",
    "E,40,020188,Singapore",
  ])
  expect figures(tab) == "4 3 1 0 0"
}

test "a container can be followed to the port where it's buried" {
  tab = open_under_three_ports([
    "A,40,020182,Colombo", "B,40,020184,Jeddah", "C,40,020186,Singapore",
  ])
  tab.click(css(cell("010182")))
  expect tab.has_text(css(".outlook"), "At Colombo it's buried under later cargo.")
  tab.click("See it at Colombo")
  expect figures(tab) == "1 1 1 0 0" and tab.texts(css(".lifts button")) == ["B"]
  expect tab.count(css("{cell("010186")} [data-stage=gone]")) == 1
  tab.click(css(cell("010186")))
  expect tab.texts(css(".verdict")) == ["Gone. It comes off before the ship reaches Colombo."]
}

test "a new list starts at its own first port, though it has fewer" {
  tab = open_tab("/")
  tab.click("At Rotterdam")
  drop_list(if each(true, false) { tab } else { open_tab("/") }, list_of(["A,40,020182,Colombo"]))
  expect figures(tab) == "0 0 0 0 0" and tab.attribute("At Singapore", "aria-pressed") == "true"
}

test "the ninth port has the first one's color" {
  tab = open_whole_list([
    "Ports: Singapore, Port Klang, Colombo, Jeddah, Suez, Piraeus, Genoa, Valencia, Rotterdam",
    "A,40,020182,Singapore",
    "B,40,020184,Rotterdam",
  ])
  expect tab.attribute("At Singapore", "data-color") == "0"
  expect tab.attribute("At Valencia", "data-color") == "7"
  expect tab.attribute("At Rotterdam", "data-color") == "0" and figures(tab) == "1 1 1 0 0"
}
