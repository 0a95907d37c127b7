import test_tabs { css, open_tab }

with test_tabs

test "a cross section has port on the left, and the deck above the hold" {
  tab = open_tab("/")
  expect tab.texts(css("figure:first-child .row-number")).join(" ") == "08 06 04 02 00 01 03 05 07"
  expect tab.texts(css("figure:first-child .tier-number")).join(" ") == "90 88 86 84 82 08 06 04 02"
}

test "the buttons go from bay to bay, and stop at the ends" {
  tab = open_tab("/")
  expect tab.is_disabled("Previous bay")
  for _ in 0..7 { tab.click("Next bay") }
  expect tab.texts(css("figcaption")) == ["Bay 29 forward half", "Bay 31 aft half"]
  expect tab.is_disabled("Next bay")
}
