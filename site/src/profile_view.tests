import test_tabs { css }
import ./steps { open_with }

with test_tabs

test "the side view sums up each bay, and a click opens its cross sections" {
  tab = open_with([
    "A,40,020182,Singapore", "B,40,020184,Jeddah", "C,20,110184,Singapore", "D,40,100282,Singapore",
  ])
  expect tab.texts(css(".profile .label")) == ["02 · 1 off", "06", "10 · 2 off"]
  expect tab.attribute("Bay 02: 1 off, 1 buried, 0 with problems", "aria-pressed") == "true"
  expect tab.count(css(".profile .buried")) == 1 and tab.count(css(".profile .fault")) == 1
  tab.click("Bay 10: 2 off, 0 buried, 1 with problems")
  expect tab.texts(css(".sections figcaption b")) == ["Bay 09", "Bay 11"]
}
