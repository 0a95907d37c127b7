import test_tabs { css }
import ./steps { open_under_three_ports }

with test_tabs

test "the side view sums up each bay, and a click opens its cross sections" {
  tab = open_under_three_ports([
    "A,40,020182,Singapore", "B,40,020184,Jeddah", "C,20,110184,Singapore", "D,40,100282,Singapore",
  ])
  expect tab.texts(css(".profile .label")) == ["02 · 1 off", "06", "10 · 2 off"]
  expect tab.attribute("Bay 02: 1 off, 1 buried, 0 with problems", "aria-pressed") == "true"
  expect tab.count(css(".profile .buried")) == 1 and tab.count(css(".profile .fault")) == 1
  tab.click("Bay 10: 2 off, 0 buried, 1 with problems")
  expect tab.texts(css(".sections figcaption b")) == ["Bay 09", "Bay 11"]
}

test "each block is at its bay and tier, in its port's color" {
  tab = open_under_three_ports(["A,40,020182,Singapore", "B,20,070102,Jeddah"])
  (first, second) = (".column[aria-label^='Bay 02']", ".column[aria-label^='Bay 06']")
  expect tab.attribute(css(first), "transform") == "translate(392 0)"
  expect tab.attribute(css(second), "transform") == "translate(500 0)"
  expect tab.count(css("{first} .block[data-color='0'][data-stage=leaving][x='3'][width='102']"))
    == 1
  expect tab.count(css("{second} .block[data-color='2'][data-stage=staying][x='55'][width='50']"))
    == 1

  // Of six tiers, each 15⅓ high, these are the third and the last.
  expect tab.count(css("{first} .block[y^='52.6']")) == 1
  expect tab.count(css("{second} .block[y^='102.6']")) == 1
}
