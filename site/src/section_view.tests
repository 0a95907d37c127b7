import test_tabs { css, open_tab }
import ./helpers { list_of }
import ./steps { cell, drop_list, open_under_three_ports }

with test_tabs

test "a forty-footer is drawn in both of its odd bays, and a twenty-footer in one" {
  tab = open_under_three_ports(["A,40,020182,Colombo", "B,20,030202,Jeddah"])
  expect tab.count(css(".cell .box")) == 3
  expect tab.texts(css("{cell("010182")} text")) == ["COL", "40′"]
  expect tab.texts(css("{cell("030182")} text")) == ["COL", "40′"]
  expect tab.texts(css("{cell("030202")} text")) == ["JED", "20′"]
  expect tab.attribute(css(cell("030202")), "transform") == "translate(26 218)"
  expect tab.attribute(css(cell("030182")), "transform") == "translate(66 98)"
}

test "buried boxes, extra moves and problems each have their mark" {
  tab = open_under_three_ports([
    "A,20,010182,Singapore", "B,20,010184,Colombo", "C,20,010186,Singapore", "D,20,010284,Jeddah",
    "E,20,030182,Jeddah", "F,20,030182,Jeddah",
  ])
  expect tab.count(css(".cell .buried")) == 1 and tab.count(css("{cell("010182")} .buried")) == 1
  expect tab.count(css(".cell .stripes")) == 1 and tab.count(css("{cell("010184")} .stripes")) == 1
  expect tab.count(css(".cell .fault")) == 2 and tab.count(css("{cell("010284")} .fault")) == 1
  expect tab.count(css(".cell [data-stage=leaving]")) == 2
  expect tab.texts(css("{cell("030182")} .note")) == ["2 boxes"]
}

test "a cross section has port on the left, and the deck above the hold" {
  tab = open_tab("/")
  expect tab.texts(css(".sections figure:first-child .row-number")).join(" ")
    == "08 06 04 02 00 01 03 05 07"
  expect tab.texts(css(".sections figure:first-child .tier-number")).join(" ")
    == "90 88 86 84 82 08 06 04 02"
}

test "the buttons go from bay to bay, and stop at the ends" {
  tab = open_tab("/")
  for _ in 0..3 { tab.click("Previous bay") }
  expect tab.is_disabled("Previous bay")
  for _ in 0..7 { tab.click("Next bay") }
  expect tab.texts(css(".sections figcaption")) == ["Bay 29 forward half", "Bay 31 aft half"]
  expect tab.is_disabled("Next bay")
}

test "a box has the color of its port's button, and none if its port is unknown" {
  tab = open_under_three_ports(["A,20,010182,Singapore", "B,20,010282,Jeddah", "C,20,010102,Busan"])
  expect tab.attribute(css("{cell("010182")} .box"), "data-color") == "0"
  expect tab.attribute(css("{cell("010282")} .box"), "data-color") == "2"
  expect tab.attribute("At Jeddah", "data-color") == "2"
  expect tab.count(css("{cell("010102")} .box:not([data-color])")) == 1
}

test "the ring goes round the selected box" {
  tab = open_under_three_ports(["A,20,010102,Singapore", "B,20,030282,Jeddah"])
  tab.click(css(cell("030282")))
  expect tab.attribute(css(".sections figure:last-child .ring"), "transform") == "translate(26 98)"
}

test "a double-booked slot isn't drawn as cleared while one of its boxes is still aboard" {
  tab = open_under_three_ports([
    "A,40,020182,Singapore", "B,40,020182,Jeddah", "C,40,020282,Colombo",
  ])
  tab.click("At Colombo")
  expect tab.texts(css("{cell("010182")} .code")) == ["JED"]
}

test "a click on a double-booked slot explains the box that's drawn there" {
  tab = open_under_three_ports([
    "A,20,010182,Singapore", "B,20,030184,Colombo", "C,40,020184,Jeddah",
  ])
  expect tab.texts(css("{cell("030184")} .lift text")) == ["1"]
  tab.click(css(cell("030184")))
  expect tab.texts(css(".container h3")) == ["C"]
}

test "of any two boxes in a slot, one that's aboard is drawn, and a click explains that one" {
  set_time_limit(120s)
  tab = open_tab("/")
  ports = ["Singapore", "Colombo", "Jeddah"]
  for short in ports {
    for long in ports {
      pair: List<Text> = ["B,20,030184,{short}", "C,40,020184,{long}"]
      for boxes in [pair, pair.reversed()] {
        drop_list(tab, list_of(["A,20,010182,Colombo", boxes[0], boxes[1]]))
        tab.click("At Colombo")
        drawn = css("{cell("030184")} .box")
        have_gone = short == "Singapore" and long == "Singapore"
        expect (tab.attribute(drawn, "data-stage") == "gone") == have_gone

        color = tab.attribute(drawn, "data-color")
        tab.click(css(cell("030184")))
        expect tab.attribute(css(".container header .port-tag"), "data-color") == color
      }
    }
  }
}

test "the key shows the boxes that stay aboard in the later ports' colors" {
  tab = open_under_three_ports(["A,40,020182,Singapore"])
  swatch = ".legend .staying .box[data-stage=staying]"
  expect [0, 1, 2].map(color => tab.count(css("{swatch}[data-color='{color}']"))) == [0, 1, 1]
  tab.click("At Jeddah")
  expect tab.attribute(css(swatch), "data-color") == "2"
  expect not tab.has_text(css(".legend"), "Cover to open")
}
