import test_tabs { BrowserTab, css, open_tab, wait }
import ./steps { cell, drop_list, figures, open_under_three_ports, search_table }

with test_tabs

const boxes = [
  "A,20,010104,Singapore", "B,40,020106,Colombo", "C,20,030182,Singapore", "D,20,010102,Jeddah",
  "E,20,030102,Jeddah", "F,20,030104,Jeddah", "G,40,020282,Jeddah", "H,40,060182,Jeddah",
]

fn lifted(tab: BrowserTab) -> List<Text> { tab.texts(css(".lifted text")).sorted() }

test "the side view has the container's own row, with each box at its bay and tier" {
  tab = open_under_three_ports(boxes)
  expect tab.texts(css(".stack-side svg > text")).join(" ") == "82 06 04 02 01 03"
  expect tab.count(css(".hoist")) == 6
  expect tab.texts(css(".hoist [transform='translate(66 4)'] text")) == ["1"]
  expect tab.texts(css(".hoist [transform='translate(20 50)'] text")) == ["2"]
  expect tab.attribute(css(".stack-side .ring"), "transform") == "translate(20 86)"
}

test "the lifts play from the top down, and then the stack is put back" {
  tab = open_under_three_ports(boxes)
  tab.click("Play the lifts")
  expect lifted(tab) == ["1"]
  wait(700ms)
  expect lifted(tab) == ["1", "2"]
  wait(700ms)
  expect lifted(tab) == ["1", "2", "20′", "SIN"]
  wait(2s)
  expect lifted(tab) == []
}

test "choosing another box stops the lifts" {
  tab = open_under_three_ports(boxes)
  tab.click("Play the lifts")
  tab.click(css(cell("030182")))
  expect lifted(tab) == []
  wait(700ms)
  expect lifted(tab) == [] and not tab.is_visible("Play the lifts")
}

test "a lift in another row takes no room and no time" {
  tab = open_under_three_ports([
    "Cover: bay 01, rows all",
    "A,20,010102,Singapore",
    "B,40,020384,Colombo",
    "C,20,010182,Colombo",
  ])
  expect tab.texts(css(".stack-side svg > text")).join(" ") == "82 06 04 02 01"
  tab.click("Play the lifts")
  expect lifted(tab) == ["2"]
}

const three_boxes = """
  Ports: Singapore, Colombo
  A,40,020182,Singapore,
  B,40,020184,Colombo
  C,40,020186,Colombo
  """

// A panic would fail the test too.
fn expect_no_lifts_for_ten_seconds(tab: BrowserTab) {
  for _ in 0..20 {
    expect lifted(tab) == [] and not tab.is_visible("Something went wrong.")
    wait(500ms)
  }
}

test "a shorter list that's dropped during the lifts stops them, and opens" {
  tab = open_tab("/")
  tab.click("Play the lifts")
  expect lifted(tab) != []
  drop_list(tab, three_boxes)
  expect_no_lifts_for_ten_seconds(tab)
  expect figures(tab) == "1 1 2 0 0"
}

test "so does one that comes back by Undo" {
  tab = open_tab("/")
  drop_list(tab, three_boxes)
  for button in ["Paste a list", "Fill in the sample", "Read this list", "Play the lifts", "Undo"] {
    tab.click(button)
  }

  expect_no_lifts_for_ten_seconds(tab)
  expect figures(tab) == "1 1 2 0 0"
}

type Meanwhile = nothing | second_lift | other_box | other_port | lookup | search
type Arrival = dropped | pasted | undone | from_another_tab

// The new list has fewer boxes, bays and ports, so whatever still points into the old one is
// caught.
test "whatever is under way, and however the list changes, the page is as if it were opened afresh" {
  set_time_limit(5m)
  tab = open_tab("/")
  drop_list(tab, three_boxes)
  afresh = tab.texts(css(".workspace"))
  saved = tab.stored(:local, "stowage")
  arrival = each(Arrival.all)
  for meanwhile in Meanwhile.all {
    for button in ["Paste a list", "Fill in the sample", "Read this list", "Play the lifts"] {
      tab.click(button)
    }

    match meanwhile {
      :nothing => {}
      :second_lift => wait(700ms)
      :other_box => tab.click(css(".lifts li:first-child button"))
      :other_port => tab.click("At Rotterdam")
      :lookup => tab.type("Find a slot or a container", "MRLU")
      :search => search_table(tab, "MRLU")
    }

    match arrival {
      :dropped => drop_list(tab, three_boxes, name: "{meanwhile.name}.csv")
      :pasted => {
        tab.click("Paste a list")
        tab.paste("List", three_boxes)
        tab.click("Read this list")
      }
      :undone => tab.click("Undo")
      :from_another_tab => tab.store(:local, "stowage", saved)
    }

    expect_no_lifts_for_ten_seconds(tab)
    if meanwhile is :lookup { tab.type("Find a slot or a container", "") }
    expect tab.texts(css(".workspace")) == afresh
  }
}

test "a second click doesn't start the lifts over, and once they're done they can be played again" {
  tab = open_under_three_ports(boxes)
  for _ in 0..2 {
    tab.click("Play the lifts")
    wait(700ms)
    tab.click("Play the lifts")
    expect lifted(tab) == ["1", "2"]
    wait(2s)
    expect lifted(tab) == []
  }
}
