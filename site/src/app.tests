import test_tabs { BrowserTab, css, open_tab, role, wait }
import ./helpers { list_of, two_boxes }
import ./steps {
  container_count, drop_list, figures, notices, open_under_three_ports, open_whole_list, totals,
}

with test_tabs

test "the example in README.md gives the figures that it says" {
  tab = open_whole_list([
    "Ship: Merlion Star",
    "Ports: Singapore, Port Klang, Colombo",
    "Container, Length, Slot, Destination",
    "KTAU9355541, 20, 130202, Singapore",
    "PDRU3689735, 20, 150202, Singapore",
    "KTAU5126315, 40, 140204, Colombo",
  ])
  expect container_count(tab) == "3 containers" and figures(tab) == "2 2 1 0 0"
  expect totals(tab) == "2 containers, 2 buried, 1 extra move" and notices(tab) == []
}

test "a dropped list takes the sample's place, and is still there after a reload" {
  tab = open_tab("/")
  expect container_count(tab) == "421 containers" and tab.is_visible("Drop your own list anywhere")
  drop_list(tab, "Ship: Kota Test\n{list_of(two_boxes)}")
  tab.reload()
  expect container_count(tab) == "2 containers" and tab.is_visible("Kota Test")
  expect not tab.is_visible("Drop your own list anywhere")
}

test "Undo brings back the list before the latest one" {
  tab = open_under_three_ports(two_boxes)
  drop_list(tab, list_of(two_boxes[..1]), name: "other.csv")
  expect container_count(tab) == "1 container"
  tab.click("Undo")
  expect container_count(tab) == "2 containers"
}

test "a file that's dropped twice can still be undone" {
  tab = open_under_three_ports(two_boxes)
  for _ in 0..2 { drop_list(tab, list_of(two_boxes[..1]), name: "other.csv") }
  tab.click("Undo")
  expect container_count(tab) == "2 containers"
}

fn bring_in(tab: BrowserTab, size: Int, is_pasted: Bool) {
  list = list_of(two_boxes[..size])
  if not is_pasted { return drop_list(tab, list, name: "{size}.csv") }
  tab.click("Paste a list")
  tab.type("List", list)
  tab.click("Read this list")
}

test "however lists come in, Undo goes back to the last one that was different" {
  set_time_limit(5m)

  tab = open_tab("/")
  ways = [(1, false), (1, true), (2, false), (2, true)]
  for first in ways {
    for second in ways {
      // Each round starts from the sample, once the last one's toasts have gone.
      wait(1m)
      tab.store(:local, "stowage", none)
      bring_in(tab, first.0, first.1)
      bring_in(tab, second.0, second.1)
      tab.click("Undo")
      before = if first.0 == second.0 { 421 } else { first.0 }
      expect container_count(tab) == before.with_noun("container", "containers")
    }
  }
}

test "Undo leaves alone a list that another tab has opened since" {
  tab = open_under_three_ports(two_boxes)
  other = open_tab("/")
  drop_list(other, list_of(two_boxes[..1]), name: "other.csv")
  tab.click("Undo")
  expect container_count(tab) == "1 container" and container_count(other) == "1 container"
}

test "a list is shown even if the browser can't save it" {
  tab = open_tab("/")
  tab.set_storage_full(true)
  drop_list(tab, list_of(two_boxes))
  expect container_count(tab) == "2 containers"
}

test "a file with no port order opens in the editor, where one can be added" {
  tab = open_tab("/")
  drop_list(tab, two_boxes.join("\n"))
  expect tab.is_visible("The list needs a port order at its top.")
  expect tab.is_disabled("Read this list") and tab.value("List") == two_boxes.join("\n")
  tab.type("List", list_of(two_boxes))
  expect tab.is_visible("2 containers and 3 ports")
  tab.click("Read this list")
  expect container_count(tab) == "2 containers" and tab.count(role(:dialog)) == 0
}

test "a workbook is turned away, and the list stays" {
  tab = open_under_three_ports(two_boxes)
  drop_list(tab, "PK\u{3}\u{4}\u{0}\u{0}", name: "stow.xlsx")
  expect tab.is_visible("stow.xlsx isn't a list in plain text. Save it as CSV, and try again.")
  expect container_count(tab) == "2 containers"
}

test "the editor asks before it throws changes away" {
  tab = open_under_three_ports(two_boxes)
  tab.click("Edit list")
  tab.click("Cancel")
  expect tab.count(css("dialog")) == 0

  tab.click("Paste a list")
  tab.type("List", "Ports: Singapore")
  expect tab.is_disabled("Read this list")
  tab.click("Cancel")
  tab.click("Keep editing")
  expect tab.value("List") == "Ports: Singapore"
  tab.click("Cancel")
  tab.click("Discard")
  expect tab.count(css("dialog")) == 0 and container_count(tab) == "2 containers"
}

fn open_with_changes() -> BrowserTab {
  tab = open_under_three_ports(two_boxes)
  tab.click("Edit list")
  tab.type("List", list_of(two_boxes + ["C,40,020186,Jeddah"]))
  tab
}

test "a file can be dropped on the editor, which asks first if it has changes" {
  tab = open_with_changes()
  tab.add_file("other.csv", "text/csv", list_of(two_boxes[..1]).bytes)
  tab.drop_files("List", ["other.csv"])
  tab.click("Discard")
  expect container_count(tab) == "1 container" and tab.count(css("dialog")) == 0

  tab.click("Paste a list")
  tab.add_file("third.csv", "text/csv", list_of(two_boxes).bytes)
  tab.drop_files("List", ["third.csv"])
  expect container_count(tab) == "2 containers" and tab.count(css("dialog")) == 0
}

test "the sample takes the place of changes only once they're discarded" {
  tab = open_with_changes()
  tab.click("Fill in the sample")
  tab.click("Discard")
  expect tab.is_visible("421 containers and 5 ports")
}

test "the browser asks before it leaves the page, but only while there are changes" {
  tab = open_with_changes()
  tab.reload()
  expect tab.browser_messages() == ["Leave site?"]
  tab.click("Edit list")
  tab.reload()
  tab.click("Edit list")
  tab.type("List", list_of(two_boxes[..1]))
  tab.click("Read this list")
  tab.reload()
  expect tab.browser_messages() == ["Leave site?"]
}

// This tries every button in the editor's footer, so one that's added later is covered too.
test "whatever is done in the editor, its changes are read or kept unless they're discarded" {
  set_time_limit(5m)
  tab = open_with_changes()
  draft = tab.value("List")
  tab.add_file("good.csv", "text/csv", list_of(two_boxes[..1]).bytes)
  tab.add_file("no ports.csv", "text/csv", two_boxes[0].bytes)
  tab.add_file("workbook.xlsx", "text/csv", "PK\u{0}".bytes)
  buttons = tab.texts(css(".editor footer button"))
  step = each(buttons + ["escape", "good.csv", "no ports.csv", "workbook.xlsx"])
  if buttons.has(step) {
    tab.click(step)
  } else if step == "escape" {
    tab.press_in("Cancel", step)
  } else {
    tab.drop_files(css(".editor h2"), [step])
  }

  if tab.is_visible("Keep editing") { tab.click("Keep editing") }
  if tab.count(css(".editor")) == 0 { tab.click("Edit list") }
  expect tab.value("List") == draft
}

test "the page fits a phone" {
  tab = open_tab("/")
  tab.resize(390, 800)
  for name in ["Coming off", "Extra moves", "Problems"] {
    tab.click(role(:tab, name))
    expect not tab.overflows_horizontally(css("html"))
  }
}

test "nothing that someone does at random breaks the page" {
  set_time_limit(120s)
  tab = open_under_three_ports(two_boxes + ["C,20,030184,Busan", "C,40,050106,Singapore", "D,40"])
  tab.run_random_steps(60)
}

test "a file can be chosen with the button, even if its lines end in CR" {
  tab = open_tab("/")
  tab.add_file("old.csv", "text/csv", "Ports: Singapore\rA,40,020182,Singapore\rB".bytes)
  tab.type(css("input[type=file]"), "old.csv")
  expect container_count(tab) == "1 container"
  tab.click("Correct the list")
  expect tab.value("List") == "Ports: Singapore\nA,40,020182,Singapore\nB"
}

test "the sample can be brought back" {
  tab = open_under_three_ports(two_boxes)
  tab.click("Paste a list")
  tab.click("Fill in the sample")
  tab.click("Read this list")
  expect container_count(tab) == "421 containers" and tab.is_visible("Drop your own list anywhere")
}

test "two files at once, or one that's too large, leave the list as it was" {
  tab = open_under_three_ports(two_boxes)
  tab.add_file("other.csv", "text/csv", list_of(two_boxes[..1]).bytes)
  tab.drop_files(css("main"), ["other.csv", "list.csv"])
  expect tab.is_visible("Drop one list at a time.") and container_count(tab) == "2 containers"
  drop_list(tab, list_of([two_boxes[0], "# {"x".repeat(4_000_000)}"]), name: "huge.csv")
  expect tab.is_visible("huge.csv is too large to be a stowage list.")
  expect container_count(tab) == "2 containers"
}

test "a saved list that was changed by hand doesn't break the page" {
  (saved, shown) =
    each((`{"list":"no ports"}`, "421 containers"), (`{"list":"Ports: Singapore"}`, "0 containers"))
  tab = open_tab("/")
  tab.store(:local, "stowage", saved)
  tab.reload()
  expect container_count(tab) == shown
}
