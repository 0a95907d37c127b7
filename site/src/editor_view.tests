import test_tabs { BrowserTab, css, open_tab, role }
import ./helpers { list_of, two_boxes }
import ./steps { container_count, drop_list, open_under_three_ports }

with test_tabs

test "a file with no port order opens in the editor, where one can be added" {
  tab = open_tab("/")
  drop_list(tab, two_boxes.join("\n"))
  expect tab.is_visible("The list needs a port order at its top.")
  expect tab.is_disabled("Read this list") and tab.value("List") == two_boxes.join("\n")
  tab.type("List", list_of(two_boxes))
  expect tab.is_visible("2 containers and 3 ports")
  tab.click("Read this list")
  expect container_count(tab) == "2 containers" and tab.count(role(:dialog)) == 0
}

test "the sample can be brought back" {
  tab = open_under_three_ports(two_boxes)
  tab.click("Paste a list")
  tab.click("Fill in the sample")
  tab.click("Read this list")
  expect container_count(tab) == "421 containers" and tab.is_visible("Drop your own list anywhere")
}

test "the editor asks before it throws changes away" {
  tab = open_under_three_ports(two_boxes)
  tab.click("Edit list")
  tab.click("Cancel")
  expect tab.count(css("dialog")) == 0

  tab.click("Paste a list")
  tab.type("List", "Ports: Singapore")
  expect tab.is_disabled("Read this list")
  tab.click("Cancel")
  tab.click("Keep editing")
  expect tab.value("List") == "Ports: Singapore"
  tab.click("Cancel")
  tab.click("Discard")
  expect tab.count(css("dialog")) == 0 and container_count(tab) == "2 containers"
}

fn open_with_changes() -> BrowserTab {
  tab = open_under_three_ports(two_boxes)
  tab.click("Edit list")
  tab.type("List", list_of(two_boxes + ["C,40,020186,Jeddah"]))
  tab
}

test "a file can be dropped on the editor, which asks first if it has changes" {
  tab = open_with_changes()
  tab.add_file("other.csv", "text/csv", list_of(two_boxes[..1]).bytes)
  tab.drop_files("List", ["other.csv"])
  tab.click("Discard")
  expect container_count(tab) == "1 container" and tab.count(css("dialog")) == 0

  tab.click("Paste a list")
  tab.add_file("third.csv", "text/csv", list_of(two_boxes).bytes)
  tab.drop_files("List", ["third.csv"])
  expect container_count(tab) == "2 containers" and tab.count(css("dialog")) == 0
}

test "the sample takes the place of changes only once they're discarded" {
  tab = open_with_changes()
  tab.click("Fill in the sample")
  tab.click("Discard")
  expect tab.is_visible("421 containers and 5 ports")
}

test "the browser asks before it leaves the page, but only while there are changes" {
  tab = open_with_changes()
  tab.reload()
  expect tab.browser_messages() == ["Leave site?"]
  tab.click("Edit list")
  tab.reload()
  tab.click("Edit list")
  tab.type("List", list_of(two_boxes[..1]))
  tab.click("Read this list")
  tab.reload()
  expect tab.browser_messages() == ["Leave site?"]
}

// This tries every button in the editor's footer, so one that's added later is covered too.
test "whatever is done in the editor, its changes are read or kept unless they're discarded" {
  set_time_limit(5m)
  tab = open_with_changes()
  draft = tab.value("List")
  tab.add_file("good.csv", "text/csv", list_of(two_boxes[..1]).bytes)
  tab.add_file("no ports.csv", "text/csv", two_boxes[0].bytes)
  tab.add_file("workbook.xlsx", "text/csv", "PK\u{0}".bytes)
  buttons = tab.texts(css(".editor footer button"))
  step = each(buttons + ["escape", "good.csv", "no ports.csv", "workbook.xlsx"])
  if buttons.has(step) {
    tab.click(step)
  } else if step == "escape" {
    tab.press_in("Cancel", step)
  } else {
    tab.drop_files(css(".editor h2"), [step])
  }

  if tab.is_visible("Keep editing") { tab.click("Keep editing") }
  if tab.count(css(".editor")) == 0 { tab.click("Edit list") }
  expect tab.value("List") == draft
}

fn is_on_a_button(tab: BrowserTab) -> Bool { tab.count(css(".editor footer button:focus")) == 1 }

test "Tab goes on to the buttons with 8,000 boxes selected, and changes nothing" {
  set_time_limit(120s)
  boxes = List.filled_by(8000, index => {
    slot = "{(index / 400 * 4 + 2).zero_pad(2)}{(index / 20 % 20).zero_pad(2)}{(index % 20 * 2 + 2).zero_pad(2)}"
    "MRLU{slot}0,40,{slot},Singapore"
  })

  tab = open_under_three_ports([boxes.join("\n")])
  tab.click("Edit list")
  tab.press("ctrl+a")
  tab.press("tab")
  expect is_on_a_button(tab) and tab.value("List") == list_of([boxes.join("\n")])
  tab.click("Cancel")
  expect tab.count(css("dialog")) == 0
}

test "a key that only moves the caret or the focus never changes the text, whatever is selected" {
  set_time_limit(120s)

  // Indenting would make a box of the comment, and unindenting a comment of the box.
  lines = ["# A,40,020182,Singapore", "  # B,40,020182,Colombo", "\tC,40"]
  tab = open_under_three_ports(lines)
  tab.click("Edit list")
  selections: List<List<Text>> = [[], ["ctrl+a"], ["shift+left"], ["shift+up", "shift+up"]]
  for selection in selections {
    for key in ["tab", "shift+tab", "home", "end", "up", "down", "left", "right"] {
      tab.press_in("List", "ctrl+end")
      for step in selection { tab.press(step) }
      tab.press(key)
      expect tab.value("List") == list_of(lines)
      expect tab.is_focused("List") == not key.ends_with("tab")
      if key == "tab" { expect is_on_a_button(tab) }
    }
  }

  expect tab.texts(css(".editor [class*=mark]")) == ["C,40"]
}
