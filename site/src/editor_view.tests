import test_tabs { BrowserTab, css }
import ./helpers { list_of }
import ./steps { open_under_three_ports }

with test_tabs

fn is_on_a_button(tab: BrowserTab) -> Bool { tab.count(css(".editor footer button:focus")) == 1 }

test "Tab goes on to the buttons with 8,000 boxes selected, and changes nothing" {
  set_time_limit(120s)
  boxes = List.filled_by(8000, index => {
    slot = "{(index / 400 * 4 + 2).zero_pad(2)}{(index / 20 % 20).zero_pad(2)}{(index % 20 * 2 + 2).zero_pad(2)}"
    "MRLU{slot}0,40,{slot},Singapore"
  })

  tab = open_under_three_ports([boxes.join("\n")])
  tab.click("Edit list")
  tab.press("ctrl+a")
  tab.press("tab")
  expect is_on_a_button(tab) and tab.value("List") == list_of([boxes.join("\n")])
  tab.click("Cancel")
  expect tab.count(css("dialog")) == 0
}

test "a key that only moves the caret or the focus never changes the text, whatever is selected" {
  set_time_limit(120s)

  // Indenting would make a box of the comment, and unindenting a comment of the box.
  lines = ["# A,40,020182,Singapore", "  # B,40,020182,Colombo", "\tC,40"]
  tab = open_under_three_ports(lines)
  tab.click("Edit list")
  selections: List<List<Text>> = [[], ["ctrl+a"], ["shift+left"], ["shift+up", "shift+up"]]
  for selection in selections {
    for key in ["tab", "shift+tab", "home", "end", "up", "down", "left", "right"] {
      tab.press_in("List", "ctrl+end")
      for step in selection { tab.press(step) }
      tab.press(key)
      expect tab.value("List") == list_of(lines)
      expect tab.is_focused("List") == not key.ends_with("tab")
      if key == "tab" { expect is_on_a_button(tab) }
    }
  }

  expect tab.texts(css(".editor [class*=mark]")) == ["C,40"]
}
