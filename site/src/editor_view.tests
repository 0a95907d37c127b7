import test_tabs { BrowserTab, css, open_tab }
import ./helpers { list_of }
import ./steps { open_with }

with test_tabs

fn is_on_a_button(tab: BrowserTab) -> Bool { tab.count(css(".editor footer button:focus")) == 1 }

test "Tab goes on to the buttons with 8,000 boxes selected, and changes nothing" {
  set_time_limit(120s)
  boxes = List.filled_by(8000, index => {
    slot = "{(index / 400 * 4 + 2).zero_pad(2)}{(index / 20 % 20).zero_pad(2)}{(index % 20 * 2 + 2).zero_pad(2)}"
    "MRLU{slot}0,40,{slot},Singapore"
  })

  tab = open_with([boxes.join("\n")])
  tab.click("Edit list")
  tab.press("ctrl+a")
  tab.press("tab")
  expect is_on_a_button(tab) and tab.value("List") == list_of([boxes.join("\n")])
  tab.click("Cancel")
  expect tab.count(css("dialog")) == 0
}
