import test_tabs { css, open_tab, role }
import ./helpers { list_of, two_boxes }
import ./steps { container_count, drop_list, figures, notices, open_under_three_ports, totals }

with test_tabs

test "the example in README.md gives the figures that it says" {
  example = """
    Ship: Merlion Star
    Ports: Singapore, Port Klang, Colombo
    Container, Length, Slot, Destination
    KTAU9355541, 20, 130202, Singapore
    PDRU3689735, 20, 150202, Singapore
    KTAU5126315, 40, 140204, Colombo
    """
  tab = open_tab("/")
  tab.click("Paste a list")
  tab.paste("List", example)
  tab.click("Read this list")
  expect container_count(tab) == "3 containers" and figures(tab) == "2 2 1 0 0"
  expect totals(tab) == "2 containers, 2 buried, 1 extra move" and notices(tab) == []
}

test "a list is shown even if the browser can't save it" {
  tab = open_tab("/")
  tab.set_storage_full(true)
  drop_list(tab, list_of(two_boxes))
  expect container_count(tab) == "2 containers"
}

test "the page fits a phone" {
  tab = open_tab("/")
  tab.resize(390, 800)
  for name in ["Coming off", "Extra moves", "Problems"] {
    tab.click(role(:tab, name))
    expect not tab.overflows_horizontally(css("html"))
  }
}

test "nothing that someone does at random breaks the page" {
  set_time_limit(120s)
  tab = open_under_three_ports(two_boxes + ["C,20,030184,Busan", "C,40,050106,Singapore", "D,40"])
  tab.run_random_steps(60)
}

test "a saved list that was changed by hand doesn't break the page" {
  (saved, shown) =
    each((`{"list":"no ports"}`, "421 containers"), (`{"list":"Ports: Singapore"}`, "0 containers"))
  tab = open_tab("/")
  tab.store(:local, "stowage", saved)
  tab.reload()
  expect container_count(tab) == shown
}
