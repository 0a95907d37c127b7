// Which separator a line is split by.
import test_tabs
import ./helpers { two_ports }
import ./steps { container_count, figures, notices, open_whole_list }

test "each line is read under the latest column names, whatever its separator" with test_tabs {
  tab = open_whole_list([
    two_ports,
    "Slot POD Size Box",
    "020182 Singapore 40 A",
    "Container;Length;Slot;POD",
    "B;40;020184;Colombo",
    "C,40,020186,Colombo",
  ])
  expect container_count(tab) == "3 containers"
  expect figures(tab) == "1 1 2 0 0" and notices(tab) == []
}
