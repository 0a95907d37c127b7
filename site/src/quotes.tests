// Quoted cells, and the lines that they take in.
import test_tabs
import ./helpers { two_ports }
import ./steps { container_count, figures, notices, open_whole_list, unread }

test "a row may have two quoted cells with line breaks, and no heading in them counts"
    with test_tabs {
  tab = open_whole_list([
    two_ports,
    "Remarks,Container,Length,Slot,POD,Cargo",
    `"keep`,
    `dry",A,40,020182,Singapore,"12"" pipe`,
    `Deck tier: 90"`,
    ",B,40,020184,Colombo,",
  ])
  expect container_count(tab) == "2 containers"
  expect figures(tab) == "1 1 1 0 0" and notices(tab) == []
}

test "two ditto marks make one quoted cell, and the box that it takes in is reported"
    with test_tabs {
  tab = open_whole_list([
    two_ports,
    "Container,Length,Slot,Destination,Remarks",
    "A,40,020182,Singapore,",
    `B,40,020184,Colombo,"`,
    `C,40,020186,Colombo,"`,
    `D,40,020188,Colombo,"`,
  ])
  expect container_count(tab) == "3 containers" and figures(tab) == "1 1 2 1 0"
  expect unread(tab) == [
    "Line 5: It would be a box, but a quote makes it part of line 4. If it's a box, take that quote out.",
  ]
}
