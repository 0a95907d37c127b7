import test_tabs
import ./helpers { ports_line, summary }
import ./manifest { Manifest }
import ./steps { drop_list, open_under_three_ports, unread }

test "a line of column names may put the columns in any order" {
  expect summary(ports_line + "Port,POD,Weight,Slot,Size,Container\nBusan,Colombo,9,020182,45,A")
    == ["A 45 020182 2"]
}

expect summary(ports_line + "Slot Length Destination Container\n020182 40 Port Klang A")
  == ["A 40 020182 1"]

test "the four columns may be in any order, with any separator and any port" (
  ranks: (u8, u8, u8, u8),
) {
  (separator, destination) =
    (each(" ", ", ", ";", "\t"), each("Jeddah", "Le Havre", "Dar es Salaam"))
  var columns: List<(u8, Str, Str)> = [
    (ranks.0, "Container", "A"),
    (ranks.1, "Length", "40"),
    (ranks.2, "Slot", "020182"),
    (ranks.3, "Destination", destination),
  ]
  columns.sort()
  names = columns.map(column => column.1).join(separator)
  cells = columns.map(column => column.2).join(separator)
  expect summary("Ports: Singapore, {destination}\n{names}\n{cells}") == ["A 40 020182 1"]
}

test "a box comes off at its port of discharge, wherever it's bound after that" {
  names = each(
    "Container,Size,Slot,Destination,POD",
    "Container,Size,Slot,Port,Port of discharge",
    "Container No.,Size,Slot,POL,POD",
  )
  expect summary(ports_line + "{names}\nA,40,020182,Colombo,Singapore") == ["A 40 020182 0"]
}

// The columns of a terminal's list, and what one box has in each.
table Heading | text: Str           | cell: Str {
  number      | "CONTAINER NO."     | "A"
  size        | "Size"              | "40"
  slot        | "Stowage"           | "020182"
  pod         | "POD"               | "Singapore"
  discharge   | "Port of Discharge" | "Singapore"
  pol         | "POL"               | "Colombo"
  last_port   | "Port"              | "Colombo"
  destination | "Destination"       | "Port Klang"
  weight      | "Weight"            | "20t"
}

test "whatever other columns there are, and in any order, a box has its port of discharge" (
  first: List<Heading>,
) {
  columns =
    first + [Heading.number, Heading.size, Heading.slot, each(Heading.pod, Heading.discharge)]
  names = columns.map(column => column.text).join(",")
  text = "{ports_line}{names}\n{columns.map(column => column.cell).join(",")}"
  expect summary(text) == ["A 40 020182 0"] and Manifest.read(text).skipped == []
}

test "a sheet's first column may be its vessel" {
  text = ports_line + "Vessel,Container,Length,Slot,POD\nVessel,A,40,020182,Colombo"
  expect summary(text) == ["A 40 020182 2"] and Manifest.read(text).ship == ""
}

test "column names that aren't all known are reported as such, and aren't taken for ports"
    with test_tabs {
  tab = open_under_three_ports(["Unit,Size,Slot,POL,POD", "A,40,020182,Colombo,Singapore"])
  expect unread(tab) == [
    "Line 2: It doesn't name all of Container, Length, Slot and Destination, so the lines under it may be read from the wrong columns.",
  ]
  drop_list(tab, "Unit,Size,Slot,POD\nA,40,020182,Singapore", name: "other.csv")
  expect tab.is_visible("The list needs a port order at its top.")
}
