// Which lines are containers, headings and comments.
import test_tabs { css }
import ./helpers { ports_line, ports_of, reasons, summary, with_remarks }
import ./manifest { Manifest }
import ./steps { container_count, figures, open_under_three_ports }

test "a column of line numbers isn't taken for comments" {
  expect summary(ports_line + "#,Container,Length,Slot,Port\n#1,A,40,020182,Colombo")
    == ["A 40 020182 2"]
}

test "a container's line isn't taken for a heading, whatever its number" {
  number = each(
    "Vessel",
    "SHIP",
    "Ports",
    "Rotation",
    "Port order",
    "Deck tier",
    "Floor",
    "Cover",
    "Ship: X",
    ":",
  )
  line = "{number},40,020184,Colombo".replace(",", each(",", ";", "\t"))
  text = each("Ship: Kota\n{ports_line}{line}", "{line}\nShip: Kota\n{ports_line}")
  manifest = Manifest.read(text)
  expect summary(text) == ["{number} 40 020184 2"] and manifest.skipped == []
  expect manifest.ship == "Kota" and ports_of(text) == "Singapore|Port Klang|Colombo"
}

// Nor is one with a mistake in it.
expect reasons("Vessel,40,020183,Colombo") == [:bad_slot("020183", :odd_tier)]
expect reasons("Vessel,40,0201x4,Colombo") == [:bad_slot("0201x4", :not_six_digits)]
expect reasons("Vessel,30,020184,Colombo,12:00") == [:bad_length("30")]
expect reasons("Vessel,40,020184") == [:too_few_cells]

test "a ship's name may have a number in it" {
  (line, name) = each(
    ("Vessel,Kota Test,012E", "Kota Test, 012E"),
    ("Vessel: Kota Test 02501 W", "Kota Test 02501 W"),
    ("Ship: Kota Test, 270108", "Kota Test, 270108"),
    ("Ship: Express 40", "Express 40"),
  )
  manifest = Manifest.read("{line}\n{ports_line}")
  expect manifest.ship == name and manifest.skipped == []
}

test "a row is no heading if another separator than the names' finds a length and a slot in it" {
  expect reasons("{with_remarks}Ship: Kota,,,,keep dry") == []
  expect reasons("{with_remarks}Ship: Kota,,,,A;40;020182;Colombo") == [:bad_length("")]
}

test "a container that's numbered like a label is counted, and the ship keeps its name"
    with test_tabs {
  tab = open_under_three_ports([
    "Ship: Kota Test", "A,40,020182,Singapore", "Vessel,40,020184,Colombo",
  ])
  expect tab.texts(css(".ship b")) == ["Kota Test"] and container_count(tab) == "2 containers"
  expect figures(tab) == "1 1 1 0 0"
}
