import random
import test_tabs { css, open_tab, role }
import ./helpers { list_of, two_boxes, two_ports }
import ./steps {
  container_count, drop_list, figures, notices, open_under_three_ports, open_whole_list, ports,
  table_column, unread,
}

with test_tabs

test "a line that's repeated is one box, and a notice says so" {
  tab = open_whole_list([
    two_ports,
    "A,40,020182,Singapore",
    "B,40,020184,Colombo",
    "B,40,020184,Colombo",
    "b,40HC,020184,COLOMBO",
  ])
  expect container_count(tab) == "2 containers"
    and figures(tab) == "1 1 1 0 0"
    and table_column(tab, "Problem", of: "Problems") == []
  expect notices(tab) == [
    "2 lines repeat what's already listed, and each box is counted once. The first repeat is on line 4.",
  ]
  expect tab.count(css(".notice[role=alert]")) == 0
}

test "a number that comes again for another port is a second box" {
  tab = open_whole_list([
    two_ports,
    "A,40,020182,Singapore",
    "B,40,020184,Colombo",
    "B,40,020184,Singapore",
  ])
  expect container_count(tab) == "3 containers"
    and figures(tab) == "2 1 1 0 2"
    and notices(tab) == []
  expect table_column(tab, "Problem", of: "Problems")
    == ["Double-booked", "Double-booked", "Listed twice"]
}

test "Singapore is put first if the port order leaves it out, and a box is for it" {
  tab = open_whole_list([
    "Ports: Port Klang, Colombo",
    "A,40,020182,SGSIN",
    "B,40,020184,Port Klang",
  ])
  expect ports(tab) == ["Singapore", "Port Klang", "Colombo"]
  expect notices(tab)
    == ["Singapore isn't in the port order, but the list has cargo for it, so it was put first."]
  expect figures(tab) == "1 1 1 0 0"
    and table_column(tab, "Container", of: "Coming off") == ["A"]
    and table_column(tab, "Problem", of: "Problems") == []
  tab.click("At Port Klang")
  expect figures(tab) == "1 0 0 0 0" and table_column(tab, "Container", of: "Coming off") == ["B"]
}

test "with no box for Singapore, the ship is at the first port that's listed" {
  tab = open_whole_list([
    "Ports: Port Klang, Colombo",
    "A,40,020182,Port Klang",
    "B,40,020184,Colombo",
  ])
  expect ports(tab) == ["Port Klang", "Colombo"] and figures(tab) == "1 1 1 0 0"
  expect notices(tab)
    == ["Singapore isn't in the port order, so the ship is taken to be at Port Klang."]
}

const alert = ".unknown-ports[role=alert]"

test "boxes for unknown ports raise an alert at every port, until they're corrected" {
  lines = [
    two_ports,
    "D,40,100182,Oslo",
    "A,40,020182,Singapore",
    "B,40,020184,Singapor",
    "C,40,060182,SINGAPOR",
  ]
  tab = open_whole_list(lines)
  expect figures(tab) == "1 1 1 0 0"
    and table_column(tab, "Problem", of: "Problems") == List.filled(3, Text("Unknown port"))
  for port_name in ["Singapore", "Colombo"] {
    tab.click("At {port_name}")
    expect tab.texts(css("{alert} > div > b"))
      == ["3 boxes have an unknown port, and are taken to stay aboard."]
    expect tab.texts(css("{alert} li")) == ["“Singapor”: 2 boxes", "“Oslo”: 1 box"]
  }

  tab.click("Correct the list")
  expect tab.value("List") == lines.join("\n")
  corrected = [
    two_ports,
    "D,40,100182,Colombo",
    "A,40,020182,Singapore",
    "B,40,020184,Singapore",
    "C,40,060182,Singapore",
  ]
  tab.type("List", corrected.join("\n"))
  tab.click("Read this list")
  expect notices(tab) == [] and figures(tab) == "3 0 0 0 0"
}

// A destination as a list may have it, and the unknown port that it stands for, if any.
table Destination | text: Str  | unknown: Int? {
  singapore       | "SGSIN"    | none
  colombo         | "colombo"  | none
  misspelled      | "Singapor" | 0
  shouted         | "SINGAPOR" | 0
  accented        | "Göteborg" | 1
  capitals        | "GÖTEBORG" | 1
  oslo            | "Oslo"     | 2
  busan           | "Busan"    | 3
  aden            | "Aden"     | 4
  jeddah          | "Jeddah"   | 5
  blank           | ""         | 6
}

// What the alert should list, worked out without the code under test.
fn expected_names(lost: [Destination]) -> List<Text> {
  var names = List<Text>()
  for count in reverse 1..=lost.size {
    for index, box in lost {
      is_first = lost.find_where(other => other.unknown == box.unknown) == index
      if is_first and lost.count(other => other.unknown == box.unknown) == count {
        name = if box is :blank { "No destination" } else { "“{box.text}”" }
        names.push("{name}: {count.with_noun("box", "boxes")}")
      }
    }
  }

  if names.size <= 5 { names } else { names[..5] + ["And {names.size - 5} more."] }
}

// The lists are drawn here, since a new tab for each generated one would take minutes.
test "every box either comes off at some port, or is counted and named in the alert" {
  set_time_limit(5m)
  tab = open_tab("/")
  var rng = random.new(1)
  for size in 1..=40 {
    boxes = List.filled_by(size, _ => Destination.all[rng.below(Destination.all.size)])
    lines = List.filled_by(size, row => "A{row},20,01{row.zero_pad(2)}02,{boxes[row].text}")
    drop_list(tab, "{two_ports}\n{lines.join("\n")}", name: "{size}.csv")
    lost = boxes.filter(box => box.unknown is not none)
    expect tab.texts(css(".ports small")).sum(first_number) == size - lost.size
    expect tab.texts(css("{alert} > div > b")).sum(first_number) == lost.size
    expect tab.count(css(alert)) == Int(not lost.is_empty())
    expect tab.texts(css("{alert} li")) == expected_names(lost)
  }
}

fn first_number(text: Text) -> Int {
  text.cut(' ').0.to_int() else panic("it starts with a count")
}

test "the alert names five ports, and says how many more there are" {
  names = ["Oslo", "", "Aden", "Busan", "Kobe", "Lima", "Suez", "suez"]
  lines = List.filled_by(names.size, row => "A{row},20,010{row}02,{names[row]}")
  tab = open_whole_list([two_ports, lines.join("\n")])
  expect tab.is_visible("8 boxes have an unknown port, and are taken to stay aboard.")
  expect tab.texts(css("{alert} li")) == [
    "“Suez”: 2 boxes",
    "“Oslo”: 1 box",
    "No destination: 1 box",
    "“Aden”: 1 box",
    "“Busan”: 1 box",
    "And 2 more.",
  ]
  drop_list(tab, "{two_ports}\n{lines[..5].join("\n")}", name: "five.csv")
  expect tab.texts(css("{alert} li")).last() == "“Kobe”: 1 box"
  drop_list(tab, "{two_ports}\n{lines[0]}\n{lines[0]}", name: "one.csv")
  expect tab.is_visible("1 box has an unknown port, and is taken to stay aboard.")
}

test "a port that's called at again after Singapore isn't said to have been left" {
  boxes = "A,40,020182,Port Klang\nB,40,020184,Busan"
  tab = open_whole_list(["Ports: Port Klang, Singapore, Colombo, Port Klang, Busan", boxes])
  expect notices(tab) == [] and ports(tab) == ["Singapore", "Colombo", "Port Klang", "Busan"]
  tab.click("At Port Klang")
  expect figures(tab) == "1 1 1 0 0"
  order = "Ports: Busan, Port Klang, Busan, Singapore, Colombo, PORT KLANG"
  drop_list(tab, "{order}\n{boxes}", name: "other.csv")
  expect notices(tab) == [
    "The ship has already left Busan. Any boxes for there stay aboard until it comes round again.",
  ]
}

test "the page says what it has assumed" {
  tab = open_tab("/")
  drop_list(tab, "Ports: Busan, Singapore\nA,40,20182,Busan")
  expect notices(tab) == [
    "A leading zero was added to 1 slot with only five digits, since spreadsheets drop it.",
    "The ship has already left Busan. Any boxes for there stay aboard until it comes round again.",
  ]
  drop_list(tab, "Ports: Colombo, Jeddah\nA,40,020182,Jeddah", name: "other.csv")
  expect notices(tab)
    == ["Singapore isn't in the port order, so the ship is taken to be at Colombo."]
}

test "lines that can't be read are named until they're corrected" {
  tab = open_under_three_ports(["A,40,020182,Singapore", "B,40,020183,Colombo"])
  expect tab.is_visible("The drawings and counts leave out 1 line that couldn't be read.")
  expect unread(tab)
    == ["Line 3: “020183” isn't a slot. Tiers go up in twos, so they're always even."]
  tab.click("Correct the list")
  tab.type("List", list_of(two_boxes))
  tab.click("Read this list")
  expect notices(tab) == [] and container_count(tab) == "2 containers"
}

test "every line that's left out is counted, and the first five say why" {
  tab = open_under_three_ports([
    "A,40,020182,Singapore", ",40,020184,Colombo", "C,30,020184,Colombo", "D,40,020180,Colombo",
    "Deck tier: 9", "Ports: Busan", "E,40", "F,40",
  ])
  expect tab.is_visible("The drawings and counts leave out 7 lines that couldn't be read.")
  expect unread(tab) == [
    "Line 3: The container has no number.",
    "Line 4: “30” isn't a length of 20, 40 or 45 feet.",
    "Line 5: The deck starts at tier 82. If this ship's starts lower, add a line such as “Deck tier: 80”.",
    "Line 6: The deck tier has to be an even number from 70 to 98.",
    "Line 7: The list already has a port order.",
    "And 2 more.",
  ]
}
