// Quoted cells, and the lines that they take in. A port order's quotes are in port_order.tests.
import test_tabs { BrowserTab, css }
import ./helpers { ports_line, ports_of, reported, sheet_top, summary, two_ports, with_remarks }
import ./manifest { Manifest }
import ./steps { container_count, drop_list, figures, notices, open_whole_list, unread }

test "a cell's quotes aren't part of it" {
  line = each(
    `A, 40, 020182, "Port Klang"`,
    `"A", "40", "020182", "Port Klang"`,
    `A,40",020182,"Port Klang"`,
    `"A","40","020182","Port Klang","A remark that goes on`,
    `A 40 020182 "Port Klang"`,
  )
  expect summary(ports_line + line) == ["A 40 020182 1"]
}

test "a comment is still one after a spreadsheet has put it in quotes" {
  text = """
    "# Arrival list, checked",,,
    Singapore,Colombo,,
    "# B,40,020184,Colombo",,,
    """
  expect ports_of(text) == "Singapore|Colombo"
  expect summary(text) == [] and Manifest.read(text).skipped == []
}

// A container's line is no comment, whatever its first cell starts with.
expect summary(ports_line + `"# 1","40","020182","Colombo"`) == ["# 1 40 020182 2"]

test "a quoted cell may have line breaks wherever it is, with or without column names" {
  lines = each(
    "A,40,020182,\"Port\nKlang\"",
    "A; 40; 020182; Port Klang; \"keep\n\n\"\"dry\"\"\" ; \"and\ncool\"",
    "A,40,020182,Port Klang,\"keep\nDG; 20 drums; 18500\nCover: torn\n\"",
    "\"Gross\nweight\",Container,Length,Slot,POD\n\"\n9\",A,40,020182,Port Klang",
    "\"Container\nnumber\"\tLength\tSlot\tPOD\nA\t40\t020182\tPort Klang",
    "\"# Checked, and\nsigned\";;;\nA,40,020182,Port Klang",
  )
  expect summary(ports_line + lines) == ["A 40 020182 1"] and reported(lines) == []
}

test "a box that a quote takes in is reported, whatever its separator" {
  box = each(
    "X,40,020186,Colombo",
    "X;40;020186;Colombo",
    "X\t40\t020186\tColombo",
    "X 40 020186 Colombo",
  )
  lines = "{each("\n", with_remarks)}A,40,020182,Colombo,\"was\n{box}\nB,40,020184,Colombo,12\""
  expect summary(ports_line + lines) == ["A 40 020182 2"] and reported(lines) == [4, 5]
}

// So is one under a line that has a mistake and an inch mark.
expect reported("A,40\",0201,Colombo,\"was\nX,40,020186,Colombo\"") == [2, 3]

// So is one whose column names are taken in with it.
expect reported("Vessel,\"Kota\nSlot,Size,POD,Box\n020182,40,Colombo,A\"") == [4]

// And the first line's own box is never taken for a heading.
expect reported("Box,POD,Size,Slot\nShip: A,Colombo,40,\"020182\nx\"") == [3]

test "a quote that's in a comment, in the middle of a cell or already closed takes nothing in" {
  first = each(`# sizes,"see below`, `Ship: Kota "Test`, `Vessel,"Kota;"`)
  lines = "{first}\nA,40,020182,Colombo,12\""
  expect summary(ports_line + lines) == ["A 40 020182 2"] and reported(lines) == []
}

test "thousands of lines that each close a quote and open another are read at once" {
  set_time_limit(120s)
  line = each(`a","b;;`, `A;40;020182;Colombo;12","b`, `A,40,020182,Colombo,12";"b`)
  manifest = Manifest.read(ports_line + each("", with_remarks) + "{line}\n".repeat(20_000))
  listed = manifest.containers.size + manifest.repeats.size + manifest.skipped.size
  expect listed == if line.starts_with("A") { 20_000 } else { 1 }
}

// Ways to spoil a line with a quote. N stands for a number of its own.
table Spoiled     | text: Str {
  plain           | "AN,40,020N82,Colombo,"
  open_remark     | `AN,40,020N82,Colombo,"was`
  open_port       | `AN,40,020N82,"Colombo`
  open_number     | `"AN,40,020N82,Colombo`
  inch_length     | `AN,40",020N82,Colombo`
  inch_remark     | `AN,40,020N82,Colombo,12"`
  closed_and_open | `AN,40",020N82,Colombo,"was`
  all_quoted      | `"AN","40","020N82","Colombo",""`
  semicolons      | `AN;40;020N82;Colombo;"was`
  tabs            | "AN\t40\t020N82\tColombo\t12\""
  spaced          | "AN 40 020N82 Colombo"
  lone_quote      | `"`
  open_comment    | `"# checked`
  open_ship       | `Vessel,"Kota`
  open_ports      | `Ports: Singapore,"Colombo`
  empty           | ""
}

type FewLines = List<Spoiled> where it.size <= 10

test "no quote makes a line vanish that would by itself be a box" (spoiled: FewLines) {
  above = "Ports: Singapore, Colombo\n{each("", "Container,Length,Slot,POD,Remarks", "Box;Size;Slot;POD")}\n"
  lines = List.filled_by(spoiled.size, index => spoiled[index].text.replace("N", "{index}"))
  manifest = Manifest.read(above + lines.join("\n"))
  listed = manifest.containers.map(box => box.line) + manifest.skipped.map(bad => bad.line)
  for index, line in lines {
    if Manifest.read(above + line).containers.size == 1 { expect listed.has(index + 3) }
  }
}

test "a remark may have a line break, and the lines after it keep their numbers" with test_tabs {
  text = """
    Ports: Singapore, Colombo
    Container,Length,Slot,Remarks,Destination
    A,40,020182,,Singapore
    B,40,020184,"keep
    dry",Colombo
    """
  tab = open_whole_list([text])
  expect container_count(tab) == "2 containers"
    and figures(tab) == "1 1 1 0 0"
    and notices(tab) == []
  drop_list(tab, "{text}\nC,40,0201,,Colombo", name: "more.csv")
  expect unread(tab)
    == ["Line 6: “0201” isn't a slot. A slot has six digits: two each for its bay, row and tier."]
  tab.click("Correct the list")
  expect tab.texts(css(".editor [class*=mark]")) == ["C,40,0201,,Colombo"]
}

fn open_with_open_quote(last: Str) -> BrowserTab {
  open_whole_list([two_ports, sheet_top, `B,40,020184,Colombo,"was`, last])
}

test "a line of a remark that would be a box is reported, and isn't one" with test_tabs {
  tab = open_with_open_quote(`X,40,020186,Colombo"`)
  expect container_count(tab) == "2 containers"
    and figures(tab) == "1 1 1 0 0"
    and notices(tab).size == 1
  expect unread(tab) == [
    "Line 5: It would be a box, but a quote makes it part of line 4. If it's a box, take that quote out.",
  ]
}

test "a quote that no cell's end closes stops at its own line" with test_tabs {
  tab = open_with_open_quote(each("X,40,020186,Colombo", `X,40,020186,Colombo,"dry"`))
  expect container_count(tab) == "3 containers"
    and figures(tab) == "1 1 2 0 0"
    and notices(tab) == []
}

test "a row may have two quoted cells with line breaks, and no heading in them counts"
    with test_tabs {
  tab = open_whole_list([
    two_ports,
    "Remarks,Container,Length,Slot,POD,Cargo",
    `"keep`,
    `dry",A,40,020182,Singapore,"12"" pipe`,
    `Deck tier: 90"`,
    ",B,40,020184,Colombo,",
  ])
  expect container_count(tab) == "2 containers"
  expect figures(tab) == "1 1 1 0 0" and notices(tab) == []
}

test "two ditto marks make one quoted cell, and the box that it takes in is reported"
    with test_tabs {
  tab = open_whole_list([
    two_ports,
    "Container,Length,Slot,Destination,Remarks",
    "A,40,020182,Singapore,",
    `B,40,020184,Colombo,"`,
    `C,40,020186,Colombo,"`,
    `D,40,020188,Colombo,"`,
  ])
  expect container_count(tab) == "3 containers" and figures(tab) == "1 1 2 1 0"
  expect unread(tab) == [
    "Line 5: It would be a box, but a quote makes it part of line 4. If it's a box, take that quote out.",
  ]
}
