import codec
import random
import test_tabs { BrowserTab, css, open_tab, wait }
import ./helpers { list_of, two_boxes }
import ./steps {
  container_count, drop_bytes, drop_list, figures, notices, open_under_three_ports, ports,
}

with test_tabs

test "a dropped list takes the sample's place, and is still there after a reload" {
  tab = open_tab("/")
  expect container_count(tab) == "421 containers" and tab.is_visible("Drop your own list anywhere")
  drop_list(tab, "Ship: Kota Test\n{list_of(two_boxes)}")
  tab.reload()
  expect container_count(tab) == "2 containers" and tab.is_visible("Kota Test")
  expect not tab.is_visible("Drop your own list anywhere")
}

test "a file can be chosen with the button, even if its lines end in CR" {
  tab = open_tab("/")
  tab.add_file("old.csv", "text/csv", "Ports: Singapore\rA,40,020182,Singapore\rB".bytes)
  tab.type(css("input[type=file]"), "old.csv")
  expect container_count(tab) == "1 container"
  tab.click("Correct the list")
  expect tab.value("List") == "Ports: Singapore\nA,40,020182,Singapore\nB"
}

test "Undo brings back the list before the latest one" {
  tab = open_under_three_ports(two_boxes)
  drop_list(tab, list_of(two_boxes[..1]), name: "other.csv")
  expect container_count(tab) == "1 container"
  tab.click("Undo")
  expect container_count(tab) == "2 containers"
}

test "Undo leaves alone a list that another tab has opened since" {
  tab = open_under_three_ports(two_boxes)
  other = open_tab("/")
  drop_list(other, list_of(two_boxes[..1]), name: "other.csv")
  tab.click("Undo")
  expect container_count(tab) == "1 container" and container_count(other) == "1 container"
}

test "a file that's dropped twice can still be undone" {
  tab = open_under_three_ports(two_boxes)
  for _ in 0..2 { drop_list(tab, list_of(two_boxes[..1]), name: "other.csv") }
  tab.click("Undo")
  expect container_count(tab) == "2 containers"
}

fn bring_in(tab: BrowserTab, size: Int, is_pasted: Bool) {
  list = list_of(two_boxes[..size])
  if not is_pasted { return drop_list(tab, list, name: "{size}.csv") }
  tab.click("Paste a list")
  tab.type("List", list)
  tab.click("Read this list")
}

test "however lists come in, Undo goes back to the last one that was different" {
  set_time_limit(5m)

  tab = open_tab("/")
  ways = [(1, false), (1, true), (2, false), (2, true)]
  for first in ways {
    for second in ways {
      // Each round starts from the sample, once the last one's toasts have gone.
      wait(1m)
      tab.store(:local, "stowage", none)
      bring_in(tab, first.0, first.1)
      bring_in(tab, second.0, second.1)
      tab.click("Undo")
      before = if first.0 == second.0 { 421 } else { first.0 }
      expect container_count(tab) == before.with_noun("container", "containers")
    }
  }
}

test "a workbook is turned away, and the list stays" {
  tab = open_under_three_ports(two_boxes)
  drop_list(tab, "PK\u{3}\u{4}\u{0}\u{0}", name: "stow.xlsx")
  expect tab.is_visible("stow.xlsx isn't a list in plain text. Save it as CSV, and try again.")
  expect container_count(tab) == "2 containers"
}

test "two files at once, or one that's too large, leave the list as it was" {
  tab = open_under_three_ports(two_boxes)
  tab.add_file("other.csv", "text/csv", list_of(two_boxes[..1]).bytes)
  tab.drop_files(css("main"), ["other.csv", "list.csv"])
  expect tab.is_visible("Drop one list at a time.") and container_count(tab) == "2 containers"
  drop_list(tab, list_of([two_boxes[0], "# {"x".repeat(4_000_000)}"]), name: "huge.csv")
  expect tab.is_visible("huge.csv is too large to be a stowage list.")
  expect container_count(tab) == "2 containers"
}

// Each name, with its bytes in an older encoding.
table Foreign | text: Str | hex: Str {
  xiamen      | "厦门"    | "cfc3c3c5"      // GBK
  ningbo      | "宁波"    | "c4feb2a8"      // GBK
  kaohsiung   | "高雄"    | "b0aab6af"      // Big5
  keelung     | "基隆"    | "b0f2b6a9"      // Big5
  kobe        | "神戸"    | "905f8ccb"      // Shift JIS
  sochi       | "Сочи"    | "d1eef7e8"      // Windows-1251
  azov        | "Азов"    | "c0e7eee2"      // Windows-1251
  malaga      | "Málaga"  | "4de16c616761"  // Windows-1252
  celsius     | "°C"      | "b043"          // Windows-1252
}

fn in_old_encoding(text: Str) -> List<u8> {
  var bytes = concat([text])
  for name in Foreign.all {
    bytes = bytes.replace(name.text, codec.from_hex(name.hex) else panic("it's in hex"))
  }

  bytes
}

fn is_refused(tab: BrowserTab, name: Str) -> Bool {
  tab.is_visible("The port order in {name} isn't UTF-8. Save it as “CSV UTF-8”, and try again.")
}

const chinese_list = "Ports: Singapore,厦门,宁波\nA,40,020182,厦门\nB,40,020184,宁波"

test "a file whose port order is in GBK is refused, and opens once it's saved in UTF-8" {
  tab = open_under_three_ports(["A,40,020182,Singapore"])
  drop_bytes(tab, in_old_encoding(chinese_list), name: "gbk.csv")
  expect ports(tab) == ["Singapore", "Colombo", "Jeddah"] and container_count(tab) == "1 container"
  expect is_refused(tab, "gbk.csv")
  drop_list(tab, chinese_list, name: "utf8.csv")
  expect ports(tab) == ["Singapore", "厦门", "宁波"]
  tab.click("At 厦门")
  expect figures(tab) == "1 1 1 0 0"
}

test "it's refused on the editor too, which keeps what was typed and asks nothing" {
  tab = open_under_three_ports(["A,40,020182,Singapore"])
  tab.click("Edit list")
  tab.type("List", "Ports: Busan")
  tab.add_file("gbk.csv", "text/csv", in_old_encoding(chinese_list))
  tab.drop_files("List", ["gbk.csv"])
  expect is_refused(tab, "gbk.csv") and tab.count(css("dialog")) == 1
  expect tab.value("List") == "Ports: Busan" and container_count(tab) == "1 container"
}

test "a file in Windows-1252 opens, unless that shows in its port order" {
  table = """
    Container,Length,Slot,Destination,Remarks
    A,40,020182,Singapore,-18°C
    B,40,020184,Colombo,
    """
  tab = open_tab("/")
  drop_bytes(tab, in_old_encoding("Ports: Singapore, Colombo\n{table}"))
  expect figures(tab) == "1 1 1 0 0" and notices(tab) == []
  drop_bytes(tab, in_old_encoding("Ports: Singapore, Colombo, Málaga\n{table}"), name: "more.csv")
  expect is_refused(tab, "more.csv") and ports(tab) == ["Singapore", "Colombo"]
}

// The last is valid UTF-8, though it has the mark that stands for an invalid byte.
const plain_names: List<Text> = ["Busan", "Le Havre", "G\u{fffd}vle"]

// The lists are drawn here, since a new tab for each generated one would take minutes.
test "a file opens with each of its ports and boxes, just when its port order is UTF-8" {
  set_time_limit(5m)
  tab = open_tab("/")
  var rng = random.new(1)
  for round in 0..40 {
    var names = plain_names + Foreign.all.map(name => Text(name.text))
    rng.shuffle(edit names[..if round % 2 == 0 { plain_names.size } else { names.size }])
    listed = ["Singapore"] + names[..1 + rng.below(3)]
    above = ["", "Ship: 宁波\n", "# Сочи\n\n", "Ports:\n"][rng.below(4)]
    order =
      "{["Ports: ", "Rotation,", ""][rng.below(3)]}{listed.join([",", ";", "\t"][rng.below(3)])}"
    boxes = List.filled_by(listed.size, row => "A{round}{row},20,010{row}02,{listed[row]},-18°C")
    text = "{above}{order}\n{boxes.join("\n")}".replace("\n", ["\n", "\r\n", "\r"][rng.below(3)])
    is_old = rng.below(4) > 0
    before = tab.stored(:local, "stowage")
    drop_bytes(
      tab,
      if is_old { in_old_encoding(text) } else { concat([text]) },
      name: "{round}.csv",
    )
    if is_old and listed.any(name => Foreign.all.any(foreign => foreign.text == name)) {
      expect tab.stored(:local, "stowage") == before and is_refused(tab, "{round}.csv")
    } else {
      expect ports(tab) == listed and notices(tab) == []
      expect tab.texts(css(".ports small")).all(count => count.starts_with("1 off"))
    }
  }
}

test "a file in UTF-16 gets the same advice" {
  (mark, is_low_first) = each(([u8(0xff), 0xfe], true), ([u8(0xfe), 0xff], false))
  text = "Ports: Singapore\nA,40,020182,Singapore"
  units = text.bytes.flat_map(byte => if is_low_first { [byte, 0] } else { [0, byte] })
  tab = open_tab("/")
  drop_bytes(tab, concat([mark, units]))
  expect is_refused(tab, "list.csv") and container_count(tab) == "421 containers"
}
