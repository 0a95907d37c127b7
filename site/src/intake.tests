// Files in the encodings that spreadsheets save.
import codec
import random
import test_tabs { BrowserTab, css, open_tab }
import ./steps {
  container_count, drop_bytes, drop_list, figures, notices, open_under_three_ports, ports,
}

with test_tabs

// Each name, with its bytes in an older encoding.
table Foreign | text: Str | hex: Str {
  xiamen      | "厦门"    | "cfc3c3c5"      // GBK
  ningbo      | "宁波"    | "c4feb2a8"      // GBK
  kaohsiung   | "高雄"    | "b0aab6af"      // Big5
  keelung     | "基隆"    | "b0f2b6a9"      // Big5
  kobe        | "神戸"    | "905f8ccb"      // Shift JIS
  sochi       | "Сочи"    | "d1eef7e8"      // Windows-1251
  azov        | "Азов"    | "c0e7eee2"      // Windows-1251
  malaga      | "Málaga"  | "4de16c616761"  // Windows-1252
  celsius     | "°C"      | "b043"          // Windows-1252
}

fn in_old_encoding(text: Str) -> List<u8> {
  var bytes = concat([text])
  for name in Foreign.all {
    bytes = bytes.replace(name.text, codec.from_hex(name.hex) else panic("it's in hex"))
  }

  bytes
}

fn is_refused(tab: BrowserTab, name: Str) -> Bool {
  tab.is_visible("The port order in {name} isn't UTF-8. Save it as “CSV UTF-8”, and try again.")
}

const chinese_list = "Ports: Singapore,厦门,宁波\nA,40,020182,厦门\nB,40,020184,宁波"

test "a file whose port order is in GBK is refused, and opens once it's saved in UTF-8" {
  tab = open_under_three_ports(["A,40,020182,Singapore"])
  drop_bytes(tab, in_old_encoding(chinese_list), name: "gbk.csv")
  expect ports(tab) == ["Singapore", "Colombo", "Jeddah"] and container_count(tab) == "1 container"
  expect is_refused(tab, "gbk.csv")
  drop_list(tab, chinese_list, name: "utf8.csv")
  expect ports(tab) == ["Singapore", "厦门", "宁波"]
  tab.click("At 厦门")
  expect figures(tab) == "1 1 1 0 0"
}

test "it's refused on the editor too, which keeps what was typed and asks nothing" {
  tab = open_under_three_ports(["A,40,020182,Singapore"])
  tab.click("Edit list")
  tab.type("List", "Ports: Busan")
  tab.add_file("gbk.csv", "text/csv", in_old_encoding(chinese_list))
  tab.drop_files("List", ["gbk.csv"])
  expect is_refused(tab, "gbk.csv") and tab.count(css("dialog")) == 1
  expect tab.value("List") == "Ports: Busan" and container_count(tab) == "1 container"
}

test "a file in Windows-1252 opens, unless that shows in its port order" {
  table = """
    Container,Length,Slot,Destination,Remarks
    A,40,020182,Singapore,-18°C
    B,40,020184,Colombo,
    """
  tab = open_tab("/")
  drop_bytes(tab, in_old_encoding("Ports: Singapore, Colombo\n{table}"))
  expect figures(tab) == "1 1 1 0 0" and notices(tab) == []
  drop_bytes(tab, in_old_encoding("Ports: Singapore, Colombo, Málaga\n{table}"), name: "more.csv")
  expect is_refused(tab, "more.csv") and ports(tab) == ["Singapore", "Colombo"]
}

// The last is valid UTF-8, though it has the mark that stands for an invalid byte.
const plain_names: List<Text> = ["Busan", "Le Havre", "G\u{fffd}vle"]

// The lists are drawn here, since a new tab for each generated one would take minutes.
test "a file opens with each of its ports and boxes, just when its port order is UTF-8" {
  set_time_limit(5m)
  tab = open_tab("/")
  var rng = random.new(1)
  for round in 0..40 {
    var names = plain_names + Foreign.all.map(name => Text(name.text))
    rng.shuffle(edit names[..if round % 2 == 0 { plain_names.size } else { names.size }])
    listed = ["Singapore"] + names[..1 + rng.below(3)]
    above = ["", "Ship: 宁波\n", "# Сочи\n\n", "Ports:\n"][rng.below(4)]
    order =
      "{["Ports: ", "Rotation,", ""][rng.below(3)]}{listed.join([",", ";", "\t"][rng.below(3)])}"
    boxes = List.filled_by(listed.size, row => "A{round}{row},20,010{row}02,{listed[row]},-18°C")
    text = "{above}{order}\n{boxes.join("\n")}".replace("\n", ["\n", "\r\n", "\r"][rng.below(3)])
    is_old = rng.below(4) > 0
    before = tab.stored(:local, "stowage")
    drop_bytes(
      tab,
      if is_old { in_old_encoding(text) } else { concat([text]) },
      name: "{round}.csv",
    )
    if is_old and listed.any(name => Foreign.all.any(foreign => foreign.text == name)) {
      expect tab.stored(:local, "stowage") == before and is_refused(tab, "{round}.csv")
    } else {
      expect ports(tab) == listed and notices(tab) == []
      expect tab.texts(css(".ports small")).all(count => count.starts_with("1 off"))
    }
  }
}

test "a file in UTF-16 gets the same advice" {
  (mark, is_low_first) = each(([u8(0xff), 0xfe], true), ([u8(0xfe), 0xff], false))
  text = "Ports: Singapore\nA,40,020182,Singapore"
  units = text.bytes.flat_map(byte => if is_low_first { [byte, 0] } else { [0, byte] })
  tab = open_tab("/")
  drop_bytes(tab, concat([mark, units]))
  expect is_refused(tab, "list.csv") and container_count(tab) == "421 containers"
}
