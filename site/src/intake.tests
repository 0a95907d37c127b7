// Files in the encodings that spreadsheets save.
import codec
import test_tabs { BrowserTab, css, open_tab }
import ./steps { cargo, drop_bytes, drop_list, figures, notices, open_with, ports }

with test_tabs

// Each name, with its bytes in an older encoding.
table Foreign | text: Str | hex: Str {
  xiamen      | "厦门"    | "cfc3c3c5"      // GBK
  ningbo      | "宁波"    | "c4feb2a8"      // GBK
  malaga      | "Málaga"  | "4de16c616761"  // Windows-1252
  celsius     | "°C"      | "b043"          // Windows-1252
}

fn in_old_encoding(text: Str) -> List<u8> {
  var bytes = concat([text])
  for name in Foreign.all {
    bytes = bytes.replace(name.text, codec.from_hex(name.hex) else panic("it's in hex"))
  }

  bytes
}

fn is_refused(tab: BrowserTab, name: Str) -> Bool {
  tab.is_visible("The port order in {name} isn't UTF-8. Save it as “CSV UTF-8”, and try again.")
}

const chinese_list = "Ports: Singapore,厦门,宁波\nA,40,020182,厦门\nB,40,020184,宁波"

test "a file whose port order is in GBK is refused, and opens once it's saved in UTF-8" {
  tab = open_with(["A,40,020182,Singapore"])
  drop_bytes(tab, in_old_encoding(chinese_list), name: "gbk.csv")
  expect ports(tab) == ["Singapore", "Colombo", "Jeddah"] and cargo(tab) == "1 container"
  expect is_refused(tab, "gbk.csv")
  drop_list(tab, chinese_list, name: "utf8.csv")
  expect ports(tab) == ["Singapore", "厦门", "宁波"]
  tab.click("At 厦门")
  expect figures(tab) == "1 1 1 0 0"
}

test "it's refused on the editor too, which keeps what was typed and asks nothing" {
  tab = open_with(["A,40,020182,Singapore"])
  tab.click("Edit list")
  tab.type("List", "Ports: Busan")
  tab.add_file("gbk.csv", "text/csv", in_old_encoding(chinese_list))
  tab.drop_files("List", ["gbk.csv"])
  expect is_refused(tab, "gbk.csv") and tab.count(css("dialog")) == 1
  expect tab.value("List") == "Ports: Busan" and cargo(tab) == "1 container"
}

test "a file in Windows-1252 opens, unless that shows in its port order" {
  table = """
    Container,Length,Slot,Destination,Remarks
    A,40,020182,Singapore,-18°C
    B,40,020184,Colombo,
    """
  tab = open_tab("/")
  drop_bytes(tab, in_old_encoding("Ports: Singapore, Colombo\n{table}"))
  expect figures(tab) == "1 1 1 0 0" and notices(tab) == []
  drop_bytes(tab, in_old_encoding("Ports: Singapore, Colombo, Málaga\n{table}"), name: "more.csv")
  expect is_refused(tab, "more.csv") and ports(tab) == ["Singapore", "Colombo"]
}
