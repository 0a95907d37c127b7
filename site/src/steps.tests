// Steps that the page tests share.
import test_tabs { BrowserTab, css, open_tab, role }
import ./helpers { list_of }

pub fn drop_list(tab: BrowserTab, text: Str, name: Str = "list.csv") {
  drop_bytes(tab, text.bytes, name: name)
}

pub fn drop_bytes(tab: BrowserTab, bytes: [u8], name: Str = "list.csv") {
  tab.add_file(name, "text/csv", bytes)
  tab.drop_files(css("main"), [name])
}

// Opens the page, and drops in a list of just these lines.
pub fn open_whole_list(lines: [Str]) -> BrowserTab {
  tab = open_tab("/")
  drop_list(tab, lines.join("\n"))
  tab
}

// The same, with a port order of Singapore, Colombo and Jeddah above them.
pub fn open_under_three_ports(lines: [Str]) -> BrowserTab { open_whole_list([list_of(lines)]) }

pub fn container_count(tab: BrowserTab) -> Text { tab.texts(css(".ship span")).join("") }

// The selector of a place in a cross section.
pub fn cell(code: Str) -> Text { "[data-slot='{code}']" }

// Coming off, buried, extra moves, unsupported and double-booked.
pub fn figures(tab: BrowserTab) -> Text { tab.texts(css(".figures .count")).join(" ") }

pub fn notices(tab: BrowserTab) -> List<Text> { tab.texts(css(".notice")) }

// What the alert for unread lines says of each.
pub fn unread(tab: BrowserTab) -> List<Text> { tab.texts(css(".unread[role=alert] li")) }

pub fn ports(tab: BrowserTab) -> List<Text> { tab.texts(css(".ports b")) }

// The cells under a heading of the table that's shown. `of` names a table to show first.
pub fn table_column(tab: BrowserTab, heading: Str, of: Str? = none) -> List<Text> {
  if of is some(title) { tab.click(role(:tab, title)) }

  // A heading that the table is sorted by may end in its rank.
  headings = tab.texts(css("thead th"))
  index =
    headings.find_where(text => text.starts_with(heading)) else panic("there's no such column")
  tab.texts(css("tbody td:nth-child({index + 1})"))
}

// Downloads the table that's shown, and gives its lines without their quotes.
pub fn download(tab: BrowserTab) -> List<Text> {
  tab.click("Download")
  file = tab.downloads().last() else panic("nothing was saved")
  file.text().replace("\"", "").lines().map(line => copy line)
}

pub const table_search = ".reports input[type=search]"

pub fn search_table(tab: BrowserTab, words: Str) { tab.type(css(table_search), words) }

pub fn totals(tab: BrowserTab) -> Text { tab.texts(css(".totals")).join("|") }
