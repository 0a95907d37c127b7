// Steps that the page tests share.
import test_tabs { BrowserTab, css, open_tab }
import ./helpers { list_of }

pub fn drop_list(tab: BrowserTab, text: Str, name: Str = "list.csv") {
  drop_bytes(tab, text.bytes, name: name)
}

pub fn drop_bytes(tab: BrowserTab, bytes: [u8], name: Str = "list.csv") {
  tab.add_file(name, "text/csv", bytes)
  tab.drop_files(css("main"), [name])
}

// Opens the page, and drops in a list of these lines.
pub fn open_with(lines: [Str]) -> BrowserTab {
  tab = open_tab("/")
  drop_list(tab, list_of(lines))
  tab
}

// The same, for lines that have their own port order.
pub fn open_list(lines: [Str]) -> BrowserTab {
  tab = open_tab("/")
  drop_list(tab, lines.join("\n"))
  tab
}

pub fn cargo(tab: BrowserTab) -> Text { tab.texts(css(".ship span")).join("") }

// The selector of a place in a cross section.
pub fn cell(code: Str) -> Text { "[data-slot='{code}']" }

// Coming off, buried, extra moves, unsupported and double-booked.
pub fn figures(tab: BrowserTab) -> Text { tab.texts(css(".figures .count")).join(" ") }

pub fn notices(tab: BrowserTab) -> List<Text> { tab.texts(css(".notice")) }

pub fn ports(tab: BrowserTab) -> List<Text> { tab.texts(css(".ports b")) }

pub const table_search = ".reports input[type=search]"

pub fn search_table(tab: BrowserTab, words: Str) { tab.type(css(table_search), words) }

pub fn totals(tab: BrowserTab) -> Text { tab.texts(css(".totals")).join("|") }
