// Steps and questions that the page tests share.
import csv
import test_tabs { BrowserTab, css, open_tab, wait }

pub const limit_field = "Most lost with one rack"

pub fn ask_for(tab: BrowserTab, preset: Str, count: Int, limit: Str = "") {
  tab.click(preset)
  tab.type(limit_field, limit)
  tab.type("How many", "{count}")
}

pub fn planned(tab: BrowserTab) -> List<Text> {
  tab.texts(css(".plan :is(.server, .place)")).chunks(2).map(row => row.join(" at "))
}

pub fn rename(tab: BrowserTab, from: Str, to: Str) {
  tab.click("Rename {from}")
  tab.type("New name for {from}", to)
  tab.press("enter")
}

// The work order's rows, each cut down to these columns.
pub fn work_order_rows(tab: BrowserTab, columns: [Str]) -> List<Text> {
  tab.click("Download work order")
  file = tab.downloads().last() else panic("it was downloaded")
  rows = csv.rows(file.text(), ',')
  wanted = columns.map(title => rows[0].find_where(it => it == title) else panic("no such column"))
  rows[1..].map(row => wanted.map(at => copy row[at]).join("|"))
}

// web-124 is at A2 U31, and the form is its twin's.
pub fn tab_with_twin_form() -> BrowserTab {
  tab = open_tab("/")
  tab.click("Web")
  tab.click("Hold A2 U31")
  tab.click("Place a twin of web-124")
  tab
}

// web-124 is at A2 U31, and its twin web-125 is at A7 U5.
pub fn tab_with_pair() -> BrowserTab {
  tab = tab_with_twin_form()
  tab.click("Hold A7 U5")
  tab
}

pub fn marks(tab: BrowserTab) -> List<Text> { tab.texts(css(".chip")).map(chip => chip.cut(' ').0) }

pub fn finalists(tab: BrowserTab) -> List<Text> { tab.texts(css(".position")) }

pub fn marks_of_holds(tab: BrowserTab) -> List<Text> {
  work_order_rows(tab, ["Name", "Keep apart from"]).sorted()
}

// Another tab takes these steps, and this one doesn't hear of them.
pub fn unheard(tab: BrowserTab, steps: fn(BrowserTab)) {
  elsewhere = open_tab("/", browser: "elsewhere")
  elsewhere.store(:local, "holds", tab.stored(:local, "holds"))
  steps(elsewhere)
  tab.store(:local, "holds", elsewhere.stored(:local, "holds"), is_heard: false)
}

// A press that came sooner after another might be taken for half of a double click.
pub fn release(tab: BrowserTab, name: Str) {
  wait(1s)
  tab.click("Release {name}")
}

pub fn undo(tab: BrowserTab, released: Str) {
  wait(1s)
  at = tab.texts(css(".toast")).find_where(it => it.starts_with("Released {released}."))
    else panic("there's no such Undo")
  tab.click(css(".toast:nth-child({at + 1}) button", text: "Undo"))
}
