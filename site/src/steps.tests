// Starting points, steps and questions that the page tests share, in that order.
import csv
import test_tabs { BrowserTab, css, open_tab, wait }

pub const limit_field = "Most lost with one rack"

// web-124, web-125 and so on are held at these positions, with no marks.
pub fn tab_with_web_servers(positions: [Str]) -> BrowserTab {
  tab = open_tab("/")
  tab.click("Web")
  for position in positions { tab.click("Hold {position}") }
  tab
}

// web-124 is at A2 U31, and the form is its twin's.
pub fn tab_placing_web_twin() -> BrowserTab {
  tab = tab_with_web_servers(["A2 U31"])
  tab.click("Place a twin of web-124")
  tab
}

// web-124 is at A2 U31, and its twin web-125 is at A7 U5.
pub fn tab_with_pair() -> BrowserTab {
  tab = tab_placing_web_twin()
  tab.click("Hold A7 U5")
  tab
}

// gpu-43 is in D8 and plugged into D7, and the form is its twin's, which fits only in D2.
pub fn tab_placing_gpu_twin() -> BrowserTab {
  tab = open_tab("/")
  tab.click("GPU")
  tab.click("Hold D8 U9–14")
  tab.click("Place a twin of gpu-43")
  tab
}

// db-49, db-50 and db-51 are held as order 1, each apart from those before it.
pub fn tab_with_three_databases() -> BrowserTab {
  tab = open_tab("/")
  ask_for(tab, "Database", 3, limit: "1")
  expect planned(tab) == ["db-49 at B5 U7–9", "db-50 at D7 U39–41", "db-51 at B6 U36–38"]
  expect tab.texts(css(".cable-run"))[4..] == ["1 copper to B8, 2.6 m", "2 fiber to B8, 2.6 m"]
  tab.click("Hold order")
  expect tab.texts(css(".hold small")).last() == "Apart from db-49, db-50"
  tab
}

// Another tab that starts with this one's holds. Neither gets the other's until `share_holds`.
pub fn tab_out_of_touch_with(tab: BrowserTab) -> BrowserTab {
  other = open_tab("/", browser: "elsewhere")
  share_holds(tab, other)
  other
}

pub fn share_holds(from: BrowserTab, to: BrowserTab, is_heard: Bool = true) {
  to.store(:local, "holds", from.stored(:local, "holds"), is_heard)
}

// Another tab takes these steps, and this one doesn't hear of them.
pub fn unheard(tab: BrowserTab, steps: fn(BrowserTab)) {
  other = tab_out_of_touch_with(tab)
  steps(other)
  share_holds(other, tab, is_heard: false)
}

pub fn ask_for(tab: BrowserTab, preset: Str, count: Int, limit: Str = "") {
  tab.click(preset)
  tab.type(limit_field, limit)
  tab.type("How many", "{count}")
}

pub fn mark(tab: BrowserTab, name: Str) {
  tab.type("Keep apart from", name)
  tab.press("enter")
}

pub fn hold_best(tab: BrowserTab) { tab.click(css(".best header button")) }

pub fn rename(tab: BrowserTab, from: Str, to: Str) {
  tab.click("Rename {from}")
  tab.type("New name for {from}", to)
  tab.press("enter")
}

// A press that came sooner after another might be taken for half of a double click.
pub fn release(tab: BrowserTab, name: Str) {
  wait(1s)
  tab.click("Release {name}")
}

pub fn undo(tab: BrowserTab, released: Str) {
  wait(1s)
  at = tab.texts(css(".toast")).find_where(it => it.starts_with("Released {released}."))
    else panic("there's no such Undo")
  tab.click(css(".toast:nth-child({at + 1}) button", text: "Undo"))
}

pub fn marks(tab: BrowserTab) -> List<Text> { tab.texts(css(".chip")).map(chip => chip.cut(' ').0) }

pub fn finalists(tab: BrowserTab) -> List<Text> { tab.texts(css(".position")) }

pub fn planned(tab: BrowserTab) -> List<Text> {
  tab.texts(css(".plan :is(.server, .place)")).chunks(2).map(row => row.join(" at "))
}

pub fn hold_names(tab: BrowserTab) -> List<Text> { tab.texts(css(".hold strong")) }

// The lines under each hold's name: its position and draw, and then any marks.
pub fn hold_details(tab: BrowserTab) -> List<Text> { tab.texts(css(".hold > small")) }

// Each hold's name, position and draw.
pub fn hold_rows(tab: BrowserTab) -> List<Text> {
  tab.texts(css(".hold strong, .hold strong + small")).chunks(2).map(row => row.join(" at "))
}

// Each line of the list: a single hold's name, or an order's title and its servers.
pub fn listed(tab: BrowserTab) -> List<Text> {
  List.filled_by(tab.count(css(".hold-list > ul > li")), at => {
    tab.texts(css(".hold-list > ul > li:nth-child({at + 1}) :is(h3, strong)")).join(" ")
  })
}

// The work order's rows, each cut down to these columns.
pub fn work_order_rows(tab: BrowserTab, columns: [Str]) -> List<Text> {
  tab.click("Download work order")
  file = tab.downloads().last() else panic("it was downloaded")
  rows = csv.rows(file.text(), ',')
  wanted = columns.map(title => rows[0].find_where(it => it == title) else panic("no such column"))
  rows[1..].map(row => wanted.map(at => copy row[at]).join("|"))
}

pub fn marks_of_holds(tab: BrowserTab) -> List<Text> {
  work_order_rows(tab, ["Name", "Keep apart from"]).sorted()
}

pub fn stored_holds(tab: BrowserTab) -> Text {
  tab.stored(:local, "holds") else panic("the holds were saved")
}
