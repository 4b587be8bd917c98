// Steps and questions that the page tests of orders share.
import test_tabs { BrowserTab, css }

pub const limit_field = "Most lost with one rack"

pub fn ask_for(tab: BrowserTab, preset: Str, count: Int, limit: Str = "") {
  tab.click(preset)
  tab.type(limit_field, limit)
  tab.type("How many", "{count}")
}

pub fn planned(tab: BrowserTab) -> List<Text> {
  tab.texts(css(".plan :is(.server, .place)")).chunks(2).map(row => row.join(" at "))
}
