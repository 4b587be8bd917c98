import csv
import test_tabs { css, open_tab }
import ./steps { ask_for }

with test_tabs

test "the work order lists the holds in walking order" {
  tab = open_tab("/")
  tab.click("Hold D7 U39–41")
  tab.click("Hold B6 U36–38")
  tab.click("Download work order")
  rows = csv.rows(tab.downloads()[0].text(), ',').map(row => row.join("|"))
  expect rows[1..] == [
    "db-50|B6|36|3|800|36|900|1 copper to B8, 2.6 m; 2 fiber to B8, 2.6 m|db-15|",
    "db-49|D7|39|3|800|36|900|1 copper to D7, 0.7 m; 2 fiber to D7, 0.7 m|db-15|",
  ]
}

test "each name in the list is on one line, on a phone and a laptop" {
  set_time_limit(120s)
  tab = open_tab("/")
  tab.resize(each(360, 1280), 800)
  ask_for(tab, "Web", 5, limit: "1")
  tab.type("Name", "www-london-north-001")
  tab.click("Hold order")
  line = tab.bounding_box(css(".hold:first-child small")).height
  expect tab.bounding_box(css(".hold:last-child strong")).height < 1.5 * line
  expect not tab.overflows_horizontally(css(".hold:last-child strong"))
  for at in 1..=4 {
    expect tab.bounding_box(css(".hold:last-child span:nth-child({at})")).height < 1.5 * line
  }

  expect not tab.overflows_horizontally(css(".hold-list"))
}
