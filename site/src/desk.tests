import test_tabs { css, open_tab }
import ./steps { ask_for, hold_names, hold_rows, marks, planned, work_order_rows }

with test_tabs

test "an order is held just as it's shown, with a rival that was typed and not picked" {
  tab = open_tab("/")
  ask_for(tab, "Storage", 8, limit: each("", "2"))
  tab.type("Keep apart from", "db-01")
  (servers, cables) = (planned(tab), tab.texts(css(".cable-run")))
  tab.press_in("Hold order", "enter")
  expect tab.value("Name") == "store-63" and marks(tab).is_empty()

  tab.reload()
  expect hold_rows(tab) == servers.map(it => "{it} · 700 W")
  expect work_order_rows(tab, ["Name", "Cables", "Keep apart from"]).sorted()
    == List.filled_by(8, at => "store-{55 + at}|{cables[2 * at]}; {cables[2 * at + 1]}|db-01")
}

test "a double click holds one order" {
  tab = open_tab("/")
  ask_for(tab, "Web", 2)
  tab.double_click("Hold order")
  expect hold_names(tab) == ["web-124", "web-125"]
}
