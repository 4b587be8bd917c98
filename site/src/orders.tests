// Holding an order, and the number and limit that go with it.
import test_tabs { css, open_tab, wait }
import ./steps {
  ask_for, finalists, hold_best, hold_names, hold_rows, limit_field, listed, marks, planned,
  tab_with_three_databases, unheard, work_order_rows,
}

with test_tabs

test "an order is held just as it's shown, with a rival that was typed and not picked" {
  tab = open_tab("/")
  ask_for(tab, "Storage", 8, limit: each("", "2"))
  tab.type("Keep apart from", "db-01")
  (servers, cables) = (planned(tab), tab.texts(css(".cable-run")))
  tab.press_in("Hold order", "enter")
  expect tab.value("Name") == "store-63" and marks(tab).is_empty()

  tab.reload()
  expect hold_rows(tab) == servers.map(it => "{it} · 700 W")
  expect work_order_rows(tab, ["Name", "Cables", "Keep apart from"]).sorted()
    == List.filled_by(8, at => "store-{55 + at}|{cables[2 * at]}; {cables[2 * at + 1]}|db-01")
}

test "a double click holds one order" {
  tab = open_tab("/")
  ask_for(tab, "Web", 2)
  tab.double_click("Hold order")
  expect hold_names(tab) == ["web-124", "web-125"]
}

test "if another tab has taken one of an order's positions, none of it is held" {
  tab = open_tab("/")
  ask_for(tab, "GPU", 4)
  unheard(tab, other => {
    other.click("GPU")
    other.type("Name", "other")
    other.click("Hold D2 U13–18")
  })

  tab.click("Hold order")
  expect tab.is_visible(
    "None of the order was held. gpu-45 can't be held at D2 U13–18, because the hall has changed."
  )
  expect tab.value("Name") == "gpu-43"
  tab.reload()
  expect hold_rows(tab) == ["other at D2 U13–18 · 5,600 W"]
}

test "an order is listed under its number, also after a reload" {
  tab = open_tab("/")
  ask_for(tab, "Storage", 8)
  tab.click("Hold order")
  expect tab.value("Name") == "store-63"
  tab.reload()
  expect listed(tab)
    == ["Order 1 store-55 store-56 store-57 store-58 store-59 store-60 store-61 store-62"]
}

test "what remains of an order is released and brought back, and its number isn't reused" {
  tab = tab_with_three_databases()
  tab.click("Release db-50")
  wait(11s)  // That release's Undo has gone by now.
  tab.click("Release order")
  expect listed(tab).is_empty() and tab.is_visible("Released order 1.")
  tab.click("Undo")
  expect listed(tab) == ["Order 1 db-49 db-51"]

  tab.click("Release order")
  tab.reload()
  ask_for(tab, "Web", 2)
  tab.click("Hold order")
  expect listed(tab) == ["Order 2 web-124 web-125"]
}

test "when two tabs hold orders at the same time, they get different numbers" {
  tab = open_tab("/")
  ask_for(tab, "GPU", 2)
  unheard(tab, other => {
    ask_for(other, "Web", 2)
    other.click("Hold order")
  })

  tab.click("Hold order")
  expect work_order_rows(tab, ["Name", "Order"])
    == ["web-124|1", "web-125|1", "gpu-43|2", "gpu-44|2"]
}

test "a twin of an order's server is a single hold, and a server that comes back rejoins its order" {
  tab = tab_with_three_databases()
  tab.click("Place a twin of db-50")
  hold_best(tab)
  tab.click("Release db-49")
  tab.click("Undo")
  expect listed(tab) == ["Order 1 db-50 db-51 db-49", "db-52"]
  tab.click("Release order")
  expect listed(tab) == ["db-52"]
}

test "a limit counts only the servers of one order" {
  tab = open_tab("/")
  ask_for(tab, "Database", 9, limit: "2")
  tab.click("Hold order")
  expect work_order_rows(tab, ["Rack"]).count(it => it == "D7") == 2
  tab.type("How many", "1")
  expect (tab.value("Name"), tab.value(limit_field)) == ("db-58", "2")
  expect finalists(tab) == ["D7 U21–23", "B5 U29–31", "D4 U37–39"]
  tab.click("Hold D7 U21–23")
  expect tab.is_visible("Holding D7 U21–23 for db-58.")
}
