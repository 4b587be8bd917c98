import csv
import test_tabs { css, open_tab, wait }
import ./steps {
  ask_for, finalists, hold_best, hold_names, limit_field, listed, tab_with_three_databases,
  tab_with_web_servers, unheard, work_order_rows,
}

with test_tabs

test "a hold takes its slots and ports from the next server, and outlasts a reload" {
  tab = open_tab("/")
  tab.click("Hold D7 U39–41")
  expect tab.texts(css(".hold small")) == ["D7 U39–41 · 900 W", "Apart from db-15"]
  expect tab.texts(css(".position")) == ["B6 U36–38", "D2 U37–39", "B3 U25–27"]
  tab.reload()
  expect hold_names(tab) == ["db-49"]
  expect tab.texts(css(".headline")) == ["db-50 fits in 62 positions, in 7 racks"]
}

test "a hold's draw counts against the feeds" {
  tab = open_tab("/")
  tab.click("GPU")
  tab.click("Hold D8 U9–14")
  expect tab.texts(css(".position"))[2] == "D8 U15–20"
  expect tab.texts(css(".finalist:nth-child(3) .reading"))
    == ["15,200 of 17,300 W", "15,200 of 17,300 W", "276 of 900 kg"]
  expect tab.texts(css(".unit[data-look=held]")) == ["gpu-43"]
  tab.click("Hold D8 U15–20")
  expect tab.texts(css(".position")) == ["D7 U18–23", "D2 U13–18"]
}

test "a double click holds one server, and releases one" {
  tab = open_tab("/")
  tab.double_click("Hold D7 U39–41")
  expect hold_names(tab) == ["db-49"]
  tab.click("Hold B6 U36–38")
  tab.double_click("Release db-49")
  expect hold_names(tab) == ["db-50"]
}

test "releasing gives the positions back, and can be undone" {
  tab = open_tab("/")
  tab.click("Hold D7 U39–41")
  tab.click("Hold B6 U36–38")
  tab.click("Release all")
  expect tab.texts(css(".headline")) == ["db-51 fits in 63 positions, in 7 racks"]
  tab.click("Undo")
  expect hold_names(tab) == ["db-49", "db-50"]
}

test "Undo is refused if the position has been taken since" {
  tab = open_tab("/")
  tab.click("Hold D7 U39–41")
  tab.click("Release db-49")
  tab.click("Hold D7 U39–41")
  tab.click("Undo")
  expect hold_names(tab) == ["db-50"]
  expect tab.is_visible("db-49 can't be held at D7 U39–41, because the hall has changed.")
}

test "two tabs take turns at one hall" {
  (first, second) = (open_tab("/"), open_tab("/"))
  second.type("Name", "other")
  first.click("Hold D7 U39–41")
  expect second.texts(css(".position"))[0] == "B6 U36–38"
  second.click("Hold B6 U36–38")
  first.click("Release db-49")
  expect hold_names(first) == ["other"]
  expect hold_names(second) == ["other"]
}

test "the work order lists the holds in walking order" {
  tab = open_tab("/")
  tab.click("Hold D7 U39–41")
  tab.click("Hold B6 U36–38")
  tab.click("Download work order")
  rows = csv.rows(tab.downloads()[0].text(), ',').map(row => row.join("|"))
  expect rows[1..] == [
    "db-50|B6|36|3|800|36|900|1 copper to B8, 2.6 m; 2 fiber to B8, 2.6 m|db-15|",
    "db-49|D7|39|3|800|36|900|1 copper to D7, 0.7 m; 2 fiber to D7, 0.7 m|db-15|",
  ]
}

test "an order is listed under its number, also after a reload" {
  tab = open_tab("/")
  ask_for(tab, "Storage", 8)
  tab.click("Hold order")
  expect tab.value("Name") == "store-63"
  tab.reload()
  expect listed(tab)
    == ["Order 1 store-55 store-56 store-57 store-58 store-59 store-60 store-61 store-62"]
}

test "what remains of an order is released and brought back, and its number isn't reused" {
  tab = tab_with_three_databases()
  tab.click("Release db-50")
  wait(11s)  // That release's Undo has gone by now.
  tab.click("Release order")
  expect listed(tab).is_empty() and tab.is_visible("Released order 1.")
  tab.click("Undo")
  expect listed(tab) == ["Order 1 db-49 db-51"]

  tab.click("Release order")
  tab.reload()
  ask_for(tab, "Web", 2)
  tab.click("Hold order")
  expect listed(tab) == ["Order 2 web-124 web-125"]
}

test "Undo brings back none of an order if one of its positions has been taken" {
  tab = tab_with_three_databases()
  tab.click(each("Release all", "Release order"))
  tab.click("Database")
  tab.type("Name", "other")
  tab.click("Hold D7 U39–41")
  tab.click("Undo")
  expect listed(tab) == ["other"]
  expect tab.is_visible(
    "None of order 1 came back. db-50 can't be held at D7 U39–41, because the hall has changed."
  )
}

test "after Release all, an order that can't come back stops no other hold" {
  tab = tab_with_three_databases()
  tab.click("Web")
  tab.click("Hold A2 U31")
  tab.type("How many", "2")
  tab.click("Hold order")
  tab.click("Release all")
  tab.click("Storage")
  tab.type("Name", "db-51")
  tab.click("Hold D1 U39–42")
  tab.click("Undo")
  expect listed(tab) == ["db-51", "web-124", "Order 2 web-125 web-126"]
}

test "Undo brings an order back whatever is in the form" {
  tab = tab_with_three_databases()
  tab.click("Release order")
  tab.type("How many", "")
  tab.type("Keep apart from", "db47")
  tab.press_in("Undo", "enter")
  expect listed(tab) == ["Order 1 db-49 db-50 db-51"]
}

test "a twin of an order's server is a single hold, and a server that comes back rejoins its order" {
  tab = tab_with_three_databases()
  tab.click("Place a twin of db-50")
  hold_best(tab)
  tab.click("Release db-49")
  tab.click("Undo")
  expect listed(tab) == ["Order 1 db-50 db-51 db-49", "db-52"]
  tab.click("Release order")
  expect listed(tab) == ["db-52"]
}

test "Release order spares a hold that has taken one of its names in another tab" {
  tab = tab_with_three_databases()
  unheard(tab, other => {
    other.click("Release db-50")
    other.click("Web")
    other.type("Name", "db-50")
    other.click("Hold A2 U31")
  })

  tab.click("Release order")
  expect listed(tab) == ["db-50"]
}

test "each name in the list is on one line, on a phone and a laptop" {
  set_time_limit(120s)
  tab = open_tab("/")
  tab.resize(each(360, 1280), 800)
  ask_for(tab, "Web", 5, limit: "1")
  tab.type("Name", "www-london-north-001")
  tab.click("Hold order")
  line = tab.bounding_box(css(".hold:first-child small")).height
  expect tab.bounding_box(css(".hold:last-child strong")).height < 1.5 * line
  expect not tab.overflows_horizontally(css(".hold:last-child strong"))
  for at in 1..=4 {
    expect tab.bounding_box(css(".hold:last-child span:nth-child({at})")).height < 1.5 * line
  }

  expect not tab.overflows_horizontally(css(".hold-list"))
}

test "a limit counts only the servers of one order" {
  tab = open_tab("/")
  ask_for(tab, "Database", 9, limit: "2")
  tab.click("Hold order")
  expect work_order_rows(tab, ["Rack"]).count(it => it == "D7") == 2
  tab.type("How many", "1")
  expect (tab.value("Name"), tab.value(limit_field)) == ("db-58", "2")
  expect finalists(tab) == ["D7 U21–23", "B5 U29–31", "D4 U37–39"]
  tab.click("Hold D7 U21–23")
  expect tab.is_visible("Holding D7 U21–23 for db-58.")
}

test "an Undo that's refused can't be tried again" {
  tab = tab_with_web_servers(["A2 U31"])
  tab.click("Release web-124")
  tab.click("Hold A2 U31")
  tab.click("Undo")
  expect tab.is_visible("web-124 can't be held at A2 U31, because the hall has changed.")
  expect not tab.is_visible("Undo") and hold_names(tab) == ["web-125"]
}

test "Release order takes a server that came back unheard, and Release all leaves it" {
  tab = open_tab("/")
  ask_for(tab, "Web", 3)
  tab.click("Hold order")
  whole = tab.stored(:local, "holds")
  tab.click("Release web-125")
  wait(11s)  // That release's Undo has gone by now.
  unheard(tab, other => other.store(:local, "holds", whole))
  expect listed(tab) == ["Order 1 web-124 web-126"]
  if each(false, true) {
    tab.click("Release order")
    expect listed(tab).is_empty()
  } else {
    tab.click("Release all")
    expect tab.is_visible("Released 2 holds.") and listed(tab) == ["Order 1 web-125"]
    expect tab.texts(css(".hold small")) == ["A7 U5 · 250 W"]
  }
}
