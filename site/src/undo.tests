// What Undo brings back, and when it's refused.
import test_tabs { css, open_tab }
import ./steps {
  hold_details, hold_names, listed, rename, tab_with_three_databases, tab_with_web_servers,
}

with test_tabs

test "releasing gives the positions back, and can be undone" {
  tab = open_tab("/")
  tab.click("Hold D7 U39–41")
  tab.click("Hold B6 U36–38")
  tab.click("Release all")
  expect tab.texts(css(".headline")) == ["db-51 fits in 63 positions, in 7 racks"]
  tab.click("Undo")
  expect hold_names(tab) == ["db-49", "db-50"]
}

test "Undo is refused if the position has been taken since" {
  tab = open_tab("/")
  tab.click("Hold D7 U39–41")
  tab.click("Release db-49")
  tab.click("Hold D7 U39–41")
  tab.click("Undo")
  expect hold_names(tab) == ["db-50"]
  expect tab.is_visible("db-49 can't be held at D7 U39–41, because the hall has changed.")
}

test "Undo is refused if a rename has taken the released name" {
  tab = tab_with_web_servers(["A2 U31", "A7 U5"])
  tab.click("Release web-125")
  rename(tab, "web-124", "web-125")
  tab.click("Undo")
  expect tab.is_visible("web-125 can't be held at A7 U5, because the hall has changed.")
  expect hold_names(tab) == ["web-125"] and hold_details(tab) == ["A2 U31 · 250 W"]
}

test "an Undo that's refused can't be tried again" {
  tab = tab_with_web_servers(["A2 U31"])
  tab.click("Release web-124")
  tab.click("Hold A2 U31")
  tab.click("Undo")
  expect tab.is_visible("web-124 can't be held at A2 U31, because the hall has changed.")
  expect not tab.is_visible("Undo") and hold_names(tab) == ["web-125"]
}

test "Undo brings back none of an order if one of its positions has been taken" {
  tab = tab_with_three_databases()
  tab.click(each("Release all", "Release order"))
  tab.click("Database")
  tab.type("Name", "other")
  tab.click("Hold D7 U39–41")
  tab.click("Undo")
  expect listed(tab) == ["other"]
  expect tab.is_visible(
    "None of order 1 came back. db-50 can't be held at D7 U39–41, because the hall has changed."
  )
}

test "after Release all, an order that can't come back stops no other hold" {
  tab = tab_with_three_databases()
  tab.click("Web")
  tab.click("Hold A2 U31")
  tab.type("How many", "2")
  tab.click("Hold order")
  tab.click("Release all")
  tab.click("Storage")
  tab.type("Name", "db-51")
  tab.click("Hold D1 U39–42")
  tab.click("Undo")
  expect listed(tab) == ["db-51", "web-124", "Order 2 web-125 web-126"]
}

test "Undo brings an order back whatever is in the form" {
  tab = tab_with_three_databases()
  tab.click("Release order")
  tab.type("How many", "")
  tab.type("Keep apart from", "db47")
  tab.press_in("Undo", "enter")
  expect listed(tab) == ["Order 1 db-49 db-50 db-51"]
}
