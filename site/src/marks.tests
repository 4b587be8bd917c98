// Picking, typing and removing marks in "Keep apart from".
import test_tabs { css, open_tab }
import ./fixtures { hall_with }
import ./steps {
  ask_for, hold_best, hold_names, mark, marks, planned, tab_placing_web_twin, work_order_rows,
}

with test_tabs

test "a whole name is suggested first, and the names that contain it still follow" {
  hall = hall_with(["old-db-1", "db-10", "mail", "db-1"])
  no_marks = Marks { names: [] }
  expect no_marks.suggestions(" DB-1 ", hall) == ["db-1", "old-db-1", "db-10"]
  expect no_marks.suggestions("db", hall) == ["old-db-1", "db-10", "db-1"]
}

test "a machine's name counts once it's typed in full, even if it isn't picked" {
  tab = open_tab("/")
  tab.type("Keep apart from", "db-4")
  tab.click("Name")
  expect tab.texts(css(".unmatched")) == ["“db-4” doesn't count until you pick a machine."]
  tab.type("Keep apart from", "DB-47")
  tab.click("Name")
  expect tab.count(css(".unmatched")) == 0
  tab.click("Hold B6 U36–38")
  expect tab.texts(css(".hold small"))[1] == "Apart from db-15, db-47"
}

test "removing a chip gives its rack back" {
  tab = open_tab("/")
  mark(tab, "db-47")
  expect tab.texts(css(".position"))[0] == "B6 U36–38"
  tab.click("Remove: db-47")
  expect tab.texts(css(".position"))[0] == "D7 U39–41"
}

test "the search goes by what's left in the field after Escape" {
  tab = open_tab("/")
  tab.type("Keep apart from", "db-47")
  for _ in 0..each(1, 2) { tab.press("escape") }
  expect (tab.value("Keep apart from") == "") == (tab.texts(css(".position"))[0] == "D7 U39–41")
}

test "a hold can be picked to keep apart from, and counts once if it's typed again" {
  tab = open_tab("/")
  tab.click("Hold D7 U39–41")
  tab.type("Keep apart from", "db-49")
  tab.click(css("[role=option]", text: "db-49 in D7"))
  tab.type("Keep apart from", "db-49")
  tab.click("Name")
  tab.click("Hold B6 U36–38")
  expect tab.texts(css(".hold small")).last() == "Apart from db-15, db-49"
}

test "Enter marks the machine whose whole name was typed, and not a hold with a longer one" {
  tab = open_tab("/")
  tab.click("Web")
  hold_best(tab)
  expect hold_names(tab) == ["web-124"]
  mark(tab, "web-12")
  expect tab.texts(css(".chip")) == ["web-12 in A1 ×"]
}

test "entering a name twice marks no other machine" {
  tab = open_tab("/")
  tab.click("Web")
  mark(tab, "web-10")
  tab.type("Keep apart from", "web-10")
  expect tab.is_visible("web-10 is already marked.")
  tab.press("enter")
  expect tab.texts(css(".chip")) == ["web-10 in A1 ×"]
}

fn refusal(typed: Str) -> Text {
  "Nothing was held. In “Keep apart from”, pick a machine or clear “{typed}”."
}

test "a mistyped rival stops Hold until it's mended" {
  tab = open_tab("/")
  tab.click("Database")
  tab.type("Keep apart from", "db47")
  if each(false, true) {
    tab.click("Inspect D7")
    tab.click("Hold here")
    expect tab.is_visible(refusal("db47"))
    tab.click("Close")
  } else {
    tab.click("Hold D7 U39–41")
  }

  expect tab.count(css(".hold")) == 0 and tab.is_visible(refusal("db47"))
  tab.type("Keep apart from", "db-47")
  expect tab.has_text(css(".headline"), "db-49 fits in 28 positions")
  tab.click("Hold B5 U7–9")
  expect tab.texts(css(".hold :is(strong, small)"))
    == ["db-49", "B5 U7–9 · 900 W", "Apart from db-47"]
}

test "Hold goes by what the field shows, however the text came to be there" {
  set_time_limit(120s)
  tab = tab_placing_web_twin()
  tab.type("Keep apart from", each("  ", "db-4", "db-47, db-48", " WEB-124 "))
  match each("leave", "enter", "unmark") {
    "enter" => tab.press("enter")
    "unmark" => tab.press_in("Remove: web-124", "enter")
    else => tab.press("tab")
  }

  shown = tab.value("Keep apart from").trim()
  hold_best(tab)
  expect tab.count(css(".hold")) == if shown is "" | "WEB-124" { 2 } else { 1 }
  expect tab.is_visible(refusal(shown)) == (tab.count(css(".hold")) == 1)
  expect marks(tab).has("web-125") == (tab.count(css(".hold")) == 2)
}

test "a typed name stops Hold once that hold is released, but doesn't stop Undo" {
  tab = open_tab("/")
  tab.click("Hold D7 U39–41")
  tab.type("Keep apart from", "db-49")
  tab.press_in("Release db-49", "enter")
  tab.click("Hold B6 U36–38")
  expect tab.count(css(".hold")) == 0 and tab.is_visible(refusal("db-49"))
  tab.click("Undo")
  expect hold_names(tab) == ["db-49"]
}

test "a preset empties the text that wasn't picked" {
  tab = open_tab("/")
  tab.type("Keep apart from", "db-47")
  tab.click("Web")
  expect tab.value("Keep apart from") == ""
  expect tab.has_text(css(".headline"), "web-124 fits in 301 positions")
  tab.click("Hold A2 U31")
  expect tab.texts(css(".hold small")) == ["A2 U31 · 250 W"]
}

test "placing a twin empties the text that wasn't picked" {
  set_time_limit(120s)
  tab = tab_placing_web_twin()
  tab.type("Keep apart from", each("db-47", "db47"))
  tab.click("Place a twin of web-124")
  expect tab.value("Keep apart from") == ""
  hold_best(tab)
  expect tab.texts(css(".hold small")).last() == "Apart from web-124"
}

test "an order skips names that are taken, and waits for a mistyped rival" {
  tab = open_tab("/")
  tab.click("Web")
  tab.type("Name", "web-125")
  tab.click("Hold A2 U31")
  ask_for(tab, "Web", 3)
  expect planned(tab) == ["web-124 at A7 U5", "web-126 at A7 U11", "web-127 at B2 U7"]

  tab.type("Keep apart from", "db47")
  tab.press_in("Hold order", "enter")
  expect tab.count(css(".hold")) == 1 and tab.is_visible(refusal("db47"))

  tab.type("Keep apart from", "")
  tab.press_in("Hold order", "enter")
  expect tab.is_visible("Holding 3 servers as order 1.")
  expect tab.value("Name") == "web-128" and marks(tab).is_empty()
  expect work_order_rows(tab, ["Name", "Order"])
    == ["web-125|", "web-124|1", "web-126|1", "web-127|1"]
}
