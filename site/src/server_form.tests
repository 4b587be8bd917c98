import test_tabs { css, open_tab }
import ./steps { ask_for, hold_best, hold_names, limit_field, mark }

with test_tabs

test "a preset fills the whole form" {
  tab = open_tab("/")
  tab.click("GPU")
  labels = ["Name", "Height", "Depth", "Weight", "Draw", "Copper", "Fiber", "Reach"]
  expect labels.map(label => tab.value(label))
    == ["gpu-43", "6", "950", "90", "5600", "1", "4", "5"]
  expect tab.count(css(".chip")) == 0
  expect tab.texts(css(".position")) == ["D7 U18–23", "D8 U9–14", "D2 U13–18"]
}

test "a half-filled form says what's wrong, and offers nothing" {
  tab = open_tab("/")
  tab.type("Draw", "")
  tab.type("Name", "DB-01")
  expect tab.texts(css(".problem"))
    == ["There's already a machine called db-01.", "Use a whole number from 0 to 30,000."]
  expect tab.texts(css(".headline")) == ["Finish describing the server"]
  expect tab.count(css(".position")) == 0

  tab.type("Draw", "900")
  tab.type("Name", "Ledger")
  expect tab.count(css(".problem")) == 0
  expect tab.texts(css(".headline")) == ["ledger fits in 63 positions, in 7 racks"]
}

test "naming a machine to keep apart from takes its rack and its switch away" {
  tab = open_tab("/")
  tab.type("Keep apart from", "db-47")
  tab.click(css("[role=option]", text: "db-47 in D7"))
  expect tab.texts(css(".position")) == ["B6 U36–38", "D2 U37–39", "B3 U25–27"]
}

test "a machine's name counts once it's typed in full, even if it isn't picked" {
  tab = open_tab("/")
  tab.type("Keep apart from", "db-4")
  tab.click("Name")
  expect tab.texts(css(".unmatched")) == ["“db-4” doesn't count until you pick a machine."]
  tab.type("Keep apart from", "DB-47")
  tab.click("Name")
  expect tab.count(css(".unmatched")) == 0
  tab.click("Hold B6 U36–38")
  expect tab.texts(css(".hold small"))[1] == "Apart from db-15, db-47"
}

test "removing a chip gives its rack back" {
  tab = open_tab("/")
  mark(tab, "db-47")
  expect tab.texts(css(".position"))[0] == "B6 U36–38"
  tab.click("Remove: db-47")
  expect tab.texts(css(".position"))[0] == "D7 U39–41"
}

test "the search goes by what's left in the field after Escape" {
  tab = open_tab("/")
  tab.type("Keep apart from", "db-47")
  for _ in 0..each(1, 2) { tab.press("escape") }
  expect (tab.value("Keep apart from") == "") == (tab.texts(css(".position"))[0] == "D7 U39–41")
}

test "every machine that's marked is kept away from, however many there are" {
  tab = open_tab("/")
  for name in ["db-47", "db-18", "db-42"] { mark(tab, name) }

  // With db-15, they're in D7, B6, D2 and B5.
  expect tab.texts(css(".best dd")).last() == "db-15, db-18, db-42, db-47"
  for rack in [30, 13, 25, 12] { expect tab.texts(css("#rack-{rack} .failure")) == ["Apart"] }
}

test "a hold can be picked to keep apart from, and counts once if it's typed again" {
  tab = open_tab("/")
  tab.click("Hold D7 U39–41")
  tab.type("Keep apart from", "db-49")
  tab.click(css("[role=option]", text: "db-49 in D7"))
  tab.type("Keep apart from", "db-49")
  tab.click("Name")
  tab.click("Hold B6 U36–38")
  expect tab.texts(css(".hold small")).last() == "Apart from db-15, db-49"
}

test "a server that's kept apart from a switch isn't plugged into it" {
  tab = open_tab("/")
  expect tab.texts(css(".cable-run")).has("2 fiber to B8, 2.6 m")
  tab.type("Keep apart from", "switch-b8")
  expect tab.texts(css("[role=option]")) == ["switch-b8 in B8"]
  tab.click("Name")
  expect tab.texts(css(".best dd")).last() == "db-15, switch-b8"
  expect not tab.texts(css(".cable-run")).any(line => line.contains("to B8"))
}

test "Enter marks the machine whose whole name was typed, and not a hold with a longer one" {
  tab = open_tab("/")
  tab.click("Web")
  hold_best(tab)
  expect hold_names(tab) == ["web-124"]
  mark(tab, "web-12")
  expect tab.texts(css(".chip")) == ["web-12 in A1 ×"]
}

test "entering a name twice marks no other machine" {
  tab = open_tab("/")
  tab.click("Web")
  mark(tab, "web-10")
  tab.type("Keep apart from", "web-10")
  expect tab.is_visible("web-10 is already marked.")
  tab.press("enter")
  expect tab.texts(css(".chip")) == ["web-10 in A1 ×"]
}

test "a wrong count or limit is marked, and nothing can be held" {
  tab = open_tab("/")
  ask_for(tab, "Database", each(1, 3))
  expect tab.count(css("[aria-invalid=true]")) == 0
  for (label, typed, mended) in [
    (limit_field, "0", ""),
    (limit_field, "41", "40"),
    (limit_field, "two", " "),
    ("How many", "0", "1"),
    ("How many", "41", "40"),
    ("How many", "2.5", "2"),
    ("How many", "", "2"),
  ] {
    tab.type(label, typed)
    expect tab.attribute(label, "aria-invalid") == "true" and tab.count(css(".problem")) == 1
    expect tab.count(css(".results button")) == 0
    tab.type(label, mended)
    expect tab.count(css(".problem")) == 0 and tab.count(css(".results button")) > 0
  }
}

test "a preset or a twin resets the count and the limit, and a twin's limit is fixed at 1" {
  tab = open_tab("/")
  expect (tab.value("How many"), tab.value(limit_field)) == ("1", "")
  tab.click("Hold D7 U39–41")
  ask_for(tab, "Web", 5, limit: "0")
  if each(false, true) {
    tab.click("Place a twin of db-49")
    expect (tab.value("How many"), tab.value(limit_field)) == ("1", "1")
    expect tab.is_disabled(limit_field) and tab.count(css(".problem")) == 0
  }

  tab.click("Web")
  expect (tab.value("How many"), tab.value(limit_field)) == ("1", "")
  expect not tab.is_disabled(limit_field)
}

test "the order's two fields are level, even when the side panel scrolls or a label wraps" {
  set_time_limit(120s)
  tab = open_tab("/")
  tab.resize(each(1280, 320, 240), 500)
  if each(false, true) { tab.type("How many", "0") }
  expect tab.bounding_box(css("#count")).y == tab.bounding_box(css("#limit")).y
  expect tab.bounding_box(css("[for=count]")).height == tab.bounding_box(css("[for=name]")).height
}
