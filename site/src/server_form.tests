import test_tabs { css, open_tab }
import ./steps { ask_for, limit_field }

with test_tabs

test "a preset fills the whole form" {
  tab = open_tab("/")
  tab.click("GPU")
  labels = ["Name", "Height", "Depth", "Weight", "Draw", "Copper", "Fiber", "Reach"]
  expect labels.map(label => tab.value(label))
    == ["gpu-43", "6", "950", "90", "5600", "1", "4", "5"]
  expect tab.count(css(".chip")) == 0
  expect tab.texts(css(".position")) == ["D7 U18–23", "D8 U9–14", "D2 U13–18"]
}

test "a half-filled form says what's wrong, and offers nothing" {
  tab = open_tab("/")
  tab.type("Draw", "")
  tab.type("Name", "DB-01")
  expect tab.texts(css(".problem"))
    == ["There's already a machine called db-01.", "Use a whole number from 0 to 30,000."]
  expect tab.texts(css(".headline")) == ["Finish describing the server"]
  expect tab.count(css(".position")) == 0

  tab.type("Draw", "900")
  tab.type("Name", "Ledger")
  expect tab.count(css(".problem")) == 0
  expect tab.texts(css(".headline")) == ["ledger fits in 63 positions, in 7 racks"]
}

test "a wrong count or limit is marked, and nothing can be held" {
  tab = open_tab("/")
  ask_for(tab, "Database", each(1, 3))
  expect tab.count(css("[aria-invalid=true]")) == 0
  for (label, typed, mended) in [
    (limit_field, "0", ""),
    (limit_field, "41", "40"),
    (limit_field, "two", " "),
    ("How many", "0", "1"),
    ("How many", "41", "40"),
    ("How many", "2.5", "2"),
    ("How many", "", "2"),
  ] {
    tab.type(label, typed)
    expect tab.attribute(label, "aria-invalid") == "true" and tab.count(css(".problem")) == 1
    expect tab.count(css(".results button")) == 0
    tab.type(label, mended)
    expect tab.count(css(".problem")) == 0 and tab.count(css(".results button")) > 0
  }
}

test "a preset or a twin resets the count and the limit, and a twin's limit is fixed at 1" {
  tab = open_tab("/")
  expect (tab.value("How many"), tab.value(limit_field)) == ("1", "")
  tab.click("Hold D7 U39–41")
  ask_for(tab, "Web", 5, limit: "0")
  if each(false, true) {
    tab.click("Place a twin of db-49")
    expect (tab.value("How many"), tab.value(limit_field)) == ("1", "1")
    expect tab.is_disabled(limit_field) and tab.count(css(".problem")) == 0
  }

  tab.click("Web")
  expect (tab.value("How many"), tab.value(limit_field)) == ("1", "")
  expect not tab.is_disabled(limit_field)
}

test "the order's two fields are level, even when the side panel scrolls or a label wraps" {
  set_time_limit(120s)
  tab = open_tab("/")
  tab.resize(each(1280, 320, 240), 500)
  if each(false, true) { tab.type("How many", "0") }
  expect tab.bounding_box(css("#count")).y == tab.bounding_box(css("#limit")).y
  expect tab.bounding_box(css("[for=count]")).height == tab.bounding_box(css("[for=name]")).height
}
