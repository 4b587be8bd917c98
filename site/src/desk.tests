import test_tabs { BrowserTab, css, open_tab }
import ./steps {
  ask_for, hold_best, hold_names, hold_rows, limit_field, mark, marks, planned,
  tab_placing_web_twin, unheard, work_order_rows,
}

with test_tabs

test "each twin is kept apart from those before it, until a preset is chosen" {
  tab = tab_placing_web_twin()
  for _ in 0..3 { hold_best(tab) }
  expect hold_names(tab) == ["web-124", "web-125", "web-126", "web-127"]
  expect tab.texts(css(".hold small"))[1..] == [
    "A7 U5 · 250 W", "Apart from web-124",
    "B2 U7 · 250 W", "Apart from web-124, web-125",
    "B5 U16 · 250 W", "Apart from web-124, web-125, web-126",
  ]
  expect tab.value("Name") == "web-128"
  expect marks(tab) == ["web-124", "web-125", "web-126", "web-127"]

  tab.click("Web")
  hold_best(tab)
  expect tab.count(css(".hold")) == 5 and marks(tab).is_empty()
}

test "without a twin, holding marks nothing" {
  tab = open_tab("/")
  tab.click("Web")
  for _ in 0..3 { hold_best(tab) }
  expect tab.texts(css(".hold small")) == ["A2 U31 · 250 W", "A7 U5 · 250 W", "A7 U11 · 250 W"]
  expect marks(tab).is_empty()
}

// All that can be done to a twin's form, with the marks that it should have two holds later.
table Interlude | marks: Str {
  rename        | "web-124 edge-1 edge-2"
  change_figure | "web-124 web-125 web-126"
  mark_another  | "web-124 db-01 web-125 web-126"
  remove_mark   | "web-125 web-126"
  release       | "web-124 web-125 web-126"
  undo_release  | "web-124 web-125 web-126"
  reuse_name    | "web-124 web-125"
  start_again   | "web-124 web-125 web-126"
  choose_preset | ""
  reload        | "db-15"
}

fn Interlude.play(self, tab: BrowserTab) {
  match self {
    :rename => tab.type("Name", "Edge-1")
    :change_figure => tab.type("Height", "2")
    :mark_another => { mark(tab, "db-01") }
    :remove_mark => tab.click("Remove: web-124")
    :release => tab.click("Release web-124")
    :undo_release => {
      tab.click("Release web-124")
      tab.click("Undo")
    }
    :reuse_name => {
      tab.click("Release web-124")
      tab.type("Name", "web-124")
    }
    :start_again => tab.click("Place a twin of web-124")
    :choose_preset => tab.click("Web")
    :reload => tab.reload()
  }
}

test "whatever is done to a twin's form, it marks each hold until it's replaced" {
  set_time_limit(120s)
  interlude = Interlude.all[each(0..Interlude.all.size)]
  tab = tab_placing_web_twin()
  interlude.play(tab)
  tab.click(css(".best .side button"))
  tab.click("Hold here")
  hold_best(tab)
  expect marks(tab).join(" ") == interlude.marks
}

test "a twin that's refused isn't marked, and the next one is" {
  tab = tab_placing_web_twin()
  unheard(tab, other => {
    other.click("Web")
    other.type("Name", "other")
    other.click("Hold A7 U5")
  })

  tab.click("Hold A7 U5")
  expect hold_names(tab) == ["web-124", "other"] and marks(tab) == ["web-124"]
  hold_best(tab)
  expect marks(tab) == ["web-124", "web-125"]
}

test "a mark that a hold added can be removed, and stays removed" {
  tab = tab_placing_web_twin()
  tab.click("Hold A7 U5")
  tab.click("Remove: web-125")
  tab.click("Hold A7 U11")
  expect marks(tab) == ["web-124", "web-126"]
}

fn refusal(typed: Str) -> Text {
  "Nothing was held. In “Keep apart from”, pick a machine or clear “{typed}”."
}

test "a mistyped rival stops Hold until it's mended" {
  tab = open_tab("/")
  tab.click("Database")
  tab.type("Keep apart from", "db47")
  if each(false, true) {
    tab.click("Inspect D7")
    tab.click("Hold here")
    expect tab.is_visible(refusal("db47"))
    tab.click("Close")
  } else {
    tab.click("Hold D7 U39–41")
  }

  expect tab.count(css(".hold")) == 0 and tab.is_visible(refusal("db47"))
  tab.type("Keep apart from", "db-47")
  expect tab.has_text(css(".headline"), "db-49 fits in 28 positions")
  tab.click("Hold B5 U7–9")
  expect tab.texts(css(".hold :is(strong, small)"))
    == ["db-49", "B5 U7–9 · 900 W", "Apart from db-47"]
}

test "Hold goes by what the field shows, however the text came to be there" {
  set_time_limit(120s)
  tab = tab_placing_web_twin()
  tab.type("Keep apart from", each("  ", "db-4", "db-47, db-48", " WEB-124 "))
  match each("leave", "enter", "unmark") {
    "enter" => tab.press("enter")
    "unmark" => tab.press_in("Remove: web-124", "enter")
    else => tab.press("tab")
  }

  shown = tab.value("Keep apart from").trim()
  hold_best(tab)
  expect tab.count(css(".hold")) == if shown is "" | "WEB-124" { 2 } else { 1 }
  expect tab.is_visible(refusal(shown)) == (tab.count(css(".hold")) == 1)
  expect marks(tab).has("web-125") == (tab.count(css(".hold")) == 2)
}

test "a typed name stops Hold once that hold is released, but doesn't stop Undo" {
  tab = open_tab("/")
  tab.click("Hold D7 U39–41")
  tab.type("Keep apart from", "db-49")
  tab.press_in("Release db-49", "enter")
  tab.click("Hold B6 U36–38")
  expect tab.count(css(".hold")) == 0 and tab.is_visible(refusal("db-49"))
  tab.click("Undo")
  expect hold_names(tab) == ["db-49"]
}

test "a preset empties the text that wasn't picked" {
  tab = open_tab("/")
  tab.type("Keep apart from", "db-47")
  tab.click("Web")
  expect tab.value("Keep apart from") == ""
  expect tab.has_text(css(".headline"), "web-124 fits in 301 positions")
  tab.click("Hold A2 U31")
  expect tab.texts(css(".hold small")) == ["A2 U31 · 250 W"]
}

test "placing a twin empties the text that wasn't picked" {
  set_time_limit(120s)
  tab = tab_placing_web_twin()
  tab.type("Keep apart from", each("db-47", "db47"))
  tab.click("Place a twin of web-124")
  expect tab.value("Keep apart from") == ""
  hold_best(tab)
  expect tab.texts(css(".hold small")).last() == "Apart from web-124"
}

test "an order skips names that are taken, and waits for a mistyped rival" {
  tab = open_tab("/")
  tab.click("Web")
  tab.type("Name", "web-125")
  tab.click("Hold A2 U31")
  ask_for(tab, "Web", 3)
  expect planned(tab) == ["web-124 at A7 U5", "web-126 at A7 U11", "web-127 at B2 U7"]

  tab.type("Keep apart from", "db47")
  tab.press_in("Hold order", "enter")
  expect tab.count(css(".hold")) == 1 and tab.is_visible(refusal("db47"))

  tab.type("Keep apart from", "")
  tab.press_in("Hold order", "enter")
  expect tab.is_visible("Holding 3 servers as order 1.")
  expect tab.value("Name") == "web-128" and marks(tab).is_empty()
  expect work_order_rows(tab, ["Name", "Order"])
    == ["web-125|", "web-124|1", "web-126|1", "web-127|1"]
}

test "an order of twins is kept apart, and all of it is marked once it's held" {
  tab = tab_placing_web_twin()
  tab.type("How many", "3")
  expect tab.value(limit_field) == "1" and tab.is_disabled(limit_field)
  expect planned(tab) == ["web-125 at A7 U5", "web-126 at B2 U7", "web-127 at B5 U16"]
  expect tab.texts(css(".marks")).last() == "web-124, web-125, web-126"

  tab.click("Hold order")
  expect tab.texts(css(".hold small")).last() == "Apart from web-124, web-125, web-126"
  expect tab.value("Name") == "web-128"
  expect marks(tab) == ["web-124", "web-125", "web-126", "web-127"]

  tab.click("Web")
  expect (tab.value("How many"), tab.value(limit_field)) == ("1", "")
}

test "an order is held just as it's shown, with a rival that was typed and not picked" {
  tab = open_tab("/")
  ask_for(tab, "Storage", 8, limit: each("", "2"))
  tab.type("Keep apart from", "db-01")
  (servers, cables) = (planned(tab), tab.texts(css(".cable-run")))
  tab.press_in("Hold order", "enter")
  expect tab.value("Name") == "store-63" and marks(tab).is_empty()

  tab.reload()
  expect hold_rows(tab) == servers.map(it => "{it} · 700 W")
  expect work_order_rows(tab, ["Name", "Cables", "Keep apart from"]).sorted()
    == List.filled_by(8, at => "store-{55 + at}|{cables[2 * at]}; {cables[2 * at + 1]}|db-01")
}

test "a double click holds one order" {
  tab = open_tab("/")
  ask_for(tab, "Web", 2)
  tab.double_click("Hold order")
  expect hold_names(tab) == ["web-124", "web-125"]
}
