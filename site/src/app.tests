import test_tabs { css, open_tab }
import ./steps { ask_for }

with test_tabs

test "the first visit already shows a search" {
  tab = open_tab("/")
  expect tab.texts(css(".headline")) == ["db-49 fits in 63 positions, in 7 racks"]
  expect tab.texts(css(".position")) == ["D7 U39–41", "B6 U36–38", "D2 U37–39"]
}

test "the page and a rack's dialog fit a phone, a tablet and a laptop" {
  tab = open_tab("/")
  width = each(360, 800, 1280)
  tab.resize(width, 800)
  expect not tab.overflows_horizontally(css("html"))
  tab.click("Inspect D7")
  expect not tab.overflows_horizontally(css("dialog"))
}

test "a plan with long lists of marks, and its order, fit a phone and a laptop" {
  set_time_limit(120s)
  tab = open_tab("/")
  tab.resize(each(360, 1280), 800)
  ask_for(tab, "Web", 40, limit: "1")
  tab.type("Name", "a-server-with-a-name")
  tab.type("Copper", "0")
  expect not tab.overflows_horizontally(css("html"))
  (panel, marks) = (tab.bounding_box(css(".plan")), tab.bounding_box(css("tr:last-child .marks")))
  expect marks.x + marks.width <= panel.x + panel.width

  tab.click("Lower “How many” to 27")
  tab.click("Hold order")
  expect tab.count(css(".hold")) == 27 and not tab.overflows_horizontally(css(".hold-list"))
}

test "a toast that quotes a long word fits a phone" {
  tab = open_tab("/")
  tab.resize(360, 800)
  tab.type("Keep apart from", "db47".repeat(20))
  tab.press_in("Hold D7 U39–41", "enter")
  expect not tab.overflows_horizontally(css(".notices [data-kind=error]"))
}

test "random clicking and typing breaks nothing" {
  set_time_limit(120s)
  open_tab("/").run_random_steps(60)
}
