import test_tabs { css, open_tab }
import ./steps { ask_for, marks }

with test_tabs

test "the first visit already shows a search" {
  tab = open_tab("/")
  expect tab.texts(css(".headline")) == ["db-49 fits in 63 positions, in 7 racks"]
  expect tab.texts(css(".position")) == ["D7 U39–41", "B6 U36–38", "D2 U37–39"]
}

test "README.md's example runs as it's shown" {
  tab = open_tab("/")
  tab.click("Web")
  tab.type("Name", "shop-01")
  tab.type("Draw", "400")
  expect tab.texts(css(".headline")) == ["shop-01 fits in 284 positions, in 25 racks"]
  expect tab.texts(css(".funnel li:has(.lost) :is(.label, .lost)")) == ["Either feed", "−7"]
  expect tab.texts(css(".best :is(.position, .cost)")) == ["A2 U31", "Wins back 1U"]
  tab.click("Hold A2 U31")

  tab.click("Place a twin of shop-01")
  expect marks(tab) == ["shop-01"]
  expect tab.texts(css(".headline")) == ["shop-02 fits in 269 positions, in 24 racks"]
  tab.click(css("#rack-1"))
  expect tab.texts(css("dialog .failed span")) == ["It would share this rack with shop-01."]
  tab.click("Close")
  tab.click("Hold A7 U5")

  tab.click("Download work order")
  expect tab.downloads()[0].text().lines() == [
    "Name,Rack,Lowest slot,Height (U),Depth (mm),Weight (kg),Draw (W),Cables,Keep apart from,Order",
    `shop-01,A2,31,1,600,11,400,"2 copper to A2, 1.0 m",,`,
    `shop-02,A7,5,1,600,11,400,"2 copper to A7, 2.2 m",shop-01,`,
  ]
}

test "the page and a rack's dialog fit a phone, a tablet and a laptop" {
  tab = open_tab("/")
  width = each(360, 800, 1280)
  tab.resize(width, 800)
  expect not tab.overflows_horizontally(css("html"))
  tab.click("Inspect D7")
  expect not tab.overflows_horizontally(css("dialog"))
}

test "a plan with long lists of marks, and its order, fit a phone and a laptop" {
  set_time_limit(120s)
  tab = open_tab("/")
  tab.resize(each(360, 1280), 800)
  ask_for(tab, "Web", 40, limit: "1")
  tab.type("Name", "a-server-with-a-name")
  tab.type("Copper", "0")
  expect not tab.overflows_horizontally(css("html"))
  (panel, marks) = (tab.bounding_box(css(".plan")), tab.bounding_box(css("tr:last-child .marks")))
  expect marks.x + marks.width <= panel.x + panel.width

  tab.click("Lower “How many” to 27")
  tab.click("Hold order")
  expect tab.count(css(".hold")) == 27 and not tab.overflows_horizontally(css(".hold-list"))
}

test "a toast that quotes a long word fits a phone" {
  tab = open_tab("/")
  tab.resize(360, 800)
  tab.type("Keep apart from", "db47".repeat(20))
  tab.press_in("Hold D7 U39–41", "enter")
  expect not tab.overflows_horizontally(css(".notices [data-kind=error]"))
}

test "random clicking and typing breaks nothing" {
  set_time_limit(120s)
  open_tab("/").run_random_steps(60)
}
