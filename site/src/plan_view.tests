import test_tabs { css, open_tab }
import ./steps { ask_for, limit_field, planned }

with test_tabs

test "a plan gives each server's position and cables, and what the order comes to" {
  tab = open_tab("/")
  ask_for(tab, "Storage", 8)
  expect tab.texts(css(".headline")) == ["The plan places all 8 servers"]
  expect planned(tab) == [
    "store-55 at B5 U29–32", "store-56 at D1 U39–42", "store-57 at B7 U7–10",
    "store-58 at D2 U37–40", "store-59 at B3 U25–28", "store-60 at D4 U34–37",
    "store-61 at D2 U13–16", "store-62 at D2 U17–20",
  ]
  expect tab.texts(css(".cable-run"))[10..12] == ["1 copper to D5, 2.1 m", "2 fiber to D2, 2.7 m"]
  expect tab.texts(css(".totals dd")) == ["Wins back 6U", "5 of the 8 depend on D2"]
}

test "a limit of 2 spreads the order out, and marks nothing" {
  tab = open_tab("/")
  ask_for(tab, "Storage", 8)
  first_six = planned(tab)[..6]
  tab.type(limit_field, "2")
  expect planned(tab) == first_six + ["store-61 at C8 U9–12", "store-62 at D7 U18–21"]
  expect tab.texts(css(".cable-run"))[11] == "2 fiber to D7, 3.3 m"
  expect tab.texts(css(".totals dd"))[1] == "2 of the 8 depend on D2"
  expect tab.count(css(".marks")) == 0

  tab.type(limit_field, "1")
  expect tab.texts(css(".marks"))[2] == "store-55, store-56"
}

test "no single position can be held while there's a plan" {
  tab = open_tab("/")
  tab.type("How many", "2")
  expect tab.count(css(".finalist, .offer-table")) == 0
  tab.click(css("#rack-30"))
  expect tab.count(css("dialog .picker")) == 0
  tab.click("Close")

  tab.type(limit_field, "1")
  tab.type("How many", "1")
  expect tab.count(css(".finalist, .offer-table")) == 4 and tab.count(css(".plan")) == 0
  expect tab.texts(css(".headline")) == ["db-49 fits in 63 positions, in 7 racks"]
}

test "every one of 40 servers is listed" {
  tab = open_tab("/")
  ask_for(tab, "Web", 40)
  expect tab.texts(css(".server")) == List.filled_by(40, at => "web-{124 + at}")
}

test "each rack that gets a server is drawn, with its loads after the whole order" {
  tab = open_tab("/")
  ask_for(tab, "Storage", 8)
  expect tab.texts(css(".planned-rack h3"))
    == ["Rack B3", "Rack B5", "Rack B7", "Rack D1", "Rack D2", "Rack D4"]

  d2 = ".planned-rack:nth-child(5)"
  expect tab.texts(css("{d2} .gets")) == ["3 new servers"]
  expect tab.texts(css("{d2} [data-look=proposed]")) == ["store-58", "store-61", "store-62"]
  expect tab.texts(css("{d2} .rail.lit")).join(" ") == "13 14 15 16 17 18 19 20 37 38 39 40"
  expect tab.texts(css("{d2} .free")) == ["1U stranded", "1U stranded", "1U stranded"]
  loads: List<Text> = ["13,750 of 17,300 W", "13,750 of 17,300 W", "587 of 900 kg"]
  expect tab.texts(css("{d2} .reading")) == loads

  tab.click("Inspect D2")
  expect tab.count(css("dialog [data-look=proposed]")) == 3
  expect tab.texts(css("dialog h3")) == ["Why store-55 fits", "Load with 3 new servers"]
  expect tab.texts(css("dialog .reading")) == loads
}

test "the hall marks the racks that get a server, and the cables that leave them" {
  tab = open_tab("/")
  ask_for(tab, "Storage", 8)
  expect tab.texts(css(".tile:has(.planned) :is(.name, .planned)")).join(" ")
    == "B3 1 new B5 1 new B7 1 new D1 1 new D2 3 new D4 1 new"
  expect tab.count(css(".tile:not(.dimmed)")) == 6
  expect tab.count(css(".tile [data-look=proposed]")) == 8
  expect tab.count(css("#rack-25 [data-look=proposed]")) == 3
  expect tab.attribute(css("#rack-27 [data-look=proposed]"), "y") == "5"
  expect tab.attribute(css(".trays path:last-of-type"), "d") == "M317 318 V305 H117 V318"
}
