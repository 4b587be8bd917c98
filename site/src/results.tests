import test_tabs { css, open_tab }
import ./steps { ask_for, hold_names, limit_field, planned }

with test_tabs

test "the funnel shows how many racks each check leaves" {
  tab = open_tab("/")
  expect tab.texts(css(".funnel .left")) == ["32", "24", "19", "17", "12", "8", "7"]
  expect tab.texts(css(".funnel .lost")) == ["−8", "−5", "−2", "−5", "−4", "−1"]
}

test "when nothing fits, the nearest miss says what would have to change" {
  tab = open_tab("/")
  tab.click("GPU")
  tab.type("Draw", "13,301")
  expect tab.texts(css(".headline")) == ["There's no room for gpu-43"]
  expect tab.count(css(".finalist")) == 0
  expect tab.texts(css(".miss h3")) == ["Rack D8", "Rack D7", "Rack D2"]
  expect tab.texts(css(".miss:first-child .failed span"))
    == ["With a feed down, 13,300 W is spare, and it draws 13,301 W."]

  tab.type("Draw", "13,300")
  expect tab.texts(css(".headline")) == ["gpu-43 fits in 29 positions, in 1 rack"]
}

test "a plan that falls short says what's in the way, and offers to ask for fewer" {
  tab = open_tab("/")
  ask_for(tab, "GPU", 6, limit: each("", "4"))
  four: List<Text> = [
    "gpu-43 at D7 U18–23",
    "gpu-44 at D8 U9–14",
    "gpu-45 at D2 U13–18",
    "gpu-46 at D8 U15–20",
  ]
  expect tab.texts(css(".headline")) == ["The plan places 4 of the 6 servers"]
  expect planned(tab) == four and tab.is_disabled("Hold order")
  expect tab.texts(css(".shortfall p")) == [
    "This plan has no position for gpu-47, so it can't be held.",
    "The servers are placed in turn, and another arrangement might fit more.",
  ]

  // The reasons count the four that were placed.
  expect tab.texts(css(".miss:last-child :is(h3, .failed span)"))
    == ["Rack D7", "With a feed down, 3,650 W is spare, and it draws 5,600 W."]

  tab.click("Lower “How many” to 4")
  expect tab.value("How many") == "4" and planned(tab) == four
  expect tab.count(css(".shortfall, .miss")) == 0
  expect tab.texts(css(".totals dd")) == ["Strands 20U", "3 of the 4 depend on D7"]
  tab.click("Hold order")
  expect hold_names(tab) == ["gpu-43", "gpu-44", "gpu-45", "gpu-46"]
}

test "the limit is named when it's what stops a plan" {
  tab = open_tab("/")
  ask_for(tab, "Database", 10, limit: "2")
  expect planned(tab).size == 9 and tab.texts(css(".server")).last() == "db-57"
  expect tab.texts(css(".shortfall p"))[0]
    == "This plan has no position for db-58, so it can't be held. The limit of 2 is in the way: 5 racks could otherwise take it."
  expect tab.texts(css(".miss .failed strong")) == ["Limit", "Limit", "Limit"]
  expect tab.texts(css("#rack-31 .failure")) == ["Limit"]

  tab.type(limit_field, "")
  expect planned(tab).size == 10 and tab.count(css(".shortfall")) == 0
}

test "a limit of 1 is named, and not the marks that it adds" {
  tab = open_tab("/")
  ask_for(tab, "GPU", 4, limit: "1")
  expect planned(tab) == ["gpu-43 at D7 U18–23", "gpu-44 at D8 U37–42", "gpu-45 at D2 U13–18"]
  expect tab.has_text(css(".shortfall"), "The limit of 1 is in the way")
  tab.click(css("#rack-31"))
  expect tab.texts(css("dialog .failed span"))
    == ["As many of the order as its limit allows already depend on this rack."]
}

test "an empty plan says what's in the way, and has no lower number to offer" {
  tab = open_tab("/")
  ask_for(tab, "GPU", 2, limit: "1")
  tab.type("Draw", "13,301")
  expect tab.texts(css(".headline")) == ["The plan places 0 of the 2 servers"]
  expect tab.texts(css(".shortfall > *"))
    == ["This plan has no position for gpu-43, so it can't be held."]
  expect tab.texts(css(".miss h3")) == ["Rack D8", "Rack D7", "Rack D2"]
  expect tab.count(css(".plan, .planned-rack")) == 0
}
