import test_tabs { css, open_tab }

with test_tabs

test "the funnel shows how many racks each check leaves" {
  tab = open_tab("/")
  expect tab.texts(css(".funnel .left")) == ["32", "24", "19", "17", "12", "8", "7"]
  expect tab.texts(css(".funnel .lost")) == ["−8", "−5", "−2", "−5", "−4", "−1"]
}

test "when nothing fits, the nearest miss says what would have to change" {
  tab = open_tab("/")
  tab.click("GPU")
  tab.type("Draw", "13,301")
  expect tab.texts(css(".headline")) == ["There's no room for gpu-43"]
  expect tab.count(css(".finalist")) == 0
  expect tab.texts(css(".miss h3")) == ["Rack D8", "Rack D7", "Rack D2"]
  expect tab.texts(css(".miss:first-child .failed span"))
    == ["With a feed down, 13,300 W is spare, and it draws 13,301 W."]

  tab.type("Draw", "13,300")
  expect tab.texts(css(".headline")) == ["gpu-43 fits in 29 positions, in 1 rack"]
}
