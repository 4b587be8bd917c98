import test_tabs { BrowserTab, css, open_tab }

with test_tabs

fn hold_best(tab: BrowserTab) { tab.click(css(".best header button")) }

fn marks(tab: BrowserTab) -> List<Text> { tab.texts(css(".chip")).map(chip => chip.cut(' ').0) }

fn tab_with_twin_form() -> BrowserTab {
  tab = open_tab("/")
  tab.click("Web")
  tab.click("Hold A2 U31")
  tab.click("Place a twin of web-124")
  tab
}

test "each twin is kept apart from those before it, until a preset is chosen" {
  tab = tab_with_twin_form()
  for _ in 0..3 { hold_best(tab) }
  expect tab.texts(css(".hold strong")) == ["web-124", "web-125", "web-126", "web-127"]
  expect tab.texts(css(".hold small"))[1..] == [
    "A7 U5 · 250 W", "Apart from web-124",
    "B2 U7 · 250 W", "Apart from web-124, web-125",
    "B5 U16 · 250 W", "Apart from web-124, web-125, web-126",
  ]
  expect tab.value("Name") == "web-128"
  expect marks(tab) == ["web-124", "web-125", "web-126", "web-127"]

  tab.click("Web")
  hold_best(tab)
  expect tab.count(css(".hold")) == 5 and marks(tab).is_empty()
}

test "without a twin, holding marks nothing" {
  tab = open_tab("/")
  tab.click("Web")
  for _ in 0..3 { hold_best(tab) }
  expect tab.texts(css(".hold small")) == ["A2 U31 · 250 W", "A7 U5 · 250 W", "A7 U11 · 250 W"]
  expect marks(tab).is_empty()
}
