import test_tabs { css, open_tab }

with test_tabs

test "the table lists positions by rank" {
  tab = open_tab("/")
  expect tab.texts(css("tbody tr:nth-child(2) td")) == [
    "2",
    "B6",
    "U36–38",
    "Wins back 1U",
    "3U",
    "950 W",
    "1 copper to B8, 2.6 m 2 fiber to B8, 2.6 m",
    "Inspect",
  ]
}

test "a row opens its own position, and not the rack's best" {
  tab = open_tab("/")
  tab.click("Inspect D2 U39–41")
  expect tab.texts(css("dialog .rail.lit")) == ["39", "40", "41"]
}

test "with no positions, there's no table" {
  tab = open_tab("/")
  expect tab.is_visible("Every position")
  tab.type("Height", "42")
  expect not tab.is_visible("Every position")
}
