import test_tabs { css, open_tab }

with test_tabs

test "the first visit already shows a search" {
  tab = open_tab("/")
  expect tab.texts(css(".headline")) == ["db-49 fits in 63 positions, in 7 racks"]
  expect tab.texts(css(".position")) == ["D7 U39–41", "B6 U36–38", "D2 U37–39"]
}
