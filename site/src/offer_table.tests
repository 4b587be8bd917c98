import test_tabs { css, open_tab }
import ./presets { first_example }
import ./ranking
import ./sample_hall { sample_hall }

with test_tabs

test "the table lists positions by rank" {
  tab = open_tab("/")
  expect tab.texts(css("tbody tr:nth-child(2) td")) == [
    "2",
    "B6",
    "U36–38",
    "Wins back 1U",
    "3U",
    "950 W",
    "1 copper to B8, 2.6 m 2 fiber to B8, 2.6 m",
    "Inspect",
  ]
}

test "a row opens its own position, and not the rack's best" {
  tab = open_tab("/")
  tab.click("Inspect D2 U39–41")
  expect tab.texts(css("dialog .rail.lit")) == ["39", "40", "41"]
}

test "with no positions, there's no table" {
  tab = open_tab("/")
  expect tab.is_visible("Every position")
  tab.type("Height", "42")
  expect not tab.is_visible("Every position")
}

test "the table's pages have every position that the search found, each with its own figures" {
  offers = ranking.ranked_offers(sample_hall, first_example)
  expect offers.size == 63
  tab = open_tab("/")
  for number, page in offers.chunks(10).list() {
    if number > 0 { tab.click("Next page") }
    rows = tab.texts(css("tbody td")).chunks(8).map(cells => cells[1..5].join(" "))
    expect rows == page.map(it => {
      "{wording.position_of(it.machine)} {wording.stranding(it.strands)} {it.gap_size}U"
    })
  }
}
