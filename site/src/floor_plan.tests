import test_tabs { css, open_tab }

with test_tabs

test "each rack shows its positions, or the first check that it fails" {
  tab = open_tab("/")
  readings = tab.texts(css(".tile :is(.fits, .failure)"))
  expect readings.chunks(8).map(row => row.join(", ")) == [
    "Scattered, Shallow, Shallow, Scattered, Shallow, Shallow, Scattered, Shallow",
    "Scattered, Scattered, 3 positions, Power, Apart, 1 position, No ports, Scattered",
    "Weight, No ports, Weight, No ports, Power, Scattered, 7 positions, No ports",
    "Power, 9 positions, Power, 5 positions, Power, Scattered, 11 positions, 27 positions",
  ]
  expect ["#rack-30", "#rack-13", "#rack-25"].flat_map(id => tab.texts(css("{id} .rank")))
    == ["1", "2", "3"]
}

test "a small drawing has the position and the rival at their heights" {
  tab = open_tab("/")
  expect tab.attribute(css("#rack-13 [data-look=proposed]"), "y") == "4"
  expect tab.attribute(css("#rack-25 [data-look=proposed]"), "y") == "3"
  expect tab.attribute(css("#rack-12 [data-look=rival]"), "y") == "40"
}

test "cables to another rack are drawn, and stay once they're held" {
  tab = open_tab("/")
  expect tab.attribute(css(".trays path"), "d") == "M517 118 V105 H717 V118"
  tab.click("Hold B6 U36–38")
  expect tab.attribute(css(".trays .held"), "d") == "M521 118 V109 H721 V118"
}

test "a cable to another row crosses the aisle" {
  tab = open_tab("/")
  tab.click("GPU")
  tab.type("Keep apart from", "switch-d7")

  // The server is in D8, and its second route is to C6.
  expect tab.attribute(css(".trays path:last-of-type"), "d") == "M717 318 V305 H501 V205 H517 V218"
}

test "a rack that's ruled out can be opened to see why" {
  tab = open_tab("/")
  tab.click(css("#rack-12"))
  expect tab.texts(css("dialog .failed span")) == ["It would share this rack with db-15."]
  expect tab.texts(css("dialog [data-look=rival]")) == ["db-15"]
  expect tab.count(css("dialog .picker")) == 0
}

test "the hall can be explored while the form is unfinished" {
  tab = open_tab("/")
  tab.type("Height", "")
  tab.click(css("#rack-11"))
  expect tab.texts(css("dialog .reading"))
    == ["4,500 of 7,400 W", "4,500 of 5,000 W", "268 of 600 kg"]
}

test "a rack with too few free slots isn't called full" {
  tab = open_tab("/")
  tab.type("Height", "14")
  expect tab.texts(css("#rack-12 .failure")) == ["Too few slots"]
  tab.click(css("#rack-12"))
  expect tab.texts(css("dialog .failed:first-child :is(strong, span)"))
    == ["Too few slots", "13U is free in all, and it needs 14U."]
}
