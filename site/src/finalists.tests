import test_tabs { css, open_tab }

with test_tabs

test "a finalist gives the rack's figures with the new server counted in" {
  tab = open_tab("/")
  expect tab.texts(css(".finalist:nth-child(2) dd")) == [
    "Fills its gap exactly",
    "6,450 of 7,400 W",
    "6,450 of 7,400 W",
    "388 of 600 kg",
    "800 of 900 mm",
    "1 copper to B8, 2.6 m",
    "2 fiber to B8, 2.6 m",
    "db-15",
  ]
}

test "each feed is shown with its own limit" {
  tab = open_tab("/")
  tab.click("Web")
  tab.type("Height", "11")
  tab.type("Depth", "1000")
  tab.type("Weight", "600")
  tab.type("Reach", "5")
  expect tab.texts(css(".position"))[0] == "D3 U21–31"
  expect tab.texts(css(".best .reading"))
    == ["10,750 of 17,300 W", "10,750 of 11,000 W", "868 of 900 kg"]
}

test "finalists say what they strand" {
  tab = open_tab("/")
  expect tab.texts(css(".cost")) == ["Wins back 1U", "Wins back 1U", "Wins back 1U"]
  tab.click("GPU")
  expect tab.texts(css(".cost")) == ["Strands nothing", "Strands nothing", "Strands 6U"]
}

test "the drawing has each machine and each gap in its own slots" {
  tab = open_tab("/")
  tab.click("GPU")
  rows = ["gpu-41", "gpu-42", "gpu-43"].map(name => {
    tab.attribute(css(".finalist:nth-child(2) .unit", text: name), "style") else ""
  })

  expect rows == ["grid-row: 39 / span 4;", "grid-row: 35 / span 4;", "grid-row: 29 / span 6;"]
  expect tab.texts(css(".finalist:nth-child(2) .rail.lit")) == ["9", "10", "11", "12", "13", "14"]
  expect tab.texts(css(".finalist:nth-child(2) .free")) == ["28U free"]
  expect tab.attribute(css(".finalist:nth-child(2) .free"), "style") == "grid-row: 1 / span 28;"
  expect tab.texts(css(".finalist:nth-child(3) .free"))
    == ["2U stranded", "1U stranded", "1U stranded", "5U stranded"]

  // D8 has no switch, so only its leads leave the rack.
  expect tab.count(css(".lead.leaves")) == 2 and tab.count(css(".lead.turns-in")) == 4
}

test "a gauge's bar is split into what's installed, what's held and the new server" {
  tab = open_tab("/")
  tab.click("GPU")
  tab.type("Draw", "1730")
  tab.click(css("#rack-31"))
  tab.click("Hold here")
  tab.type("Draw", "3460")
  tab.click(css("#rack-31"))
  widths = [1, 2, 3].map(part => {
    tab.attribute(css("dialog .gauge:first-child i:nth-child({part})"), "style") else ""
  })

  // D8's feeds carry 17,300 W each, and 4,000 W is installed.
  expect widths[0].starts_with("width: 23.12")
  expect widths[1..] == ["width: 10%;", "width: 20%;"]

  // The hold weighs 90 kg, and D8 bears 900 kg.
  expect tab.attribute(css("dialog .gauge:last-child i.held"), "style") == "width: 10%;"
}
