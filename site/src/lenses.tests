import test_tabs { css, open_tab }

with test_tabs

test "the stranded space adds up, and follows the holds" {
  tab = open_tab("/")
  tab.click("Stranded space")
  expect tab.texts(css(".summary")) == [
    "A spreadsheet would show 430U free, but typical servers could use only 148U. Of the rest, 122U is in odd slots, 142U has no power and 18U can't bear the weight.",
  ]
  expect tab.texts(css("#rack-30 .reading span")) == ["14U usable", "3U stranded"]
  tab.click("Hold D7 U39–41")
  expect tab.texts(css("#rack-30 .reading span")) == ["12U usable", "2U stranded"]
  expect tab.count(css("#rack-30 rect.stranded")) == 2
}

test "a drill puts each rack's load on the feed that's left" {
  tab = open_tab("/")
  tab.click("Feed A fails")
  expect tab.texts(css("#rack-26 :is(.percent, .limit)")) == ["95%", "of 11,000 W"]

  // D6's feed is fuller, at 98%, but it has 300 W left and A3's has 100 W.
  expect tab.texts(css(".summary strong")) == ["100 W"]
  tab.click("Feed B fails")
  expect tab.texts(css("#rack-26 :is(.percent, .limit)")) == ["60%", "of 17,300 W"]
  expect tab.texts(css(".summary")) == [
    "With feed B down, every rack stays up on feed A, holds included. The tightest is D5, with 100 W to spare.",
  ]
}

test "a hold can fill a feed to the last watt" {
  tab = open_tab("/")
  tab.type("Draw", "9250")
  tab.click("Hold D7 U39–41")
  tab.click("Feed A fails")
  expect tab.texts(css("#rack-30 .percent")) == ["100%"]
  expect tab.texts(css(".summary strong")) == ["0 W"]
}
