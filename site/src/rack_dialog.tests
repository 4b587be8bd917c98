import test_tabs { css, open_tab }

with test_tabs

test "a rack's checks are given with their figures" {
  tab = open_tab("/")
  tab.click("Inspect D7")
  expect tab.texts(css(".switch-ports")) == ["Its switch has 15 copper and 17 fiber ports free."]
  expect tab.texts(css("dialog .checks span")) == [
    "17U is free in all, and it needs 3U.",
    "The longest gap is 12U, and it needs 3U.",
    "The rack takes 1,100 mm, and it needs 800 mm.",
    "The rack can bear 542 kg more, and it weighs 36 kg.",
    "With a feed down, 9,250 W is spare, and it draws 900 W.",
    "16 copper and 17 fiber ports are free within 3 m of U39, and it needs 1 copper and 2 fiber.",
    "Nothing that it's kept apart from is in the way.",
  ]
  tab.click("Close")
  expect tab.count(css("dialog")) == 0
}

test "any position in the rack can be chosen and held" {
  tab = open_tab("/")
  tab.click("Inspect D7")
  expect tab.count(css("dialog option")) == 11
  tab.type("Position", "U20–22: Strands 1U")
  expect tab.texts(css("dialog .rail.lit")) == ["20", "21", "22"]
  expect tab.texts(css(".cabling")) == ["1 copper to D7, 1.5 m · 2 fiber to D7, 1.5 m"]
  tab.click("Hold here")
  expect tab.count(css("dialog")) == 0
  expect tab.texts(css(".hold small"))[0] == "D7 U20–22 · 900 W"
  tab.click("Inspect D7")
  expect tab.texts(css(".switch-ports")) == ["Its switch has 14 copper and 15 fiber ports free."]
}

test "the dialog follows a hold that another tab makes while it's open" {
  (first, second) = (open_tab("/"), open_tab("/"))
  second.type("Name", "other")
  second.click("Inspect B6")
  expect second.count(css("dialog .picker")) == 1
  first.click("Hold B6 U36–38")
  expect second.count(css("dialog .picker")) == 0
  expect second.texts(css("dialog .failed strong")) == ["Scattered"]
  expect second.texts(css("dialog h3")) == ["Why other can't go here", "Load now"]
}

test "a rack opens at its best position, even after another was looked at" {
  tab = open_tab("/")
  tab.click("Inspect D2 U39–41")
  tab.click("Close")
  tab.click("Inspect D2")
  expect tab.texts(css("dialog .rail.lit")) == ["37", "38", "39"]
}

test "a hold is drawn as a rival of the server that it named" {
  tab = open_tab("/")
  tab.click("Hold D7 U39–41")
  tab.click("Place a twin of db-49")
  tab.click("Hold B6 U36–38")
  tab.click("Release db-49")
  tab.click("Database")
  tab.type("Name", "db-49")
  tab.click(css("#rack-13"))
  expect tab.texts(css("dialog [data-look=rival]")) == ["db-50"]
}

test "a machine's weight and draw can be found with the keyboard" {
  tab = open_tab("/")
  tab.press_in("Inspect D7", "enter")
  tab.press_in("Machines in this rack", "enter")
  expect tab.has_text(css("dialog"), "gpu-40: 4U, 48 kg, 2,000 W")
}

test "no tooltip says anything that only a mouse can find" {
  tab = open_tab("/")
  tab.click("Hold D7 U39–41")
  tab.click(css("#rack-{each(0, 17, 30)}"))
  tab.press_in("Machines in this rack", "enter")

  // A button shows its tip when it has the focus. Any other is on a machine in a rack's drawing.
  expect tab.count(css("[data-tip]:not(button, .unit)")) == 0
  names = tab.texts(css("dialog .unit:not([data-look=proposed])"))
  expect not names.is_empty()
  for name in names {
    tip = tab.attribute(css("dialog .unit", text: name), "data-tip") else panic("it has a tip")
    expect tab.has_text(css("dialog"), tip)
  }
}
