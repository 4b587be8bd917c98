import test_tabs { BrowserTab, css, open_tab, wait }
import ./steps {
  ask_for, hold_details, hold_names, rename, tab_with_web_servers, unheard, work_order_rows,
}

with test_tabs

const field = "New name for web-124"
const gone = "Nothing was renamed, because web-124 has been released or given another name."

fn is_open(tab: BrowserTab) -> Bool { tab.count(css(".rename")) > 0 }

test "the list, the drawing and the work order give the new name, and the old one is free" {
  tab = tab_with_web_servers(["A2 U31"])
  rename(tab, "web-124", " WWW-Lon-01 ")
  if each(false, true) { tab.reload() }
  expect hold_names(tab) == ["www-lon-01"]
    and hold_details(tab) == ["A2 U31 · 250 W"]
    and not is_open(tab)

  tab.click("Download work order")
  expect tab.downloads()[0].text().lines()[1]
    == `www-lon-01,A2,31,1,600,11,250,"2 copper to A2, 1.0 m",,`
  tab.click("Web")
  expect tab.value("Name") == "web-124"

  tab.click(css("#rack-1"))
  expect tab.texts(css("dialog .unit[data-look=held]")) == ["www-lon-01"]
  tab.click("Machines in this rack")
  expect tab.is_visible("U31 · www-lon-01: 1U, 11 kg, 250 W")
}

test "a renamed server keeps its place in its order, through a release and Undo" {
  tab = open_tab("/")
  ask_for(tab, "Storage", 8)
  tab.click("Hold order")
  rename(tab, "store-58", "nas-04")
  order: List<Text> = [
    "store-55", "store-56", "store-57", "nas-04", "store-59", "store-60", "store-61", "store-62",
  ]
  expect tab.texts(css(".order h3")) == ["Order 1"] and tab.texts(css(".order strong")) == order
  expect hold_details(tab)[3] == "D2 U37–40 · 700 W"
  expect work_order_rows(tab, ["Name", "Order"]).has("nas-04|1")

  tab.click("Release order")
  expect hold_names(tab).is_empty()
  tab.click("Undo")
  expect tab.texts(css(".order strong")) == order
}

test "a name that's refused changes nothing, and the field stays open and says why" {
  tab = tab_with_web_servers(["A2 U31", "A7 U5"])
  saved = tab.stored(:local, "holds")
  refusals: List<(Text, Text)> = [
    ("", "Give the server a name."),
    ("web 1", "Use only the letters a to z, digits, dots, hyphens and underscores."),
    ("abcdefghijklmnopqrstu", "Use at most 20 characters."),
    ("DB-15", "There's already a machine called db-15."),
    ("switch-a2", "There's already a machine called switch-a2."),
    ("web-125", "There's already a machine called web-125."),
  ]
  tab.click("Rename web-124")
  for (typed, reason) in refusals {
    tab.type(field, typed)
    expect tab.count(css(".rename .problem")) == 0
    tab.click("Save")
    expect tab.texts(css(".rename .problem")) == [reason]
    expect tab.value(field) == typed and tab.is_focused(field)
  }

  tab.type(field, "WEB-124")
  tab.click("Save")
  expect not is_open(tab)

  tab.click("Rename web-124")
  tab.type(field, "spare")
  if each(false, true) { tab.press("escape") } else { tab.click("Cancel") }
  expect not is_open(tab) and tab.is_focused("Rename web-124")
  expect hold_names(tab) == ["web-124", "web-125"] and tab.stored(:local, "holds") == saved
}

test "renaming works whatever is in the form, whose Name stays as typed" {
  tab = tab_with_web_servers(["A2 U31"])
  tab.type("Height", "0")
  rename(tab, "web-124", "web-125")
  expect hold_names(tab) == ["web-125"]
  tab.type("Height", "1")
  expect tab.value("Name") == "web-125" and tab.attribute("Name", "aria-invalid") == "true"
  expect tab.is_visible("There's already a machine called web-125.")
  tab.type("Name", "web-124")
  expect tab.texts(css(".position"))[0] == "A7 U5"
}

// Types www-01 as web-124's new name, and saves it once another tab has taken these steps unheard.
fn tab_that_renamed_after(steps: fn(BrowserTab)) -> BrowserTab {
  tab = tab_with_web_servers(["A2 U31"])
  tab.click("Rename web-124")
  tab.type(field, "www-01")
  unheard(tab, steps)
  tab.click("Save")
  tab
}

test "nothing is renamed if another tab has released the hold unheard" {
  tab = tab_that_renamed_after(other => other.click("Release web-124"))
  expect tab.texts(css(".toast[data-kind=error]")).size == 1 and tab.is_visible(gone)
  tab.reload()
  expect hold_names(tab).is_empty()
}

test "nothing is renamed if another tab has renamed the hold and given its name to another" {
  tab = tab_that_renamed_after(other => {
    rename(other, "web-124", "other")
    other.click("Web")
    other.click("Hold A7 U5")
  })

  expect tab.is_visible(gone) and not is_open(tab) and hold_names(tab) == ["other", "web-124"]
}

test "when two tabs go for one name at the same time, the second is refused" {
  tab = tab_that_renamed_after(other => {
    other.click("Web")
    other.type("Name", "www-01")
    other.click("Hold A7 U5")
  })

  expect tab.texts(css(".rename .problem")) == ["There's already a machine called www-01."]
  expect hold_names(tab) == ["web-124", "www-01"]
}

test "a tab that hears that the hold has gone closes its field, and says so until it's read" {
  tab = tab_with_web_servers(["A2 U31"])
  tab.click("Rename web-124")
  other = open_tab("/")
  if each(false, true) { other.click("Release web-124") } else { rename(other, "web-124", "x") }
  wait(1m)
  expect tab.is_visible(gone) and not is_open(tab)
}

test "the field opens with the name selected, and the keyboard is enough" {
  tab = tab_with_web_servers(["A2 U31"])
  tab.press_in("Rename web-124", "enter")
  expect tab.value(field) == "web-124" and tab.is_focused(field)
  for key in ["n", "e", "w", "tab", "enter"] { tab.press(key) }
  expect hold_names(tab) == ["new"] and tab.is_focused("Rename new") and not tab.is_visible(gone)
}

test "the field and its reason fit a phone" {
  tab = tab_with_web_servers(["A2 U31"])
  tab.resize(360, 800)
  tab.tap("Rename web-124")
  tab.type(field, "switch-a2")
  tab.tap("Save")
  expect tab.count(css(".rename .problem")) == 1 and not tab.overflows_horizontally(css("html"))
  tab.type(field, "www-01")
  tab.tap("Save")
  expect hold_names(tab) == ["www-01"]
}

test "a name in a reason is on one line too" {
  tab = tab_with_web_servers(["A2 U31"])
  tab.resize(1280, 800)
  rename(tab, "web-124", "db-15")
  expect tab.bounding_box(css(".problem span", text: "db-15.")).height
    == tab.bounding_box(css(".problem span", text: "machine")).height
}
