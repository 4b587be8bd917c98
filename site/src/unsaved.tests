// What the page says while the browser won't save the holds.
import test_tabs { BrowserTab, css, open_tab, wait }
import ./steps { ask_for, rename }

with test_tabs

const warning = "Your latest changes to the holds aren't saved. A reload will lose them."

fn is_warned(tab: BrowserTab) -> Bool { tab.has_text(css(".hold-list"), warning) }

test "the list says that its changes aren't saved, until they are" {
  set_time_limit(120s)
  tab = open_tab("/")
  tab.set_storage_full(true)
  tab.click("Web")
  tab.click("Hold A2 U31")
  wait(1m)  // The toasts have gone by now.
  if tab.is_visible("Dismiss") { tab.click("Dismiss") }
  ask_for(tab, "Storage", 8)
  tab.click("Hold order")
  expect is_warned(tab)

  tab.click("Release web-124")
  tab.set_storage_full(false)
  expect is_warned(tab)
  rename(tab, "store-58", "nas-04")
  expect not tab.has_text(css("body"), warning)
  tab.reload()
  expect tab.count(css(".hold")) == 8 and tab.is_visible("Release nas-04")
}

test "an empty list says so too, and on a phone nothing covers Undo" {
  set_time_limit(120s)
  tab = open_tab("/")
  tab.resize(390, 700)
  tab.click("Web")
  tab.click("Hold A2 U31")
  tab.set_storage_full(true)
  tab.click("Release web-124")
  expect tab.count(css(".hold")) == 0 and is_warned(tab)

  // Asking for a box moves the test to Chromium, which won't click a button that's covered.
  undo = tab.bounding_box("Undo")
  expect undo.y + undo.height <= 700.0
  tab.click("Undo")
  expect tab.count(css(".hold")) == 1
}
