// What the page says while the browser won't save the holds.
import json
import random
import test_tabs { BrowserTab, css, open_tab, wait }
import ./saved { Saved }
import ./steps { ask_for, hold_best, hold_names, rename }

with test_tabs

const warning = "Your latest changes to the holds aren't saved. A reload will lose them."

fn is_warned(tab: BrowserTab) -> Bool { tab.has_text(css(".hold-list"), warning) }

test "a hold that can't be saved still counts, the page says so, and the next save keeps it" {
  tab = open_tab("/")
  tab.set_storage_full(true)
  tab.click("Hold D7 U39–41")
  expect tab.has_text(css(".hold-list"), "Your latest changes to the holds aren't saved.")
  expect tab.texts(css(".position"))[0] == "B6 U36–38"
  tab.set_storage_full(false)
  tab.click("Hold B6 U36–38")
  tab.reload()
  expect hold_names(tab) == ["db-49", "db-50"]
}

test "the list says that its changes aren't saved, until they are" {
  set_time_limit(120s)
  tab = open_tab("/")
  tab.set_storage_full(true)
  tab.click("Web")
  tab.click("Hold A2 U31")
  wait(1m)  // The toasts have gone by now.
  if tab.is_visible("Dismiss") { tab.click("Dismiss") }
  ask_for(tab, "Storage", 8)
  tab.click("Hold order")
  expect is_warned(tab) and tab.has_text(css(".results"), warning)

  tab.click("Release web-124")
  tab.set_storage_full(false)
  expect is_warned(tab)
  rename(tab, "store-58", "nas-04")
  expect not tab.has_text(css("body"), warning)
  tab.reload()
  expect tab.count(css(".hold")) == 8 and tab.is_visible("Release nas-04")
}

test "an empty list says so too, and on a phone nothing covers Undo" {
  set_time_limit(120s)
  tab = open_tab("/")
  tab.resize(390, 700)
  tab.click("Web")
  tab.click("Hold A2 U31")
  tab.set_storage_full(true)
  tab.click("Release web-124")
  expect tab.count(css(".hold")) == 0 and is_warned(tab)

  // Asking for a box moves the test to Chromium, which won't click a button that's covered.
  undo = tab.bounding_box("Undo")
  expect undo.y + undo.height <= 700.0
  tab.click("Undo")
  expect tab.count(css(".hold")) == 1
}

type Deed = hold | hold_order | rename | release | release_and_undo | release_all | reload

fn Deed.play(self, tab: BrowserTab, new_name: Str) {
  first = hold_names(tab).first()
  match (self, first) {
    (:reload, _) => tab.reload()
    (:rename, some(name)) => rename(tab, name, new_name)
    (:release, some(name)) => tab.click("Release {name}")
    (:release_and_undo, some(name)) => {
      tab.click("Release {name}")
      tab.click("Undo")
    }
    (:release_all, _) if tab.is_visible("Release all") => tab.click("Release all")
    else => {
      tab.type("Name", new_name)
      tab.type("How many", if self == :hold_order { "2" } else { "1" })
      if self == :hold_order { tab.click("Hold order") } else { hold_best(tab) }
    }
  }
}

// Opening tabs is slow, so this has a few long sessions in place of many generated ones.
test "whatever is done, the list warns just while its latest change didn't reach storage" {
  set_time_limit(120s)
  var dice = random.new(each(1, 2, 3))
  tab = open_tab("/")
  for number in 0..20 {
    (deed, is_full) = (Deed.all[dice.below(Deed.all.size)], dice.below(2) == 0)
    tab.set_storage_full(is_full)
    deed.play(tab, "new-{number}-1")
    wait(1m)
    if tab.is_visible("Dismiss") { tab.click("Dismiss") }
    saved = json.decode<Saved>(tab.stored(:local, "holds") else "\{}")
    is_as_stored = hold_names(tab).sorted() == saved.holds.map(it => it.server.name).sorted()
    expect is_as_stored or is_warned(tab)

    // Undo can put back just what's stored, which leaves nothing to save.
    if is_full and is_as_stored and deed == :release_and_undo { continue }
    expect is_warned(tab) == (is_full and deed != :reload)
  }
}

test "a tab that has stopped saving goes on saying so, since another has saved meanwhile" {
  (tab, other) = (open_tab("/"), open_tab("/"))
  tab.set_storage_full(true)
  tab.click("Hold D7 U39–41")
  tab.set_storage_full(false)
  other.click("Web")
  other.click("Hold A2 U31")
  expect hold_names(tab) == ["db-49"] and is_warned(tab) and not is_warned(other)
  tab.click("Hold B6 U36–38")
  expect hold_names(other) == ["web-124"] and is_warned(tab)
}
