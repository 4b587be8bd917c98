// A mark follows a rename, whether it's in a hold, in a form or awaiting Undo. history.tests tries
// the same rule on generated histories.
import test_tabs { css, open_tab }
import ./fixtures { hall_of, marking, plain_rack }
import ./renaming { Rename }
import ./saved { Saved }
import ./steps {
  finalists, hold_details, marks, marks_of_holds, release, rename, share_holds,
  tab_out_of_touch_with, tab_placing_gpu_twin, tab_placing_web_twin, tab_with_pair, undo, unheard,
}

with test_tabs

test "a twin stays apart from its renamed original, and not from the next with the old name" {
  tab = tab_placing_gpu_twin()
  tab.click("Hold D2 U13–18")
  rename(tab, "gpu-43", "ml-01")
  tab.reload()
  expect tab.texts(css(".hold small")).last() == "Apart from ml-01"
  expect marks_of_holds(tab) == ["gpu-44|ml-01", "ml-01|"]

  tab.click("Web")
  tab.type("Name", "gpu-43")
  tab.type("Draw", "50")  // That's all the power that D2 has left.
  tab.click(css("#rack-25"))
  expect tab.is_visible("Why gpu-43 fits")
}

test "the form's mark follows a hold that's renamed, in this tab or another" {
  tab = tab_placing_gpu_twin()
  renamer = if each(false, true) { tab } else { open_tab("/") }
  rename(renamer, "gpu-43", "spare")
  rename(renamer, "spare", "ml-01")
  expect tab.texts(css(".chip small")) == ["in D8"] and tab.value("Name") == "gpu-44"
  expect tab.texts(css(".position")) == ["D2 U13–18"]
  tab.click("Hold D2 U13–18")
  expect marks_of_holds(tab) == ["gpu-44|ml-01", "ml-01|"]
}

test "a name that was typed and not picked becomes a mark when its hold is renamed" {
  tab = tab_placing_gpu_twin()
  tab.click("GPU")
  tab.type("Keep apart from", "GPU-43")
  tab.press_in("Rename gpu-43", "enter")
  tab.type("New name for gpu-43", "ml-01")
  tab.press("enter")
  expect tab.texts(css(".chip small")) == ["in D8"] and tab.value("Keep apart from") == ""
  expect tab.texts(css(".position")) == ["D2 U13–18"] and tab.is_focused("Rename ml-01")
}

test "Undo brings a hold back apart from one that's been renamed since, in this tab or another" {
  tab = tab_placing_gpu_twin()
  tab.click("Hold D2 U13–18")
  tab.click("Release gpu-44")
  rename(if each(false, true) { tab } else { open_tab("/") }, "gpu-43", "ml-01")
  tab.click("Undo")
  expect marks_of_holds(tab) == ["gpu-44|ml-01", "ml-01|"]
}

test "a tab that hasn't heard of a rename still holds a server apart from the renamed one" {
  tab = tab_placing_gpu_twin()
  unheard(tab, other => rename(other, "gpu-43", "ml-01"))
  tab.click("Hold D2 U13–18")
  expect marks_of_holds(tab) == ["gpu-44|ml-01", "ml-01|"]
  expect tab.texts(css(".chip small")) == ["in D8", "in D2"]
}

test "a tab that hasn't heard of a rename still holds an order apart from the renamed one" {
  tab = tab_placing_web_twin()
  tab.type("How many", "2")
  unheard(tab, other => rename(other, "web-124", "www"))
  tab.click("Hold order")
  expect marks_of_holds(tab) == ["web-125|www", "web-126|www; web-125", "www|"]
}

test "Undo brings a twin back apart from its original, which came back first and was renamed" {
  tab = tab_with_pair()
  release(tab, "web-124")
  release(tab, "web-125")
  undo(tab, "web-124")
  rename(tab, "web-124", "www-01")
  undo(tab, "web-125")
  if each(false, true) { tab.reload() }
  expect hold_details(tab).last() == "Apart from www-01"
  expect marks_of_holds(tab) == ["web-125|www-01", "www-01|"]
  tab.click("Place a twin of www-01")
  expect finalists(tab) == ["B2 U7", "B5 U16", "B8 U3"]
}

test "a twin's form follows its original, which came back and was renamed while the tab was away" {
  tab = tab_placing_web_twin()
  other = tab_out_of_touch_with(tab)
  release(other, "web-124")
  share_holds(other, tab)
  undo(other, "web-124")
  rename(other, "web-124", "www-01")

  // The tab hears of both at once, as it does when Back returns to it.
  share_holds(other, tab)
  expect marks(tab) == ["www-01"]
    and tab.has_text(css(".headline"), "web-125 fits in 286 positions")
  tab.click(css("#rack-1"))
  expect tab.is_visible("Why web-125 can't go here")
}

test "a server that's placed again unheard is kept apart from its namesake, which was renamed" {
  tab = tab_placing_web_twin()
  before_release = tab.stored(:local, "holds")
  release(tab, "web-124")
  tab.type("Name", "web-124")
  tab.type("How many", "2")
  tab.type("Depth", "1000")  // That keeps the plan out of row A, where the namesake comes back.
  unheard(tab, other => {
    other.store(:local, "holds", before_release)
    rename(other, "web-124", "www-01")
  })

  // The second server's mark on the first stays, and the form's mark follows the rename too.
  tab.click("Hold order")
  expect marks_of_holds(tab) == ["web-124|www-01", "web-125|web-124; www-01", "www-01|"]
}

// The rest try the saved holds directly, with no page.
const base = hall_of([plain_rack, plain_rack, plain_rack])

test "names that were seen earlier follow their holds, even through a swap" {
  var saved = Saved { holds: [marking("old", [], 0), marking("b", [], 1)] }
  saved.rename(base, saved.holds[0], "a")
  seen = copy saved
  saved.rename(base, saved.holds[0], "spare")
  saved.rename(base, saved.holds[1], "a")
  saved.rename(base, saved.holds[0], "b")
  expect saved.since(seen).names_now(["a", "b", "spare", "old"]) == ["b", "a", "spare", "old"]
  expect Saved {}.since(seen).names_now(["a", "b"]) == ["a", "b"]
}

test "holds that were released together keep their marks on each other" {
  var saved = Saved { holds: [marking("a", [], 0), marking("b", ["a"], 1), marking("c", [], 2)] }
  released = saved.release_shown(base, saved.holds[..2].list())
  seen = copy saved
  saved.rename(base, saved.holds[0], "a")
  saved.rename(base, saved.holds[0], "c")
  expect saved.since(seen).with_marks_now(released, released) == released

  newcomer = saved.stamp([marking("a", [], 2, slot: 9)])
  saved.hold(base, newcomer)
  saved.rename(base, newcomer[0], "x")
  expect saved.since(seen).with_marks_now(released[1..], released) == released[1..]
}

test "a mark follows a server that's placed again, unless the first hold comes back too" {
  first = marking("a", [], 0)
  var saved = Saved { holds: [first] }, seen = copy saved
  _ = saved.release_shown(base, [first])
  if each(false, true) { seen = copy saved }
  again = saved.stamp([marking("a", [], 1)])
  saved.hold(base, again)
  saved.rename(base, again[0], "x")
  expect saved.since(seen).name_now("a") == "x"

  saved.hold(base, [first])
  expect saved.since(seen).name_now("a") == "a"
}

test "a mark follows a rename that an earlier page saved" {
  seen = Saved { holds: [marking("a", [], 0)] }
  saved = Saved { holds: [marking("x", [], 0)], renames: [Rename { from: "a", to: "x" }] }
  expect saved.since(seen).name_now("a") == "x"
}
