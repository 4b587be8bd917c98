// Marks that are in a form, or awaiting Undo, follow a rename whatever is released in between.
import test_tabs { css }
import ./steps {
  finalists, marks, marks_of_holds, release, rename, share_holds, tab_out_of_touch_with,
  tab_placing_web_twin, tab_with_pair, undo, unheard,
}

with test_tabs

test "Undo brings a twin back apart from its original, which came back first and was renamed" {
  tab = tab_with_pair()
  release(tab, "web-124")
  release(tab, "web-125")
  undo(tab, "web-124")
  rename(tab, "web-124", "www-01")
  undo(tab, "web-125")
  if each(false, true) { tab.reload() }
  expect tab.texts(css(".hold > small")).last() == "Apart from www-01"
  expect marks_of_holds(tab) == ["web-125|www-01", "www-01|"]
  tab.click("Place a twin of www-01")
  expect finalists(tab) == ["B2 U7", "B5 U16", "B8 U3"]
}

test "a twin's form follows its original, which came back and was renamed while the tab was away" {
  tab = tab_placing_web_twin()
  other = tab_out_of_touch_with(tab)
  release(other, "web-124")
  share_holds(other, tab)
  undo(other, "web-124")
  rename(other, "web-124", "www-01")

  // The tab hears of both at once, as it does when Back returns to it.
  share_holds(other, tab)
  expect marks(tab) == ["www-01"]
    and tab.has_text(css(".headline"), "web-125 fits in 286 positions")
  tab.click(css("#rack-1"))
  expect tab.is_visible("Why web-125 can't go here")
}

test "a server that's placed again unheard is kept apart from its namesake, which was renamed" {
  tab = tab_placing_web_twin()
  before_release = tab.stored(:local, "holds")
  release(tab, "web-124")
  tab.type("Name", "web-124")
  tab.type("How many", "2")
  tab.type("Depth", "1000")  // That keeps the plan out of row A, where the namesake comes back.
  unheard(tab, other => {
    other.store(:local, "holds", before_release)
    rename(other, "web-124", "www-01")
  })

  // The second server's mark on the first stays, and the form's mark follows the rename too.
  tab.click("Hold order")
  expect marks_of_holds(tab) == ["web-124|www-01", "web-125|web-124; www-01", "www-01|"]
}
