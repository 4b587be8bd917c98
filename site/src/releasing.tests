// Which holds a release takes, even in a tab that's out of date.
import test_tabs { css, open_tab, wait }
import ./steps {
  ask_for, hold_names, hold_rows, listed, rename, stored_holds, tab_placing_gpu_twin,
  tab_with_three_databases, tab_with_web_servers, unheard,
}

with test_tabs

const none_released = "Nothing was released, because what you chose had already gone."

test "Release takes the hold in its row, and not one that has been given its name" {
  tab = tab_with_web_servers(["A2 U31", "A7 U5"])
  unheard(tab, other => {
    other.click("Release web-124")
    steps.rename(other, "web-125", "web-124")
  })

  button = each("Release web-124", "Release web-125", "Release all")
  tab.click(button)
  if button == "Release web-124" {
    expect hold_rows(tab) == ["web-124 at A7 U5 · 250 W"]
    expect tab.is_visible(none_released) and not tab.is_visible("Undo")
  } else {
    expect hold_rows(tab).is_empty() and tab.is_visible("Released web-124.")
    expect not tab.is_visible(none_released)
  }
}

test "a tab that hasn't heard of a rename releases the hold that it showed" {
  tab = tab_placing_gpu_twin()
  tab.click("Hold D2 U13–18")
  unheard(tab, other => rename(other, "gpu-43", "ml-01"))
  unheard(tab, other => rename(other, "gpu-44", "gpu-43"))
  tab.click("Release gpu-43")
  expect tab.is_visible("Released ml-01.")
  expect tab.texts(css(".hold small")) == ["D2 U13–18 · 5,600 W", "Apart from ml-01"]
}

test "Release spares a new hold that has the name, figures and position of one that has gone" {
  tab = tab_with_web_servers(["A2 U31", "A7 U5"])
  unheard(tab, other => {
    other.click("Release all")
    other.click("Web")
    other.click("Hold A2 U31")
  })

  tab.click(each("Release web-124", "Release all"))
  expect hold_rows(tab) == ["web-124 at A2 U31 · 250 W"] and tab.is_visible(none_released)
}

test "Release all leaves a hold that the tab hasn't shown yet" {
  tab = open_tab("/")
  tab.click("Hold D7 U39–41")
  tab.click("Hold B6 U36–38")
  unheard(tab, other => other.store(:local, "holds", stored_holds(tab).replace("db-50", "other")))
  tab.click("Release all")
  expect hold_rows(tab) == ["other at B6 U36–38 · 900 W"]
}

test "Release order takes a server that came back unheard, and Release all leaves it" {
  tab = open_tab("/")
  ask_for(tab, "Web", 3)
  tab.click("Hold order")
  whole = tab.stored(:local, "holds")
  tab.click("Release web-125")
  wait(11s)  // That release's Undo has gone by now.
  unheard(tab, other => other.store(:local, "holds", whole))
  expect listed(tab) == ["Order 1 web-124 web-126"]
  if each(false, true) {
    tab.click("Release order")
    expect listed(tab).is_empty()
  } else {
    tab.click("Release all")
    expect tab.is_visible("Released 2 holds.") and listed(tab) == ["Order 1 web-125"]
    expect tab.texts(css(".hold small")) == ["A7 U5 · 250 W"]
  }
}

test "Release order spares a hold that has taken one of its names in another tab" {
  tab = tab_with_three_databases()
  unheard(tab, other => {
    other.click("Release db-50")
    other.click("Web")
    other.type("Name", "db-50")
    other.click("Hold A2 U31")
  })

  tab.click("Release order")
  expect listed(tab) == ["db-50"]
}

test "Release order spares another order that got its number after the holds were erased" {
  tab = open_tab("/")
  ask_for(tab, "Web", 2)
  tab.click("Hold order")
  unheard(tab, other => {
    other.store(:local, "holds", none)
    ask_for(other, "GPU", 2)
    other.click("Hold order")
  })

  tab.click("Release order")
  expect hold_names(tab) == ["gpu-43", "gpu-44"] and tab.is_visible(none_released)
}
