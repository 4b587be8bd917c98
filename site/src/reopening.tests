// How saved holds open, though they're damaged, break a rule or came from an earlier page.
import test_tabs { css, open_tab }
import ./steps { ask_for, hold_best, hold_names, planned, rename, stored_holds }

with test_tabs

// The page saved this once it had orders, renames and serials.
const order_with_reserved_name = [
  `{"holds":[{"server":{"name":"web-125","height":1,"depth":600,"weight":11,"draw":250,`,
  `"copper":2,"fiber":0,"reach":3,"apart_from":["www-01"]},"rack":6,"slot":5,"cables":[`,
  `{"switch":6,"medium":"copper"},{"switch":6,"medium":"copper"}],"kind":"held","order":1,`,
  `"serial":1}],"set_aside":[],"last_order":1,"renames":[{"from":"web-124","to":"www-01",`,
  `"hold":{"serial":1,"rack":1,"slot":31}}],"last_serial":1}`,
].join("")

test "saved holds open with their order, their marks and the last order's number" {
  tab = open_tab("/")
  tab.store(:local, "holds", order_with_reserved_name)
  tab.reload()
  expect tab.texts(css(".order :is(h3, strong, small)"))
    == ["Order 1", "web-125", "A7 U5 · 250 W", "Apart from www-01"]
  rename(tab, "web-125", "www-01")
  expect tab.texts(css(".rename .problem"))
    == ["www-01 is reserved, because web-125 is kept apart from it."]
  tab.click("Cancel")

  ask_for(tab, "Web", 2)
  expect planned(tab) == ["web-124 at A2 U31", "web-126 at A7 U11"]
  tab.click("Hold order")
  expect tab.is_visible("Holding 2 servers as order 2.")
}

// An earlier version of the page saved this: gpu-43 in D8 and cabled to D7, and its twin in D7.
const twins_that_depend_on_d7 = [
  `{"holds":[{"server":{"name":"gpu-43","height":6,"depth":950,"weight":90,"draw":5600,`,
  `"copper":1,"fiber":4,"reach":5,"apart_from":[]},"rack":31,"slot":9,"cables":[`,
  `{"switch":30,"medium":"copper"},{"switch":30,"medium":"fiber"},{"switch":30,"medium":"fiber"},`,
  `{"switch":30,"medium":"fiber"},{"switch":30,"medium":"fiber"}],"kind":"held"},`,
  `{"server":{"name":"gpu-44","height":6,"depth":950,"weight":90,"draw":5600,`,
  `"copper":1,"fiber":4,"reach":5,"apart_from":["gpu-43"]},"rack":30,"slot":24,"cables":[`,
  `{"switch":28,"medium":"copper"},{"switch":21,"medium":"fiber"},{"switch":21,"medium":"fiber"},`,
  `{"switch":21,"medium":"fiber"},{"switch":21,"medium":"fiber"}],"kind":"held"}],"set_aside":[]}`,
].join("")

test "a saved twin that would fail with its original is left out until it's discarded" {
  tab = open_tab("/")
  tab.store(:local, "holds", twins_that_depend_on_d7)
  tab.reload()
  expect hold_names(tab) == ["gpu-43"]
  expect tab.texts(css(".left-out li")) == ["gpu-44 at D7 U24–29"]

  tab.click("Place a twin of gpu-43")
  tab.click("Hold D2 U13–18")
  tab.reload()
  expect tab.texts(css(".left-out li")) == ["gpu-44 at D7 U24–29"]

  tab.click("Discard these holds")
  tab.reload()
  expect hold_names(tab) == ["gpu-43", "gpu-44"] and tab.count(css(".left-out")) == 0
}

test "saved holds that have been tampered with are left out, and the page says so" {
  tab = open_tab("/")
  tab.click("Hold D7 U39–41")
  expect tab.count(css(".hold-list .alert")) == 0
  text = stored_holds(tab)
  tab.store(:local, "holds", each(text.replace(`"draw":900`, `"draw":9251`), "nonsense"))
  tab.reload()
  expect tab.count(css(".hold")) == 0 and tab.count(css(".hold-list .alert")) == 1
}

test "a saved hold that breaks a rule takes no other with it, then or at the next save" {
  tab = open_tab("/")
  tab.click("Hold D7 U39–41")
  tab.click("Hold B6 U36–38")
  text = stored_holds(tab)
  tab.store(:local, "holds", text.replace(`"slot":39`, `"slot":1`))
  tab.reload()
  expect hold_names(tab) == ["db-50"] and tab.count(css(".hold-list .alert")) == 1
  tab.click("Hold D7 U39–41")
  tab.reload()
  expect hold_names(tab) == ["db-50", "db-49"]
}

test "saved text that can't be read is set aside whole, and the next save doesn't erase it" {
  tab = open_tab("/")
  tab.click("Hold D7 U39–41")
  tab.click("Hold B6 U36–38")
  text = stored_holds(tab)
  damaged = text.replace(`"slot":39`, `"slot":43`)
  tab.store(:local, "holds", damaged)
  tab.reload()
  expect tab.count(css(".hold")) == 0 and tab.count(css(".hold-list .alert")) == 1
  tab.click("Hold D7 U39–41")
  expect tab.stored(:local, "holds.unread") == damaged
}

test "a saved hold that's left out is named, and the next save doesn't erase it" {
  tab = open_tab("/")
  tab.click("Hold D7 U39–41")
  text = stored_holds(tab)
  tab.store(:local, "holds", text.replace(`"slot":39`, `"slot":1`))
  tab.reload()
  tab.click("Web")
  hold_best(tab)
  tab.reload()
  expect hold_names(tab) == ["web-124"]
  expect tab.texts(css(".hold-list .alert li")) == ["db-49 at D7 U1–3"]

  tab.click("Discard these holds")
  tab.reload()
  expect hold_names(tab) == ["web-124"] and tab.count(css(".hold-list .alert")) == 0
}
