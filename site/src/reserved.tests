// A free name that a listed hold marks is kept for the server that had it.
import test_tabs { BrowserTab, css, open_tab }
import ./steps {
  ask_for, finalists, hold_details, hold_names, marks, marks_of_holds, planned, rename,
  stored_holds, tab_placing_gpu_twin, tab_with_pair, tab_with_web_servers, unheard,
}

with test_tabs

test "a released server's name isn't suggested for another, and no hold can be renamed to it" {
  tab = tab_with_pair()
  tab.click("Release web-124")
  tab.click("Web")
  expect tab.value("Name") == "web-126"
  tab.click("Hold B2 U7")
  for name in ["web-126", "web-125"] {
    rename(tab, name, " WEB-124 ")
    expect tab.texts(css(".rename .problem"))
      == ["web-124 is reserved, because web-125 is kept apart from it."]
    tab.click("Cancel")
  }

  rename(tab, "web-126", "mail-01")
  expect marks_of_holds(tab) == ["mail-01|", "web-125|web-124"]
}

test "an order, a twin and the next server skip a reserved name, which can still be typed" {
  tab = open_tab("/")
  tab.click("Web")
  tab.type("Name", "mx-2")
  tab.click("Hold A2 U31")
  tab.click("Place a twin of mx-2")
  tab.click("Hold A7 U5")
  tab.click("Release mx-2")
  tab.click("Web")
  tab.type("Name", "mx-1")
  tab.type("How many", "3")
  expect planned(tab) == ["mx-1 at A2 U31", "mx-4 at A7 U11", "mx-5 at B2 U7"]

  tab.type("How many", "1")
  tab.type("Name", "mx-2")
  expect finalists(tab) == ["A2 U31", "B2 U7", "B5 U16"]

  tab.type("Name", "mx-1")
  if each(false, true) {
    tab.click("Hold A2 U31")
    expect tab.value("Name") == "mx-4"
    tab.click("Place a twin of mx-1")
    expect tab.value("Name") == "mx-4"
  } else {
    tab.click("Release mx-3")
    tab.type("How many", "3")
    expect tab.texts(css(".plan .server")) == ["mx-1", "mx-2", "mx-3"]
  }
}

test "a server that's placed again as its twin's twin isn't apart from itself" {
  tab = tab_with_pair()
  tab.click("Release web-124")
  tab.click("Place a twin of web-125")
  tab.type("Name", "web-124")
  tab.click("Hold A2 U31")
  expect hold_details(tab)
    == ["A7 U5 · 250 W", "Apart from web-124", "A2 U31 · 250 W", "Apart from web-125"]
  expect marks_of_holds(tab) == ["web-124|web-125", "web-125|web-124"]
}

test "nor is the first of an order, though the others are apart from it" {
  tab = tab_with_pair()
  tab.click("Release web-124")
  tab.click("Place a twin of web-125")
  tab.type("Name", "web-124")
  tab.type("How many", "2")
  expect tab.texts(css(".marks")) == ["web-125", "web-124, web-125"]
  tab.click("Hold order")
  expect marks_of_holds(tab) == ["web-124|web-125", "web-125|web-124", "web-126|web-124; web-125"]
}

test "a hold that was saved apart from itself opens without that mark" {
  tab = tab_with_pair()
  text = stored_holds(tab)
  tab.store(:local, "holds", text.replace(`["web-124"]`, `["web-125","web-124"]`))
  tab.reload()
  expect marks_of_holds(tab) == ["web-124|", "web-125|web-124"] and tab.count(css(".left-out")) == 0
  rename(tab, "web-125", "mail-01")
  expect marks_of_holds(tab) == ["mail-01|web-124", "web-124|"]
}

// Leaves a twin in A7 that's apart from this name, which is free again.
fn reserve(tab: BrowserTab, name: Str) {
  tab.click("Web")
  tab.type("Name", name)
  tab.click("Hold A2 U31")
  tab.click("Place a twin of {name}")
  tab.type("Name", "twin")
  tab.click("Hold A7 U5")
  tab.click("Release {name}")
}

test "a suggested name that becomes reserved gives way to the next, and a typed one is held" {
  tab = open_tab("/")
  tab.click("Web")
  (is_typed, is_heard) = (each(false, true), each(false, true))
  if is_typed { tab.type("Name", "Web-124") }
  if is_heard {
    reserve(open_tab("/"), "web-124")
  } else {
    unheard(tab, other => reserve(other, "web-124"))
  }

  tab.click("Hold A2 U31")
  if not is_typed and not is_heard {
    expect tab.is_visible("web-124 can't be held at A2 U31, because the hall has changed.")
    tab.click("Hold A2 U31")
  }

  expect hold_names(tab) == ["twin", if is_typed { "web-124" } else { "web-125" }]
}

test "an order isn't held if one of its later names has been reserved unheard" {
  tab = open_tab("/")
  ask_for(tab, "GPU", 2)
  tab.type("Name", "ml-1")
  unheard(tab, other => reserve(other, "ml-2"))
  tab.click("Hold order")
  expect hold_names(tab) == ["twin"]
  tab.click("Hold order")
  expect hold_names(tab) == ["twin", "ml-1", "ml-3"]
}

test "a server that's placed again has only the form's marks" {
  tab = tab_with_pair()
  tab.click("Release web-125")
  tab.click("Web")
  expect marks(tab).is_empty()
  expect tab.texts(css(".headline")) == ["web-125 fits in 300 positions, in 27 racks"]
  tab.click(css("#rack-1"))
  tab.click("Hold here")
  expect tab.texts(css(".hold :is(strong, small)"))
    == ["web-124", "A2 U31 · 250 W", "web-125", "A2 U34 · 250 W"]
}

test "a mark that's only in a form reserves nothing, and goes to whichever hold takes the name" {
  tab = tab_with_web_servers(["A2 U31", "A7 U5"])
  tab.click("Place a twin of web-124")
  tab.click("Release web-124")
  expect tab.texts(css(".chip")) == ["web-124 not in the hall ×"]
  rename(tab, "web-125", "web-124")
  expect tab.texts(css(".chip")) == ["web-124 in A7 ×"]
  rename(tab, "web-124", "mail-01")
  expect tab.texts(css(".chip")) == ["mail-01 in A7 ×"]
}

test "a hold can't take a name that a machine in its rack is still kept apart from" {
  tab = tab_placing_gpu_twin()
  tab.click("Hold D2 U13–18")
  tab.click("Release gpu-43")
  tab.click("Web")
  tab.type("Draw", "50")  // That's all the power that D2 has left.
  tab.click(css("#rack-25"))
  tab.click("Hold here")
  rename(tab, "web-124", "gpu-43")
  expect tab.texts(css(".rename .problem"))
    == ["gpu-43 is reserved, because gpu-44 is kept apart from it."]
  tab.reload()
  expect hold_names(tab) == ["gpu-44", "web-124"]
}
