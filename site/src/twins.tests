// A twin's form is kept apart from twins that appear after it was filled.
import test_tabs { BrowserTab, css, open_tab }
import ./steps {
  finalists, marks, marks_of_holds, release, tab_with_pair, tab_with_twin_form, undo, unheard,
}

with test_tabs

test "a twin that Undo brings back joins the form's marks, and can be removed from them" {
  tab = tab_with_pair()
  release(tab, "web-125")
  tab.click("Place a twin of web-124")
  undo(tab, "web-125")
  tab.type("Name", "web-126")
  expect marks(tab) == ["web-124", "web-125"] and finalists(tab) == ["B2 U7", "B5 U16", "B8 U3"]
  tab.click("Remove: web-125")
  expect finalists(tab)[0] == "A7 U11"
  tab.click("Hold A7 U11")
  expect marks_of_holds(tab) == ["web-124|", "web-125|web-124", "web-126|web-124"]
}

fn hold_twin_in_a7(tab: BrowserTab) {
  tab.click("Place a twin of web-124")
  tab.click("Inspect A7")
  tab.type("Position", "U11: Wins back 1U")
  tab.click("Hold here")
}

test "a twin that another tab holds joins the form's marks" {
  tab = tab_with_twin_form()
  tab.type("Name", "web-126")
  hold_twin_in_a7(open_tab("/"))
  expect marks(tab) == ["web-124", "web-125"] and tab.value("Name") == "web-126"
}

test "Hold counts a twin that the tab hasn't heard of" {
  tab = tab_with_twin_form()
  tab.type("Name", "web-126")
  unheard(tab, other => hold_twin_in_a7(other))
  if each(false, true) {
    tab.click("Hold A7 U5")
    expect tab.is_visible("web-126 can't be held at A7 U5, because the hall has changed.")
    expect marks(tab) == ["web-124", "web-125"]
  }

  tab.click("Hold B2 U7")
  expect marks_of_holds(tab) == ["web-124|", "web-125|web-124", "web-126|web-124; web-125"]
  expect marks(tab) == ["web-124", "web-125", "web-126"]
}

test "so does Hold order" {
  tab = tab_with_twin_form()
  tab.type("Name", "web-126")
  tab.type("How many", "2")
  unheard(tab, other => hold_twin_in_a7(other))
  tab.click("Hold order")
  expect tab.texts(css(".hold strong")) == ["web-124", "web-125"]
  tab.click("Hold order")
  expect marks_of_holds(tab)[2..]
    == ["web-126|web-124; web-125", "web-127|web-124; web-125; web-126"]
}
