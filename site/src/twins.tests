// A twin's form is kept apart from twins that appear after it was filled.
import random
import test_tabs { BrowserTab, css, open_tab, wait }
import ./steps {
  finalists, hold_best, hold_names, marks, marks_of_holds, release, rename, share_holds,
  tab_out_of_touch_with, tab_placing_web_twin, tab_with_pair, undo, unheard, work_order_rows,
}

with test_tabs

test "a twin that Undo brings back joins the form's marks, and can be removed from them" {
  tab = tab_with_pair()
  release(tab, "web-125")
  tab.click("Place a twin of web-124")
  undo(tab, "web-125")
  tab.type("Name", "web-126")
  expect marks(tab) == ["web-124", "web-125"] and finalists(tab) == ["B2 U7", "B5 U16", "B8 U3"]
  tab.click("Remove: web-125")
  expect finalists(tab)[0] == "A7 U11"
  tab.click("Hold A7 U11")
  expect marks_of_holds(tab) == ["web-124|", "web-125|web-124", "web-126|web-124"]
}

fn hold_twin_in_a7(tab: BrowserTab) {
  tab.click("Place a twin of web-124")
  tab.click("Inspect A7")
  tab.type("Position", "U11: Wins back 1U")
  tab.click("Hold here")
}

test "a twin that another tab holds joins the form's marks" {
  tab = tab_placing_web_twin()
  tab.type("Name", "web-126")
  hold_twin_in_a7(open_tab("/"))
  expect marks(tab) == ["web-124", "web-125"] and tab.value("Name") == "web-126"
}

test "Hold counts a twin that the tab hasn't heard of" {
  tab = tab_placing_web_twin()
  tab.type("Name", "web-126")
  unheard(tab, other => hold_twin_in_a7(other))
  if each(false, true) {
    tab.click("Hold A7 U5")
    expect tab.is_visible("web-126 can't be held at A7 U5, because the hall has changed.")
    expect marks(tab) == ["web-124", "web-125"]
  }

  tab.click("Hold B2 U7")
  expect marks_of_holds(tab) == ["web-124|", "web-125|web-124", "web-126|web-124; web-125"]
  expect marks(tab) == ["web-124", "web-125", "web-126"]
}

test "so does Hold order" {
  tab = tab_placing_web_twin()
  tab.type("Name", "web-126")
  tab.type("How many", "2")
  unheard(tab, other => hold_twin_in_a7(other))
  tab.click("Hold order")
  expect hold_names(tab) == ["web-124", "web-125"]
  tab.click("Hold order")
  expect marks_of_holds(tab)[2..]
    == ["web-126|web-124; web-125", "web-127|web-124; web-125; web-126"]
}

type Deed = hold_twin | hold_unrelated | rename | release_and_undo | remove_mark
data Held { name: Text, is_twin: Bool = true, is_removed: Bool = false }

fn due_marks(model: [Held]) -> List<Text> {
  model.filter(it => it.is_twin and not it.is_removed).map(it => it.name).sorted()
}

// Opening tabs is slow, so this has a few long sessions in place of many generated ones.
test "whatever another tab does, a twin is apart from all the others but those that were removed" {
  set_time_limit(120s)
  var dice = random.new(each(1, 2, 3)), model: List<Held> = [Held { name: "web-124" }]
  tab = tab_placing_web_twin()
  other = tab_out_of_touch_with(tab)
  for number in 0..14 {
    (at, name) = (dice.below(model.size), "new-{number}")
    deed = if number is 0 | 13 { Deed.hold_twin } else { Deed.all[dice.below(Deed.all.size)] }
    match deed {
      :hold_twin | :hold_unrelated => {
        other.click(if deed == :hold_twin { "Place a twin of {model[0].name}" } else { "Web" })
        other.type("Name", name)
        other.click(css(".finalist:nth-child(3) header button"))
        model.push(Held { name, is_twin: deed == :hold_twin })
      }
      :rename => {
        rename(other, model[at].name, name)
        model[at].name = name
      }
      :release_and_undo => {
        release(other, model[at].name)
        share_holds(other, tab)
        undo(other, model[at].name)
      }
      :remove_mark => {
        share_holds(other, tab)
        if marks(tab).has(model[at].name) { tab.click("Remove: {model[at].name}") }
        model[at].is_removed = true
      }
    }

    wait(6s)  // The toasts have gone by now.
    if number < 13 and dice.below(2) == 0 {
      share_holds(other, tab)
      expect marks(tab).sorted() == due_marks(model)
    }
  }

  // The first press is refused if a hold that the tab hasn't heard of is in the way.
  share_holds(other, tab, is_heard: false)
  for _ in 0..2 {
    if not tab.is_visible("Release web-125") { hold_best(tab) }
    wait(1s)
  }

  expect tab.texts(css(".hold:last-child span.name")).sorted() == due_marks(model)
}

test "a new twin is marked, though it has the name of one whose mark was removed" {
  tab = tab_with_pair()
  tab.click("Remove: web-125")
  other = open_tab("/")
  release(other, "web-125")
  hold_twin_in_a7(other)
  expect marks(tab) == ["web-124", "web-125"]
}

test "a twin joins while the original is released, and none joins a form that isn't a twin's" {
  tab = tab_with_pair()
  release(tab, "web-125")
  tab.click("Place a twin of web-124")
  is_twin = each(true, false)
  if not is_twin { tab.click("Web") }
  release(tab, "web-124")
  undo(tab, "web-125")
  expect marks(tab).join(" ") == if is_twin { "web-124 web-125" } else { "" }
}

test "holds that are already made gain no marks when a twin comes back" {
  tab = tab_with_pair()
  release(tab, "web-125")
  tab.click("Place a twin of web-124")
  tab.type("Name", "web-126")
  tab.click("Inspect A7")
  tab.type("Position", "U11: Wins back 1U")
  tab.click("Hold here")
  undo(tab, "web-125")
  expect work_order_rows(tab, ["Name", "Rack", "Lowest slot", "Keep apart from"])
    == ["web-124|A2|31|", "web-125|A7|5|web-124", "web-126|A7|11|web-124"]
  expect marks(tab) == ["web-124", "web-126", "web-125"]
}
