// Whom a twin's form marks: at first, after each hold, and as other twins appear.
import random
import test_tabs { BrowserTab, css, open_tab, wait }
import ./steps {
  finalists, hold_best, hold_names, limit_field, mark, marks, marks_of_holds, planned, release,
  rename, share_holds, tab_out_of_touch_with, tab_placing_web_twin, tab_with_pair, undo, unheard,
  work_order_rows,
}

with test_tabs

test "a twin is kept apart from all that its original is, whichever named the other" {
  tab = open_tab("/")
  tab.click("Hold D7 U39–41")
  tab.click("Place a twin of db-49")
  tab.click("Hold B6 U36–38")
  tab.click("Place a twin of db-49")
  expect tab.texts(css(".chip small")) == ["in B5", "in B6", "in D7"]

  tab.click("Release db-49")
  tab.click("Place a twin of db-50")
  expect tab.texts(css(".chip small")) == ["in B5", "not in the hall", "in B6"]
}

test "each twin is kept apart from those before it, until a preset is chosen" {
  tab = tab_placing_web_twin()
  for _ in 0..3 { hold_best(tab) }
  expect hold_names(tab) == ["web-124", "web-125", "web-126", "web-127"]
  expect tab.texts(css(".hold small"))[1..] == [
    "A7 U5 · 250 W", "Apart from web-124",
    "B2 U7 · 250 W", "Apart from web-124, web-125",
    "B5 U16 · 250 W", "Apart from web-124, web-125, web-126",
  ]
  expect tab.value("Name") == "web-128"
  expect marks(tab) == ["web-124", "web-125", "web-126", "web-127"]

  tab.click("Web")
  hold_best(tab)
  expect tab.count(css(".hold")) == 5 and marks(tab).is_empty()
}

test "without a twin, holding marks nothing" {
  tab = open_tab("/")
  tab.click("Web")
  for _ in 0..3 { hold_best(tab) }
  expect tab.texts(css(".hold small")) == ["A2 U31 · 250 W", "A7 U5 · 250 W", "A7 U11 · 250 W"]
  expect marks(tab).is_empty()
}

// All that can be done to a twin's form, with the marks that it should have two holds later.
table Interlude | marks: Str {
  rename        | "web-124 edge-1 edge-2"
  change_figure | "web-124 web-125 web-126"
  mark_another  | "web-124 db-01 web-125 web-126"
  remove_mark   | "web-125 web-126"
  release       | "web-124 web-125 web-126"
  undo_release  | "web-124 web-125 web-126"
  reuse_name    | "web-124 web-125"
  start_again   | "web-124 web-125 web-126"
  choose_preset | ""
  reload        | "db-15"
}

fn Interlude.play(self, tab: BrowserTab) {
  match self {
    :rename => tab.type("Name", "Edge-1")
    :change_figure => tab.type("Height", "2")
    :mark_another => { mark(tab, "db-01") }
    :remove_mark => tab.click("Remove: web-124")
    :release => tab.click("Release web-124")
    :undo_release => {
      tab.click("Release web-124")
      tab.click("Undo")
    }
    :reuse_name => {
      tab.click("Release web-124")
      tab.type("Name", "web-124")
    }
    :start_again => tab.click("Place a twin of web-124")
    :choose_preset => tab.click("Web")
    :reload => tab.reload()
  }
}

test "whatever is done to a twin's form, it marks each hold until it's replaced" {
  set_time_limit(120s)
  interlude = Interlude.all[each(0..Interlude.all.size)]
  tab = tab_placing_web_twin()
  interlude.play(tab)
  tab.click(css(".best .side button"))
  tab.click("Hold here")
  hold_best(tab)
  expect marks(tab).join(" ") == interlude.marks
}

test "a twin that's refused isn't marked, and the next one is" {
  tab = tab_placing_web_twin()
  unheard(tab, other => {
    other.click("Web")
    other.type("Name", "other")
    other.click("Hold A7 U5")
  })

  tab.click("Hold A7 U5")
  expect hold_names(tab) == ["web-124", "other"] and marks(tab) == ["web-124"]
  hold_best(tab)
  expect marks(tab) == ["web-124", "web-125"]
}

test "a mark that a hold added can be removed, and stays removed" {
  tab = tab_placing_web_twin()
  tab.click("Hold A7 U5")
  tab.click("Remove: web-125")
  tab.click("Hold A7 U11")
  expect marks(tab) == ["web-124", "web-126"]
}

test "an order of twins is kept apart, and all of it is marked once it's held" {
  tab = tab_placing_web_twin()
  tab.type("How many", "3")
  expect tab.value(limit_field) == "1" and tab.is_disabled(limit_field)
  expect planned(tab) == ["web-125 at A7 U5", "web-126 at B2 U7", "web-127 at B5 U16"]
  expect tab.texts(css(".marks")).last() == "web-124, web-125, web-126"

  tab.click("Hold order")
  expect tab.texts(css(".hold small")).last() == "Apart from web-124, web-125, web-126"
  expect tab.value("Name") == "web-128"
  expect marks(tab) == ["web-124", "web-125", "web-126", "web-127"]

  tab.click("Web")
  expect (tab.value("How many"), tab.value(limit_field)) == ("1", "")
}

test "a twin that Undo brings back joins the form's marks, and can be removed from them" {
  tab = tab_with_pair()
  release(tab, "web-125")
  tab.click("Place a twin of web-124")
  undo(tab, "web-125")
  tab.type("Name", "web-126")
  expect marks(tab) == ["web-124", "web-125"] and finalists(tab) == ["B2 U7", "B5 U16", "B8 U3"]
  tab.click("Remove: web-125")
  expect finalists(tab)[0] == "A7 U11"
  tab.click("Hold A7 U11")
  expect marks_of_holds(tab) == ["web-124|", "web-125|web-124", "web-126|web-124"]
}

fn hold_twin_in_a7(tab: BrowserTab) {
  tab.click("Place a twin of web-124")
  tab.click("Inspect A7")
  tab.type("Position", "U11: Wins back 1U")
  tab.click("Hold here")
}

test "a twin that another tab holds joins the form's marks" {
  tab = tab_placing_web_twin()
  tab.type("Name", "web-126")
  hold_twin_in_a7(open_tab("/"))
  expect marks(tab) == ["web-124", "web-125"] and tab.value("Name") == "web-126"
}

test "Hold counts a twin that the tab hasn't heard of" {
  tab = tab_placing_web_twin()
  tab.type("Name", "web-126")
  unheard(tab, other => hold_twin_in_a7(other))
  if each(false, true) {
    tab.click("Hold A7 U5")
    expect tab.is_visible("web-126 can't be held at A7 U5, because the hall has changed.")
    expect marks(tab) == ["web-124", "web-125"]
  }

  tab.click("Hold B2 U7")
  expect marks_of_holds(tab) == ["web-124|", "web-125|web-124", "web-126|web-124; web-125"]
  expect marks(tab) == ["web-124", "web-125", "web-126"]
}

test "so does Hold order" {
  tab = tab_placing_web_twin()
  tab.type("Name", "web-126")
  tab.type("How many", "2")
  unheard(tab, other => hold_twin_in_a7(other))
  tab.click("Hold order")
  expect hold_names(tab) == ["web-124", "web-125"]
  tab.click("Hold order")
  expect marks_of_holds(tab)[2..]
    == ["web-126|web-124; web-125", "web-127|web-124; web-125; web-126"]
}

type Deed = hold_twin | hold_unrelated | rename | release_and_undo | remove_mark
data Held { name: Text, is_twin: Bool = true, is_removed: Bool = false }

fn due_marks(model: [Held]) -> List<Text> {
  model.filter(it => it.is_twin and not it.is_removed).map(it => it.name).sorted()
}

// Opening tabs is slow, so this has a few long sessions in place of many generated ones.
test "whatever another tab does, a twin is apart from all the others but those that were removed" {
  set_time_limit(120s)
  var dice = random.new(each(1, 2, 3)), model: List<Held> = [Held { name: "web-124" }]
  tab = tab_placing_web_twin()
  other = tab_out_of_touch_with(tab)
  for number in 0..14 {
    (at, name) = (dice.below(model.size), "new-{number}")
    deed = if number is 0 | 13 { Deed.hold_twin } else { Deed.all[dice.below(Deed.all.size)] }
    match deed {
      :hold_twin | :hold_unrelated => {
        other.click(if deed == :hold_twin { "Place a twin of {model[0].name}" } else { "Web" })
        other.type("Name", name)
        other.click(css(".finalist:nth-child(3) header button"))
        model.push(Held { name, is_twin: deed == :hold_twin })
      }
      :rename => {
        rename(other, model[at].name, name)
        model[at].name = name
      }
      :release_and_undo => {
        release(other, model[at].name)
        share_holds(other, tab)
        undo(other, model[at].name)
      }
      :remove_mark => {
        share_holds(other, tab)
        if marks(tab).has(model[at].name) { tab.click("Remove: {model[at].name}") }
        model[at].is_removed = true
      }
    }

    wait(6s)  // The toasts have gone by now.
    if number < 13 and dice.below(2) == 0 {
      share_holds(other, tab)
      expect marks(tab).sorted() == due_marks(model)
    }
  }

  // The first press is refused if a hold that the tab hasn't heard of is in the way.
  share_holds(other, tab, is_heard: false)
  for _ in 0..2 {
    if not tab.is_visible("Release web-125") { hold_best(tab) }
    wait(1s)
  }

  expect tab.texts(css(".hold:last-child span.name")).sorted() == due_marks(model)
}

test "a new twin is marked, though it has the name of one whose mark was removed" {
  tab = tab_with_pair()
  tab.click("Remove: web-125")
  other = open_tab("/")
  release(other, "web-125")
  hold_twin_in_a7(other)
  expect marks(tab) == ["web-124", "web-125"]
}

test "a twin joins while the original is released, and none joins a form that isn't a twin's" {
  tab = tab_with_pair()
  release(tab, "web-125")
  tab.click("Place a twin of web-124")
  is_twin = each(true, false)
  if not is_twin { tab.click("Web") }
  release(tab, "web-124")
  undo(tab, "web-125")
  expect marks(tab).join(" ") == if is_twin { "web-124 web-125" } else { "" }
}

test "holds that are already made gain no marks when a twin comes back" {
  tab = tab_with_pair()
  release(tab, "web-125")
  tab.click("Place a twin of web-124")
  tab.type("Name", "web-126")
  tab.click("Inspect A7")
  tab.type("Position", "U11: Wins back 1U")
  tab.click("Hold here")
  undo(tab, "web-125")
  expect work_order_rows(tab, ["Name", "Rack", "Lowest slot", "Keep apart from"])
    == ["web-124|A2|31|", "web-125|A7|5|web-124", "web-126|A7|11|web-124"]
  expect marks(tab) == ["web-124", "web-126", "web-125"]
}
