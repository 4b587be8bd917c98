import random
import test_tabs { BrowserTab, css, open_tab, wait }
import ./steps {
  ask_for, hold_names, hold_rows, stored_holds, tab_with_web_servers, unheard, work_order_rows,
}

with test_tabs

// A tab that still shows an empty hall, though another has saved a hold for "other" at D7 U39–41.
fn tab_that_missed_a_hold() -> BrowserTab {
  tab = open_tab("/")
  unheard(tab, other => {
    other.type("Name", "other")
    other.click("Hold D7 U39–41")
  })

  tab
}

test "when two tabs go for one position at the same time, the second is refused" {
  tab = tab_that_missed_a_hold()
  tab.click("Hold D7 U39–41")
  expect tab.is_visible("db-49 can't be held at D7 U39–41, because the hall has changed.")
  expect not tab.is_visible("Holding D7 U39–41 for db-49.")
  expect tab.value("Name") == "db-49"
  expect hold_rows(tab) == ["other at D7 U39–41 · 900 W"]
  expect tab.texts(css(".position"))[0] == "B6 U36–38"
}

test "when two tabs go for different positions at the same time, both are kept" {
  tab = tab_that_missed_a_hold()
  tab.click("Hold B6 U36–38")
  expect tab.is_visible("Holding B6 U36–38 for db-49.")
  tab.reload()
  expect hold_rows(tab) == ["other at D7 U39–41 · 900 W", "db-49 at B6 U36–38 · 900 W"]
}

test "Release all leaves a hold that the tab hasn't shown yet" {
  tab = open_tab("/")
  tab.click("Hold D7 U39–41")
  tab.click("Hold B6 U36–38")
  unheard(tab, other => other.store(:local, "holds", stored_holds(tab).replace("db-50", "other")))
  tab.click("Release all")
  expect hold_rows(tab) == ["other at B6 U36–38 · 900 W"]
}

const none_released = "Nothing was released, because what you chose had already gone."

test "Release takes the hold in its row, and not one that has been given its name" {
  tab = tab_with_web_servers(["A2 U31", "A7 U5"])
  unheard(tab, other => {
    other.click("Release web-124")
    steps.rename(other, "web-125", "web-124")
  })

  button = each("Release web-124", "Release web-125", "Release all")
  tab.click(button)
  if button == "Release web-124" {
    expect hold_rows(tab) == ["web-124 at A7 U5 · 250 W"]
    expect tab.is_visible(none_released) and not tab.is_visible("Undo")
  } else {
    expect hold_rows(tab).is_empty() and tab.is_visible("Released web-124.")
    expect not tab.is_visible(none_released)
  }
}

test "Release spares a new hold that has the name, figures and position of one that has gone" {
  tab = tab_with_web_servers(["A2 U31", "A7 U5"])
  unheard(tab, other => {
    other.click("Release all")
    other.click("Web")
    other.click("Hold A2 U31")
  })

  tab.click(each("Release web-124", "Release all"))
  expect hold_rows(tab) == ["web-124 at A2 U31 · 250 W"] and tab.is_visible(none_released)
}

test "Release order spares another order that got its number after the holds were erased" {
  tab = open_tab("/")
  ask_for(tab, "Web", 2)
  tab.click("Hold order")
  unheard(tab, other => {
    other.store(:local, "holds", none)
    ask_for(other, "GPU", 2)
    other.click("Hold order")
  })

  tab.click("Release order")
  expect hold_names(tab) == ["gpu-43", "gpu-44"] and tab.is_visible(none_released)
}

test "if another tab has taken one of an order's positions, none of it is held" {
  tab = open_tab("/")
  ask_for(tab, "GPU", 4)
  unheard(tab, other => {
    other.click("GPU")
    other.type("Name", "other")
    other.click("Hold D2 U13–18")
  })

  tab.click("Hold order")
  expect tab.is_visible(
    "None of the order was held. gpu-45 can't be held at D2 U13–18, because the hall has changed."
  )
  expect tab.value("Name") == "gpu-43"
  tab.reload()
  expect hold_rows(tab) == ["other at D2 U13–18 · 5,600 W"]
}

test "when two tabs hold orders at the same time, they get different numbers" {
  tab = open_tab("/")
  ask_for(tab, "GPU", 2)
  unheard(tab, other => {
    ask_for(other, "Web", 2)
    other.click("Hold order")
  })

  tab.click("Hold order")
  expect work_order_rows(tab, ["Name", "Order"])
    == ["web-124|1", "web-125|1", "gpu-43|2", "gpu-44|2"]
}

type Deed = hold | rename | release | release_and_undo | reload
data Row { name: Text, position: Text }

// Opening tabs is slow, so this has a few long sessions in place of many generated ones.
test "two tabs agree with a plain list of holds, whatever is done in either" {
  set_time_limit(120s)
  var dice = random.new(each(1, 2, 3)), model = List<Row>()
  tabs = [open_tab("/"), open_tab("/")]
  for number in 0..25 {
    tab = tabs[dice.below(2)]
    match if model.size < 2 { Deed.hold } else { Deed.all[dice.below(Deed.all.size)] } {
      :hold => {
        tab.type("Name", "new-{number}")
        finalists = tab.texts(css(".position"))
        position = finalists[dice.below(finalists.size)]
        tab.click("Hold {position}")
        model.push(Row { name: "new-{number}", position })
      }
      :rename => {
        edit row = model[dice.below(model.size)]
        steps.rename(tab, row.name, "renamed-{number}")
        row.name = "renamed-{number}"
      }
      :release => tab.click("Release {model.remove(dice.below(model.size)).name}")
      :release_and_undo => {
        row = model.remove(dice.below(model.size))
        tab.reload()  // This clears the Undo buttons of earlier releases.
        tab.click("Release {row.name}")
        tab.click("Undo")
        model.push(row)
      }
      :reload => tab.reload()
    }

    wait(1s)  // A press that came sooner might be taken for half of a double click.
    for shown in tabs {
      expect hold_rows(shown) == model.map(row => "{row.name} at {row.position} · 900 W")
      expect not shown.texts(css(".position")).any(it => model.any(row => row.position == it))
    }
  }
}
