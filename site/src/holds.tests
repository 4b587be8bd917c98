// What a hold takes from the hall, in one tab or two.
import random
import test_tabs { BrowserTab, css, open_tab, wait }
import ./steps { hold_names, hold_rows, unheard }

with test_tabs

test "a hold takes its slots and ports from the next server, and outlasts a reload" {
  tab = open_tab("/")
  tab.click("Hold D7 U39–41")
  expect tab.texts(css(".hold small")) == ["D7 U39–41 · 900 W", "Apart from db-15"]
  expect tab.texts(css(".position")) == ["B6 U36–38", "D2 U37–39", "B3 U25–27"]
  tab.reload()
  expect hold_names(tab) == ["db-49"]
  expect tab.texts(css(".headline")) == ["db-50 fits in 62 positions, in 7 racks"]
}

test "a hold's draw counts against the feeds" {
  tab = open_tab("/")
  tab.click("GPU")
  tab.click("Hold D8 U9–14")
  expect tab.texts(css(".position"))[2] == "D8 U15–20"
  expect tab.texts(css(".finalist:nth-child(3) .reading"))
    == ["15,200 of 17,300 W", "15,200 of 17,300 W", "276 of 900 kg"]
  expect tab.texts(css(".unit[data-look=held]")) == ["gpu-43"]
  tab.click("Hold D8 U15–20")
  expect tab.texts(css(".position")) == ["D7 U18–23", "D2 U13–18"]
}

test "a double click holds one server, and releases one" {
  tab = open_tab("/")
  tab.double_click("Hold D7 U39–41")
  expect hold_names(tab) == ["db-49"]
  tab.click("Hold B6 U36–38")
  tab.double_click("Release db-49")
  expect hold_names(tab) == ["db-50"]
}

test "two tabs take turns at one hall" {
  (first, second) = (open_tab("/"), open_tab("/"))
  second.type("Name", "other")
  first.click("Hold D7 U39–41")
  expect second.texts(css(".position"))[0] == "B6 U36–38"
  second.click("Hold B6 U36–38")
  first.click("Release db-49")
  expect hold_names(first) == ["other"]
  expect hold_names(second) == ["other"]
}

// A tab that still shows an empty hall, though another has saved a hold for "other" at D7 U39–41.
fn tab_that_missed_a_hold() -> BrowserTab {
  tab = open_tab("/")
  unheard(tab, other => {
    other.type("Name", "other")
    other.click("Hold D7 U39–41")
  })

  tab
}

test "when two tabs go for one position at the same time, the second is refused" {
  tab = tab_that_missed_a_hold()
  tab.click("Hold D7 U39–41")
  expect tab.is_visible("db-49 can't be held at D7 U39–41, because the hall has changed.")
  expect not tab.is_visible("Holding D7 U39–41 for db-49.")
  expect tab.value("Name") == "db-49"
  expect hold_rows(tab) == ["other at D7 U39–41 · 900 W"]
  expect tab.texts(css(".position"))[0] == "B6 U36–38"
}

test "when two tabs go for different positions at the same time, both are kept" {
  tab = tab_that_missed_a_hold()
  tab.click("Hold B6 U36–38")
  expect tab.is_visible("Holding B6 U36–38 for db-49.")
  tab.reload()
  expect hold_rows(tab) == ["other at D7 U39–41 · 900 W", "db-49 at B6 U36–38 · 900 W"]
}

type Deed = hold | rename | release | release_and_undo | reload
data Row { name: Text, position: Text }

// Opening tabs is slow, so this has a few long sessions in place of many generated ones.
test "two tabs agree with a plain list of holds, whatever is done in either" {
  set_time_limit(120s)
  var dice = random.new(each(1, 2, 3)), model = List<Row>()
  tabs = [open_tab("/"), open_tab("/")]
  for number in 0..25 {
    tab = tabs[dice.below(2)]
    match if model.size < 2 { Deed.hold } else { Deed.all[dice.below(Deed.all.size)] } {
      :hold => {
        tab.type("Name", "new-{number}")
        finalists = tab.texts(css(".position"))
        position = finalists[dice.below(finalists.size)]
        tab.click("Hold {position}")
        model.push(Row { name: "new-{number}", position })
      }
      :rename => {
        edit row = model[dice.below(model.size)]
        steps.rename(tab, row.name, "renamed-{number}")
        row.name = "renamed-{number}"
      }
      :release => tab.click("Release {model.remove(dice.below(model.size)).name}")
      :release_and_undo => {
        row = model.remove(dice.below(model.size))
        tab.reload()  // This clears the Undo buttons of earlier releases.
        tab.click("Release {row.name}")
        tab.click("Undo")
        model.push(row)
      }
      :reload => tab.reload()
    }

    wait(1s)  // A press that came sooner might be taken for half of a double click.
    for shown in tabs {
      expect hold_rows(shown) == model.map(row => "{row.name} at {row.position} · 900 W")
      expect not shown.texts(css(".position")).any(it => model.any(row => row.position == it))
    }
  }
}
