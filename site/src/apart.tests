// What keeping two machines apart means, as the page shows it.
import test_tabs { css, open_tab }
import ./steps { mark, tab_placing_gpu_twin }

with test_tabs

test "a twin isn't offered the rack whose switch its original is plugged into" {
  tab = tab_placing_gpu_twin()
  expect tab.texts(css(".headline")) == ["gpu-44 fits in 3 positions, in 1 rack"]
  expect tab.texts(css(".position")) == ["D2 U13–18"]
  expect tab.is_visible("They'll never depend on the same rack, for its slots or for its switch.")

  tab.click(css("#rack-30"))
  expect tab.texts(css("dialog .failed strong")) == ["Apart"]
  expect tab.texts(css("dialog .failed span")) == ["gpu-43 is plugged into this rack's switch."]
}

test "an installed machine also depends on the rack that its cables run to" {
  tab = open_tab("/")
  tab.click("GPU")
  mark(tab, "gpu-41")
  expect tab.texts(css(".headline")) == ["gpu-43 fits in 3 positions, in 1 rack"]
  expect tab.texts(css(".position")) == ["D2 U13–18"]
}

test "cables pass over the switch in a rival's rack, though the rival doesn't use it" {
  tab = open_tab("/")
  tab.click("Web")
  tab.type("Name", "probe")
  tab.type("Draw", "100")
  tab.type("Copper", "0")
  tab.click(css("#rack-30"))
  tab.type("Position", "U41: Wins back 1U")
  tab.click("Hold here")
  expect tab.texts(css(".hold small")) == ["D7 U41 · 100 W"]

  tab.click("GPU")
  mark(tab, "probe")
  expect tab.texts(css(".headline")) == ["gpu-43 fits in 5 positions, in 2 racks"]
  expect tab.texts(css(".position")) == ["D8 U37–42", "D2 U13–18"]
  expect tab.texts(css(".best .cable-run")) == ["1 copper to D5, 3.2 m", "4 fiber to C6, 5.0 m"]
}

test "a twin is kept off its original's rack and switch" {
  tab = tab_placing_gpu_twin()

  // gpu-43 is plugged into D7's switch, so the twin can't go in D7 either.
  expect tab.value("Name") == "gpu-44"
  expect tab.texts(css(".position")) == ["D2 U13–18"]
  expect tab.texts(css(".best .cable-run")) == ["1 copper to D2, 1.9 m", "4 fiber to D2, 1.9 m"]
}

test "the rule holds for a machine that an earlier hold named" {
  tab = open_tab("/")
  tab.click("GPU")
  tab.click("Hold D2 U13–18")
  tab.click("Place a twin of gpu-43")
  tab.click("Hold D8 U9–14")
  tab.click("Release gpu-43")
  tab.click("GPU")
  expect tab.value("Name") == "gpu-45" and tab.count(css(".chip")) == 0
  tab.type("Name", "gpu-43")
  expect tab.texts(css(".position")) == ["D2 U13–18"]
  expect tab.texts(css(".finalist dd")).last() == "gpu-44"
}

test "naming a machine to keep apart from takes its rack and its switch away" {
  tab = open_tab("/")
  tab.type("Keep apart from", "db-47")
  tab.click(css("[role=option]", text: "db-47 in D7"))
  expect tab.texts(css(".position")) == ["B6 U36–38", "D2 U37–39", "B3 U25–27"]
}

test "every machine that's marked is kept away from, however many there are" {
  tab = open_tab("/")
  for name in ["db-47", "db-18", "db-42"] { mark(tab, name) }

  // With db-15, they're in D7, B6, D2 and B5.
  expect tab.texts(css(".best dd")).last() == "db-15, db-18, db-42, db-47"
  for rack in [30, 13, 25, 12] { expect tab.texts(css("#rack-{rack} .failure")) == ["Apart"] }
}

test "a server that's kept apart from a switch isn't plugged into it" {
  tab = open_tab("/")
  expect tab.texts(css(".cable-run")).has("2 fiber to B8, 2.6 m")
  tab.type("Keep apart from", "switch-b8")
  expect tab.texts(css("[role=option]")) == ["switch-b8 in B8"]
  tab.click("Name")
  expect tab.texts(css(".best dd")).last() == "db-15, switch-b8"
  expect not tab.texts(css(".cable-run")).any(line => line.contains("to B8"))
}
