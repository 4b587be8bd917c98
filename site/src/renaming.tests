import ./fixtures { copper, hall_of, held, plain, plain_rack }
import ./floor { RackId, Slot }
import ./saved { NotRenamed, Saved }

const base = hall_of([plain_rack, plain_rack, plain_rack])

fn marking(name: Str, marks: List<Text>, rack: RackId, slot: Slot = 1) -> Machine {
  held(Server { ..plain(name), apart_from: marks }, rack, slot)
}

test "a renamed hold keeps its place and its order, and the marks on it follow" {
  first = Machine { ..marking("a", ["c"], 0), order: 3 }
  var saved = Saved { holds: [first, marking("b", ["x", "a", "y"], 1), marking("c", [], 2)] }
  before = saved.holds
  saved.rename(base, first, " New ")
  expect saved.placed_in(base).holds() == [
    Machine { ..marking("new", ["c"], 0), order: 3 },
    marking("b", ["x", "new", "y"], 1),
    marking("c", [], 2),
  ]

  saved.rename(base, saved.holds[0], "a")
  expect saved.holds == before
}

test "a name that any hold has marked is refused, wherever that hold is" {
  var saved = Saved { holds: [marking("a", [], 0), marking("b", ["a", "new"], each(1, 2))] }
  before = saved
  expect saved.rename(base, before.holds[each(0, 1)], "new") fails NotRenamed.reserved("b")
  expect saved == before
}

test "a name is refused if a machine on the same rack or switch is kept apart from it" {
  plugged_in = held(Server { ..plain("a"), copper: 1, reach: 4 }, 0, 1, cables: [copper(1)])
  rack: RackId = each(0, 1)
  var saved = Saved { holds: [plugged_in, marking("b", ["new"], rack, slot: 9)] }
  before = saved
  expect saved.rename(base, plugged_in, "new") fails NotRenamed.reserved("b")
  expect saved == before
}

test "a hold that has only taken the name of the one that was seen isn't renamed" {
  var saved = Saved { holds: [marking("a", [], 1)] }
  expect saved.rename(base, marking("a", [], 0), each("new", "a")) fails NotRenamed.gone
}

test "a hold can still be renamed after its rival has been" {
  seen = marking("b", ["a"], 1)
  var saved = Saved { holds: [marking("a", [], 0), seen] }
  saved.rename(base, saved.holds[0], "x")
  saved.rename(base, seen, "y")
  expect saved.holds == [marking("x", [], 0), marking("y", ["x"], 1)]
}

test "freeing a name doesn't bring back a hold that was left out for having it" {
  (first, second) = (marking("a", [], 0), marking("a", [], 1))
  var saved = Saved { holds: [first, second] }
  saved.rename(base, first, "new")
  expect saved.placed_in(base).holds() == [marking("new", [], 0)]
  expect saved.left_out(base) == [second]
}

test "names that were seen earlier follow their holds, even through a swap" {
  var saved = Saved { holds: [marking("old", [], 0), marking("b", [], 1)] }
  saved.rename(base, saved.holds[0], "a")
  seen = copy saved
  saved.rename(base, saved.holds[0], "spare")
  saved.rename(base, saved.holds[1], "a")
  saved.rename(base, saved.holds[0], "b")
  expect saved.since(seen).names_now(["a", "b", "spare", "old"]) == ["b", "a", "spare", "old"]
  expect Saved {}.since(seen).names_now(["a", "b"]) == ["a", "b"]
}

test "holds that were released together keep their marks on each other" {
  var saved = Saved { holds: [marking("a", [], 0), marking("b", ["a"], 1), marking("c", [], 2)] }
  released = saved.release_shown(base, saved.holds[..2].list())
  seen = copy saved
  saved.rename(base, saved.holds[0], "a")
  saved.rename(base, saved.holds[0], "c")
  expect saved.since(seen).with_marks_now(released, released) == released

  newcomer = saved.stamp([marking("a", [], 2, slot: 9)])
  saved.hold(base, newcomer)
  saved.rename(base, newcomer[0], "x")
  expect saved.since(seen).with_marks_now(released[1..], released) == released[1..]
}

test "a mark follows a server that's placed again, unless the first hold comes back too" {
  first = marking("a", [], 0)
  var saved = Saved { holds: [first] }, seen = copy saved
  _ = saved.release_shown(base, [first])
  if each(false, true) { seen = copy saved }
  again = saved.stamp([marking("a", [], 1)])
  saved.hold(base, again)
  saved.rename(base, again[0], "x")
  expect saved.since(seen).name_now("a") == "x"

  saved.hold(base, [first])
  expect saved.since(seen).name_now("a") == "a"
}

test "a mark follows a rename that an earlier page saved" {
  seen = Saved { holds: [marking("a", [], 0)] }
  saved = Saved { holds: [marking("x", [], 0)], renames: [Rename { from: "a", to: "x" }] }
  expect saved.since(seen).name_now("a") == "x"
}
