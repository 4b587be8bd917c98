import ./fixtures { copper, hall_of, held, marking, plain, plain_rack }
import ./floor { RackId }
import ./saved { NotRenamed, Saved }

const base = hall_of([plain_rack, plain_rack, plain_rack])

test "a renamed hold keeps its place and its order, and the marks on it follow" {
  first = Machine { ..marking("a", ["c"], 0), order: 3 }
  var saved = Saved { holds: [first, marking("b", ["x", "a", "y"], 1), marking("c", [], 2)] }
  before = saved.holds
  saved.rename(base, first, " New ")
  expect saved.placed_in(base).holds() == [
    Machine { ..marking("new", ["c"], 0), order: 3 },
    marking("b", ["x", "new", "y"], 1),
    marking("c", [], 2),
  ]

  saved.rename(base, saved.holds[0], "a")
  expect saved.holds == before
}

test "a name that any hold has marked is refused, wherever that hold is" {
  var saved = Saved { holds: [marking("a", [], 0), marking("b", ["a", "new"], each(1, 2))] }
  before = saved
  expect saved.rename(base, before.holds[each(0, 1)], "new") fails NotRenamed.reserved("b")
  expect saved == before
}

test "a name is refused if a machine on the same rack or switch is kept apart from it" {
  plugged_in = held(Server { ..plain("a"), copper: 1, reach: 4 }, 0, 1, cables: [copper(1)])
  rack: RackId = each(0, 1)
  var saved = Saved { holds: [plugged_in, marking("b", ["new"], rack, slot: 9)] }
  before = saved
  expect saved.rename(base, plugged_in, "new") fails NotRenamed.reserved("b")
  expect saved == before
}

test "a hold that has only taken the name of the one that was seen isn't renamed" {
  var saved = Saved { holds: [marking("a", [], 1)] }
  expect saved.rename(base, marking("a", [], 0), each("new", "a")) fails NotRenamed.gone
}

test "a hold can still be renamed after its rival has been" {
  seen = marking("b", ["a"], 1)
  var saved = Saved { holds: [marking("a", [], 0), seen] }
  saved.rename(base, saved.holds[0], "x")
  saved.rename(base, seen, "y")
  expect saved.holds == [marking("x", [], 0), marking("y", ["x"], 1)]
}

test "freeing a name doesn't bring back a hold that was left out for having it" {
  (first, second) = (marking("a", [], 0), marking("a", [], 1))
  var saved = Saved { holds: [first, second] }
  saved.rename(base, first, "new")
  expect saved.placed_in(base).holds() == [marking("new", [], 0)]
  expect saved.left_out(base) == [second]
}
