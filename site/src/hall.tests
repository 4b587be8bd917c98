import ./fixtures { copper, fiber, hall_of, held, plain, plain_rack }
import ./floor { Rack }

test "machines may touch, but not overlap or stick out of the top" {
  var hall = hall_of([plain_rack])
  hall.add(held(plain("a"), 0, 10))
  allowed = [8, 9, 10, 11, 12, 41, 42].filter(slot => hall.allows(held(plain("b"), 0, slot)))
  expect allowed == [8, 12, 41]
}

test "the weaker feed sets the limit, whichever it is" {
  (feed_a, feed_b) = each((1000, 9000), (9000, 1000))
  var hall = hall_of([Rack { ..plain_rack, feed_a, feed_b }])
  hall.add(held(plain("a"), 0, 1))
  expect hall.allows(held(Server { ..plain("b"), draw: 600 }, 0, 3))
  expect hall.add(held(Server { ..plain("b"), draw: 601 }, 0, 3)) fails DoesNotFit { machine: _ }
}

test "depth and weight may reach their limits, but not pass them" {
  var hall = hall_of([plain_rack])
  hall.add(held(plain("a"), 0, 1))
  expect hall.allows(held(Server { ..plain("b"), depth: 900, weight: 480 }, 0, 3))
  expect not hall.allows(held(Server { ..plain("b"), depth: 901 }, 0, 3))
  expect not hall.allows(held(Server { ..plain("b"), weight: 481 }, 0, 3))
}

test "a cable needs a free port of its own medium, within reach" {
  var hall = hall_of([plain_rack])
  server = Server { ..plain("a"), fiber: 2, reach: 2 }
  expect not hall.allows(held(server, 0, 8, cables: [fiber(0), fiber(0)]))
  expect not hall.allows(held(server, 0, 9, cables: [fiber(0), copper(0)]))
  hall.add(held(server, 0, 9, cables: [fiber(0), fiber(0)]))
  expect not hall.allows(held(Server { ..plain("b"), fiber: 1 }, 0, 30, cables: [fiber(0)]))
  expect hall.allows(held(Server { ..plain("b"), copper: 1 }, 0, 30, cables: [copper(0)]))
}

test "rivals share no rack and no switch, whichever named the other" (is_first: Bool) {
  var hall = hall_of([plain_rack, plain_rack])
  first = Server { ..plain("a"), copper: 1, apart_from: if is_first { ["b"] } else { [] } }
  second = Server { ..plain("b"), fiber: 1, apart_from: if is_first { [] } else { ["a"] } }
  hall.add(held(first, 0, 30, cables: [copper(0)]))
  expect not hall.allows(held(second, 0, 35, cables: [fiber(1)]))
  expect not hall.allows(held(second, 1, 35, cables: [fiber(0)]))
  expect hall.allows(held(second, 1, 35, cables: [fiber(1)]))
}

test "nothing sits in the rack that its rival is plugged into, whichever came first" {
  cabled = held(Server { ..plain("a"), copper: 2 }, 1, 35, cables: [copper(1), copper(0)])
  beside_switch = held(plain("b"), 0, 1)
  var pair = each([cabled, beside_switch], [beside_switch, cabled])
  namer = each(0, 1)
  pair[namer].server.apart_from = [pair[1 - namer].server.name]

  var hall = hall_of([plain_rack, plain_rack])
  expect hall.allows(pair[1])
  hall.add(pair[0])
  expect not hall.allows(pair[1])
}

test "nothing is plugged into a rival switch, whichever came first" (is_switch_first: Bool) {
  var hall = hall_of([plain_rack, plain_rack])
  switch = Machine { ..held(plain("s"), 0, 41), kind: :switch }
  server = Server { ..plain("a"), copper: 1, apart_from: ["s"] }
  (on_rival, on_own) =
    (held(server, 1, 35, cables: [copper(0)]), held(server, 1, 35, cables: [copper(1)]))
  if is_switch_first {
    hall.add(switch)
    expect not hall.allows(on_rival) and hall.allows(on_own)
  } else {
    hall.add(on_rival)
    expect not hall.allows(switch)
  }
}

test "a name is used once, and only a hold can be released" {
  var hall = hall_of([plain_rack])
  hall.add(Machine { ..held(plain("a"), 0, 1), kind: :installed })
  hall.add(held(plain("b"), 0, 3))
  expect not hall.allows(held(plain("b"), 0, 20))
  hall.release(it => it.server.name == "a")
  hall.release(it => it.server.name == "b")
  expect hall.machines.map(it => it.server.name) == ["a"]
}
