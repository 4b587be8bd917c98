import ./fixtures { copper, fiber, hall_of, held, plain, plain_rack }
import ./floor { Rack }

test "scattered slots don't add up to a position" {
  var hall = hall_of([plain_rack])
  hall.add(held(Server { ..plain("a"), height: 18 }, 0, 4))
  hall.add(held(Server { ..plain("b"), height: 15 }, 0, 26))
  expect positions(hall, Server { ..plain("new"), height: 3 }).map(it => it.slot) == [1, 22, 23]
  expect positions(hall, Server { ..plain("new"), height: 5 }).is_empty()
}

test "short cables rule out the bottom of a rack" {
  found = positions(hall_of([plain_rack]), Server { ..plain("new"), copper: 1, reach: 1 })
  expect found.map(it => it.slot) == List.filled_by(11, at => 31 + at)
}

test "cables fill the nearest switch, and spill over to the next" {
  hall = hall_of([plain_rack, Rack { ..plain_rack, copper_ports: 0 }, plain_rack])
  found = positions(hall, Server { ..plain("new"), copper: 5, fiber: 3 })
  in_third = found.first_where(it => it.rack == 2) else panic("A3 has room")
  expect in_third.slot == 27
  expect in_third.cables
    == [copper(2), copper(2), copper(2), copper(2), copper(0), fiber(2), fiber(2), fiber(1)]
}

test "cables go past a rival's switch, and the one in its rack, to the nearest other" {
  no_copper = Rack { ..plain_rack, copper_ports: 0 }
  var hall = hall_of([no_copper, plain_rack, plain_rack, plain_rack, plain_rack])
  hall.add(held(Server { ..plain("a"), copper: 1 }, 2, 40, cables: [copper(1)]))
  found = positions(hall, Server { ..plain("new"), copper: 1, reach: 9, apart_from: ["a"] })
  expect Set.of(found.map(it => (it.rack, it.cables[0].switch))).keys() == [(0, 3), (3, 3), (4, 4)]
}

test "a name that's taken has no position" {
  var hall = hall_of([plain_rack, plain_rack])
  hall.add(held(plain("a"), 0, 1))
  expect positions(hall, plain("a")).is_empty()
}

test "a closed rack gives neither slots nor ports" {
  hall = hall_of([plain_rack, Rack { ..plain_rack, copper_ports: 0 }, plain_rack, plain_rack])
  found = positions(hall, Server { ..plain("new"), copper: 1, reach: 9 }, closed: [0, 2])
  expect Set.of(found.map(it => (it.rack, it.cables[0].switch))).keys() == [(1, 3), (3, 3)]
}
