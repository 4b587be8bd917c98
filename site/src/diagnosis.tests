import ./fixtures { copper, hall_of, held, plain, plain_rack }
import ./floor { Rack }
import ./positions { positions }
import ./presets { first_example }
import ./sample_hall { sample_hall }

type DatabaseNumber = Int where 1 <= it <= 48

// These ranges straddle the sample hall's limits, so that each check passes in some racks only.
type Likely {
  height: Int where 1 <= it <= 8,
  depth: Int where 700 <= it <= 1000,
  weight: Int where 1 <= it <= 200,
  draw: Int where 0 <= it <= 3000,
  copper: Int where 0 <= it <= 8,
  fiber: Int where 0 <= it <= 8,
  reach: Int where 1 <= it <= 6,
  rivals: List<DatabaseNumber> where it.size <= 3,
}

test "a rack passes every check just when it has a position" (it: Likely) {
  set_time_limit(120s)
  server = Server {
    name: "new",
    height: it.height,
    depth: it.depth,
    weight: it.weight,
    draw: it.draw,
    copper: it.copper,
    fiber: it.fiber,
    reach: it.reach,
    apart_from: it.rivals.map(number => "db-{number.zero_pad(2)}"),
  }

  passing = diagnose(sample_hall, server).filter(found => found.failures().is_empty())
  expect passing.map(found => found.rack)
    == Set.of(positions(sample_hall, server).map(found => found.rack)).keys()
}

test "the funnel counts each rack under the first check that it fails" {
  stages = funnel(diagnose(sample_hall, first_example))
  expect stages.map(stage => stage.left) == [32, 24, 19, 17, 12, 8, 7]
  expect stages.map(stage => stage.lost) == [0, 8, 5, 2, 5, 4, 1]
}

test "a server that's exactly at every limit passes" {
  server = Server {
    ..plain("new"),
    height: 42,
    depth: 900,
    weight: 500,
    draw: 5000,
    copper: 4,
    fiber: 2,
  }

  expect diagnose(hall_of([plain_rack]), server)[0].failures().is_empty()
}

test "sharing a rack and sharing a switch are told apart" {
  var hall = hall_of([plain_rack, Rack { ..plain_rack, copper_ports: 0 }])
  hall.add(held(Server { ..plain("a"), copper: 1 }, 0, 1, cables: [copper(0)]))
  racks = diagnose(hall, Server { ..plain("new"), copper: 1, apart_from: ["a"] })
  expect racks[0].explain(:apart) == "It would share this rack with a."
  expect racks[1].failures() == [Check.apart]
  expect racks[1].explain(:apart) == "It would share a switch with a."
}

type Small {
  name: Int where 0 <= it <= 5,
  rival: Int where 0 <= it <= 5,
  height: Int where 1 <= it <= 20,
  weight: Int where 1 <= it <= 300,
  draw: Int where 0 <= it <= 3000,
  copper: Int where 0 <= it <= 3,
  fiber: Int where 0 <= it <= 2,
  reach: Int where 1 <= it <= 4,
  choice: u8,
}

// Three racks fill up quickly, so here it's the holds that rule racks out.
test "the checks and the search still agree as holds use up a hall" (arrivals: List<Small>) {
  bare = Rack { ..plain_rack, feed_b: 4000, copper_ports: 0, fiber_ports: 0 }
  var hall = hall_of([plain_rack, bare, Rack { ..plain_rack, feed_a: 3000 }])
  for it in arrivals {
    server = Server {
      name: "m{it.name}",
      height: it.height,
      depth: 700,
      weight: it.weight,
      draw: it.draw,
      copper: it.copper,
      fiber: it.fiber,
      reach: it.reach,
      apart_from: ["m{it.rival}"],
    }

    hall.release(earlier => earlier.server.name == server.name)
    found = positions(hall, server)
    racks = diagnose(hall, server)
    passing = racks.filter(rack => rack.failures().is_empty())
    expect passing.map(rack => rack.rack) == Set.of(found.map(machine => machine.rack)).keys()
    for rack in racks { expect_true_blame(rack, hall) }
    if not found.is_empty() { hall.add(found[Int(it.choice) % found.size]) }
  }
}

// A rack that fails "Kept apart" names a rival, and each clause is true of every one that it names.
fn expect_true_blame(found: Diagnosis, hall: Hall) {
  reach = Reach(found.server, found.rack, found.highest_slot)
  for clause in found.explain(:apart).split(',') {
    named = hall.machines.filter(it => clause.contains(it.server.name))
    expect named.is_empty() == found.passes(:apart)
    for rival in named {
      expect rival.server.is_rival_of(found.server)
      expect if clause.contains("share this rack") {
        rival.rack == found.rack
      } else if clause.contains("plugged into this rack's switch") {
        rival.cables.any(it => it.switch == found.rack)
      } else if clause.contains("share a switch") {
        rival.cables.any(it => reach.covers(it))
      } else {
        hall.racks[rival.rack].has_switch() and reach.gets_to(rival.rack)
      }
    }
  }
}

test "only a rival whose switch is in reach is blamed" {
  var hall = hall_of([plain_rack, Rack { ..plain_rack, copper_ports: 0 }, plain_rack, plain_rack])
  hall.add(held(Server { ..plain("near"), copper: 1 }, 0, 1, cables: [copper(0)]))
  hall.add(held(Server { ..plain("far"), copper: 1 }, 3, 1, cables: [copper(3)]))
  server = Server { ..plain("new"), copper: 5, reach: 2, apart_from: ["near", "far"] }
  expect diagnose(hall, server)[1].explain(:apart) == "It would share a switch with near."
}

test "a switch that's marked is blamed for the racks that need it" {
  server = Server { ..first_example, apart_from: ["switch-d7"] }
  expect diagnose(sample_hall, server)[31].explain(:apart)
    == "It would share a switch with switch-d7."
}

test "a rival that only stands in a switch's rack isn't said to share that switch" {
  bare = Rack { ..plain_rack, copper_ports: 0, fiber_ports: 0 }
  var hall = hall_of([plain_rack, plain_rack, bare, bare])
  hall.add(held(plain("a"), 0, 1))
  hall.add(held(Server { ..plain("b"), copper: 1 }, 2, 38, cables: [copper(1)]))
  hall.add(held(Server { ..plain("c"), copper: 1 }, 2, 40, cables: [copper(1)]))
  server = Server { ..plain("new"), copper: 3, apart_from: ["a", "b", "c"] }
  expect diagnose(hall, server)[..4].map(rack => rack.explain(:apart)) == [
    "It would share this rack with a.",
    "b and c are plugged into this rack's switch.",
    "It would share this rack with b and c.",
    "It would share a switch with b or c, or use a switch in the same rack as a.",
  ]
  expect diagnose(hall, Server { ..server, apart_from: ["a"] })[3].explain(:apart)
    == "It would use a switch in the same rack as a."
}

test "a rival isn't blamed for a switch that has none of the ports that are short" {
  no_fiber = Rack { ..plain_rack, fiber_ports: 0 }
  var hall = hall_of([plain_rack, no_fiber, no_fiber])
  hall.add(held(plain("a"), 0, 1))
  hall.add(held(Server { ..plain("b"), copper: 1 }, 2, 1, cables: [copper(2)]))
  hall.add(held(plain("c"), 2, 3))
  server = Server { ..plain("new"), copper: 1, fiber: 1, apart_from: ["a", "b", "c"] }
  expect diagnose(hall, server)[1].explain(:apart) == "It would use a switch in the same rack as a."
}

test "a closed rack and a closed switch are told apart, and a rival isn't blamed for either" {
  no_copper = Rack { ..plain_rack, copper_ports: 0 }
  hall = hall_of([plain_rack, no_copper, no_copper, plain_rack])
  server = Server { ..plain("new"), copper: 5, fiber: 1, reach: 4 }
  racks = diagnose(hall, server, closed: [0, 2])
  expect racks[..2].map(rack => rack.failures()) == [[Check.limit], [Check.limit]]
  expect racks[..2].map(rack => rack.explain(:limit)) == [
    "As many of the order as its limit allows already depend on this rack.",
    "It would need the switch in A1, where the order has reached its limit.",
  ]
  expect funnel(racks).last() == Stage { check: :limit, left: 0, lost: 4 }
}
