import ./fixtures { copper, hall_of, held, plain, plain_rack }
import ./floor { Rack }
import ./positions { positions }
import ./presets { first_example }
import ./sample_hall { sample_hall }

type DatabaseNumber = Int where 1 <= it <= 48

// These ranges straddle the sample hall's limits, so that each check passes in some racks only.
type Likely {
  height: Int where 1 <= it <= 8,
  depth: Int where 700 <= it <= 1000,
  weight: Int where 1 <= it <= 200,
  draw: Int where 0 <= it <= 3000,
  copper: Int where 0 <= it <= 8,
  fiber: Int where 0 <= it <= 8,
  reach: Int where 1 <= it <= 6,
  rivals: List<DatabaseNumber> where it.size <= 3,
}

test "a rack passes every check just when it has a position" (it: Likely) {
  set_time_limit(120s)
  server = Server {
    name: "new",
    height: it.height,
    depth: it.depth,
    weight: it.weight,
    draw: it.draw,
    copper: it.copper,
    fiber: it.fiber,
    reach: it.reach,
    apart_from: it.rivals.map(number => "db-{number.zero_pad(2)}"),
  }

  passing = diagnose(sample_hall, server).filter(found => found.failures().is_empty())
  expect passing.map(found => found.rack)
    == Set.of(positions(sample_hall, server).map(found => found.rack)).keys()
}

test "the funnel counts each rack under the first check that it fails" {
  stages = funnel(diagnose(sample_hall, first_example))
  expect stages.map(stage => stage.left) == [32, 24, 19, 17, 12, 8, 7]
  expect stages.map(stage => stage.lost) == [0, 8, 5, 2, 5, 4, 1]
}

test "a server that's exactly at every limit passes" {
  server = Server {
    ..plain("new"),
    height: 42,
    depth: 900,
    weight: 500,
    draw: 5000,
    copper: 4,
    fiber: 2,
  }

  expect diagnose(hall_of([plain_rack]), server)[0].failures().is_empty()
}

test "sharing a rack and sharing a switch are told apart" {
  var hall = hall_of([plain_rack, Rack { ..plain_rack, copper_ports: 0 }])
  hall.add(held(Server { ..plain("a"), copper: 1 }, 0, 1, cables: [copper(0)]))
  racks = diagnose(hall, Server { ..plain("new"), copper: 1, apart_from: ["a"] })
  expect racks[0].explain(:apart) == "It would share this rack with a."
  expect racks[1].failures() == [Check.apart]
  expect racks[1].explain(:apart) == "It would share a switch with a."
}

type Small {
  name: Int where 0 <= it <= 5,
  rival: Int where 0 <= it <= 5,
  height: Int where 1 <= it <= 20,
  weight: Int where 1 <= it <= 300,
  draw: Int where 0 <= it <= 3000,
  copper: Int where 0 <= it <= 3,
  fiber: Int where 0 <= it <= 2,
  reach: Int where 1 <= it <= 4,
  choice: u8,
}

// Three racks fill up quickly, so here it's the holds that rule racks out.
test "the checks and the search still agree as holds use up a hall" (arrivals: List<Small>) {
  bare = Rack { ..plain_rack, feed_b: 4000, copper_ports: 0, fiber_ports: 0 }
  var hall = hall_of([plain_rack, bare, Rack { ..plain_rack, feed_a: 3000 }])
  for it in arrivals {
    server = Server {
      name: "m{it.name}",
      height: it.height,
      depth: 700,
      weight: it.weight,
      draw: it.draw,
      copper: it.copper,
      fiber: it.fiber,
      reach: it.reach,
      apart_from: ["m{it.rival}"],
    }

    hall.release(server.name)
    found = positions(hall, server)
    passing = diagnose(hall, server).filter(rack => rack.failures().is_empty())
    expect passing.map(rack => rack.rack) == Set.of(found.map(machine => machine.rack)).keys()
    if not found.is_empty() { hall.add(found[Int(it.choice) % found.size]) }
  }
}

test "only a rival whose switch is in reach is blamed" {
  var hall = hall_of([plain_rack, Rack { ..plain_rack, copper_ports: 0 }, plain_rack, plain_rack])
  hall.add(held(Server { ..plain("near"), copper: 1 }, 0, 1, cables: [copper(0)]))
  hall.add(held(Server { ..plain("far"), copper: 1 }, 3, 1, cables: [copper(3)]))
  server = Server { ..plain("new"), copper: 5, reach: 2, apart_from: ["near", "far"] }
  expect diagnose(hall, server)[1].explain(:apart) == "It would share a switch with near."
}

test "a switch that's marked is blamed for the racks that need it" {
  server = Server { ..first_example, apart_from: ["switch-d7"] }
  expect diagnose(sample_hall, server)[31].explain(:apart)
    == "It would share a switch with switch-d7."
}
