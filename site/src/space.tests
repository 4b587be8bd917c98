import ./fixtures { hall_of, held, plain, plain_rack }
import ./floor { Rack }
import ./server { Server }

test "gaps are found in order, however the machines were added" {
  var hall = hall_of([plain_rack])
  for name, slot in Map.of([30, 1, 4, 6], slot => ("m{slot}", slot)) {
    hall.add(held(plain(name), 0, slot))
  }

  expect Room(hall, 0).gaps.map(gap => (gap.slot, gap.top())) == [(3, 3), (8, 29), (32, 42)]
}

test "each free slot is counted under the first thing that strands it" {
  room = Room {
    gaps: [Gap { slot: 1, size: 1 }, Gap { slot: 5, size: 11 }],
    power: 1999,
    weight: 49,
  }

  expect room.tally() == Tally { usable: 2, scattered: 2, no_power: 4, no_weight: 4 }
}

test "typical servers fill the gaps from below, and what's above them is stranded" {
  room = Room {
    gaps: [Gap { slot: 1, size: 3 }, Gap { slot: 5, size: 1 }, Gap { slot: 36, size: 7 }],
    power: 1500,
    weight: 500,
  }

  expect room.runs().map(run => (run.gap.slot, run.gap.top(), run.is_stranded))
    == [(1, 2, false), (3, 3, true), (5, 5, true), (36, 39, false), (40, 42, true)]
}

test "a full rack has no gap" {
  var hall = hall_of([plain_rack])
  hall.add(held(Server { ..plain("a"), height: 42 }, 0, 1))
  expect Room(hall, 0).longest_gap() == 0 and Room(hall, 0).tally() == Tally {}
}

type Arrival {
  slot: Slot,
  height: Int where 1 <= it <= 5,
  draw: Int where 0 <= it <= 1500,
  weight: Int where 1 <= it <= 120,
}

test "usable space is what typical servers can really fill" (arrivals: List<Arrival>) {
  var hall = hall_of([Rack { ..plain_rack, feed_a: 9000, feed_b: 7200 }])
  for at, it in arrivals {
    server = Server { ..plain("m{at}"), height: it.height, draw: it.draw, weight: it.weight }
    machine = held(server, 0, it.slot)
    if not hall.allows(machine) { continue }
    foreseen = Room(hall, 0).after(machine)
    hall.add(machine)
    expect Room(hall, 0) == foreseen
  }

  tally = Room(hall, 0).tally()
  expect Room(hall, 0).runs().sum(run => if run.is_stranded { run.gap.size } else { 0 })
    == tally.stranded()
  for slot in 1..=42 {
    typical = held(Server { ..plain("typical{slot}"), draw: 500, weight: 25 }, 0, slot)
    if hall.allows(typical) { hall.add(typical) }
  }

  expect tally.usable == 2 * hall.machines.count(it => it.server.name.starts_with("typical"))
  expect tally.stranded() == 42 - hall.machines.sum(it => it.server.height)
}
