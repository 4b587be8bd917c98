// What stranded space is, slot by slot. None of this runs. It's what space.stet is proved against,
// so it mustn't be merged with that code, and it has its own figures for a typical server.
import ./floor { RackId, Racks, Slot }
import ./hall { Hall }
import ./lemmas
import ./machine { Machine }
import ./rules { is_sound }
import ./server { Server }

part proofs/stranding

// The free slots that typical servers (2U, 500 W, 25 kg) couldn't fill.
pub spec fn stranded(racks: Racks, machines: [Machine], rack: RackId) -> Int {
  vacancies(machines, rack, 42) - 2 * most_typical(racks, machines, rack)
}

pub spec fn is_vacant(machines: [Machine], rack: RackId, slot: Int) -> Bool {
  1 <= slot <= 42
    and machines.all(it => it.rack != rack or slot < it.slot or slot >= it.slot + it.server.height)
}

// How many slots are vacant, up to `top`.
pub spec fn vacancies(machines: [Machine], rack: RackId, top: Int) -> Int {
  decreases top

  if top < 1 { return 0 }
  vacancies(machines, rack, top - 1) + if is_vacant(machines, rack, top) { 1 } else { 0 }
}

// How many 2U servers go into the slots up to `top`, if each is put as high as it will go.
pub spec fn pairs(machines: [Machine], rack: RackId, top: Int) -> Int {
  decreases top
  claim result >= 0

  if top < 2 { return 0 }
  if is_vacant(machines, rack, top) and is_vacant(machines, rack, top - 1) {
    pairs(machines, rack, top - 2) + 1
  } else {
    pairs(machines, rack, top - 1)
  }
}

pub spec fn watts_left(racks: Racks, machines: [Machine], rack: RackId) -> Int {
  load = machines.sum(it => if it.rack == rack { it.server.draw } else { 0 })
  min(racks[rack].feed_a - load, racks[rack].feed_b - load)
}

pub spec fn kilograms_left(racks: Racks, machines: [Machine], rack: RackId) -> Int {
  racks[rack].weight_limit - machines.sum(it => if it.rack == rack { it.server.weight } else { 0 })
}

pub spec fn most_typical(racks: Racks, machines: [Machine], rack: RackId) -> Int {
  min(
    pairs(machines, rack, 42),
    min(watts_left(racks, machines, rack) / 500, kilograms_left(racks, machines, rack) / 25),
  )
}

// Whether these slots are all vacant, and can't be made longer at either end.
pub spec fn is_gap(machines: [Machine], rack: RackId, lowest: Int, size: Int) -> Bool {
  size > 0
    and (every slot in lowest..lowest + size { is_vacant(machines, rack, slot) })
    and not is_vacant(machines, rack, lowest - 1)
    and not is_vacant(machines, rack, lowest + size)
}

spec fn is_typical(server: Server) -> Bool {
  server.height == 2 and server.draw == 500 and server.weight == 25
}

// Space that's called stranded can't be used. However typical servers are arranged in a rack, the
// rules let in no more than `most_typical` of them.
pub proof fn no_more_would_fit(hall: Hall, rack: RackId, arrivals: [Machine]) {
  require arrivals.all(it => it.rack == rack and is_typical(it.server))
  require is_sound(hall.racks, hall.machines + arrivals)
  claim arrivals.size <= most_typical(hall.racks, hall.machines, rack)

  each_uses_up_a_place(hall, rack, arrivals)
}

// Space that isn't called stranded can be used. While `most_typical` is above zero, the rules let
// in one more typical server, and leave room for all the rest. Ports and depth aren't counted.
pub proof fn one_more_would_fit(hall: Hall, rack: RackId, server: Server) {
  spec most = most_typical(hall.racks, hall.machines, rack)

  require most > 0, is_typical(server)
  require server.copper == 0, server.fiber == 0, server.depth <= hall.racks[rack].depth
  require hall.machines.all(
    it => it.server.name != server.name and not rules.must_be_apart(it.server, server)
  )

  claim any slot: Slot {
    joined = hall.machines + [Machine { server, rack, slot, cables: [], kind: :held }]
    is_sound(hall.racks, joined) and most_typical(hall.racks, joined, rack) == most - 1
  }

  spec added = Machine {
    server,
    rack,
    slot: highest_pair(hall.machines, rack, 42),
    cables: [],
    kind: :held,
  }

  highest_pair_costs_one(hall.machines, added, 42)
  lemmas.one_more(hall.racks, hall.machines, added)
}
