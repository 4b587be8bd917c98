// Finds every exact position in which a server could be held.
import ./floor { RackId, Slot, rack_count, slot_count }
import ./hall { Hall }
import ./lemmas
import ./machine { Cable, Machine }
import ./rules { is_sound }
import ./server { Server }
import ./wiring { Reach }

// The search passes over the racks that are closed, for slots and cables alike.
pub fn positions(hall: Hall, server: Server, closed: [RackId] = []) -> List<Machine> {
  // Each is a hold for this very server, and the hall would keep every rule with it.
  claim every found in result { is_option(hall, server, closed, found) }

  // None is missed. If any way of cabling the server would work in a slot, that slot is listed.
  claim every machine: Machine {
    if is_option(hall, server, closed, machine) { lists(result, machine) }
  }

  claim every found in result { wiring.has_nearest_ports(hall, closed, found) }

  // No slot is listed twice.
  claim is_in_walking_order(result)

  var found = List<Machine>()
  if hall.has_name(server.name) { return found }
  ports = wiring.open_ports(hall, server, closed)
  for rack in 0..rack_count {
    invariant is_in_walking_order(found) and found.all(it => it.rack < rack)
    invariant every machine: Machine {
      if machine.rack < rack and is_option(hall, server, closed, machine) { lists(found, machine) }
    }

    if closed.has(rack) { continue }
    if hall.suits(rack, server) {
      found.append(positions_in(hall, server, closed, ports, rack))
    }
  }

  found
}

pub spec fn is_position(hall: Hall, server: Server, machine: Machine) -> Bool {
  machine.server == server
    and machine.kind == :held
    and is_sound(hall.racks, hall.machines + [machine])
}

// A position that depends on no rack that's closed.
pub spec fn is_option(hall: Hall, server: Server, closed: [RackId], machine: Machine) -> Bool {
  is_position(hall, server, machine) and avoids(machine, closed)
}

pub spec fn avoids(machine: Machine, closed: [RackId]) -> Bool {
  not closed.has(machine.rack) and machine.cables.all(cable => not closed.has(cable.switch))
}

pub spec fn lists(found: [Machine], machine: Machine) -> Bool {
  any it in found { it.rack == machine.rack and it.slot == machine.slot }
}

pub spec fn comes_before(a: Machine, b: Machine) -> Bool {
  a.rack < b.rack or (a.rack == b.rack and a.slot < b.slot)
}

pub spec fn is_in_walking_order(found: [Machine]) -> Bool {
  every later in 0..found.size {
    every earlier in 0..later { comes_before(found[earlier], found[later]) }
  }
}

fn positions_in(
  hall: Hall,
  server: Server,
  closed: [RackId],
  ports: [Cable],
  rack: RackId,
) -> List<Machine> {
  proved require not hall.has_name(server.name)
    and hall.suits(rack, server)
    and not closed.has(rack)
  proved require wiring.are_open(ports, hall, server, closed)
  claim every found in result { is_option(hall, server, closed, found) }
  claim every machine: Machine {
    if machine.rack == rack and is_option(hall, server, closed, machine) { lists(result, machine) }
  }

  claim every found in result { wiring.has_nearest_ports(hall, closed, found) }
  claim is_in_walking_order(result) and result.all(it => it.rack == rack)

  var found = List<Machine>()
  for slot in 1..slot_count + 1 {
    invariant every machine: Machine {
      if machine.rack == rack and machine.slot < slot and is_option(hall, server, closed, machine) {
        lists(found, machine)
      }
    }

    if position_at(hall, server, closed, ports, rack, slot) is some(machine) { found.push(machine) }
  }

  found
}

fn position_at(
  hall: Hall,
  server: Server,
  closed: [RackId],
  ports: [Cable],
  rack: RackId,
  slot: Slot,
) -> Machine? {
  proved require not hall.has_name(server.name)
    and hall.suits(rack, server)
    and not closed.has(rack)
  proved require wiring.are_open(ports, hall, server, closed)
  claim if result is some(it) {
    it.rack == rack and it.slot == slot and is_option(hall, server, closed, it)
  }

  claim if result is some(it) { wiring.has_nearest_ports(hall, closed, it) }
  claim if result is none {
    every it: Machine {
      not (it.rack == rack and it.slot == slot and is_option(hall, server, closed, it))
    }
  }

  prove every it: Machine {
    if it.server == server and it.kind == :held and it.rack == rack and it.slot == slot {
      (is_sound(hall.racks, hall.machines + [it]) and avoids(it, closed))
        == (hall.is_free(rack, slot, server.height)
          and wiring.is_wiring(it.cables, ports, server, Reach(server, rack, slot)))
    }
  } by {
    what_is_left_to_check(hall, closed, ports, it)
  }

  if not hall.is_free(rack, slot, server.height) { return none }
  cables = try wiring.wire(ports, server, Reach(server, rack, slot))
  Machine { server, rack, slot, cables, kind: :held }
}

// In a rack that suits the server, the rules ask only for free slots and a wiring.
proof fn what_is_left_to_check(hall: Hall, closed: [RackId], ports: [Cable], machine: Machine) {
  spec server = machine.server

  require machine.kind == :held and not closed.has(machine.rack)
  require not hall.has_name(server.name) and hall.suits(machine.rack, server)
  require wiring.are_open(ports, hall, server, closed)

  claim (is_sound(hall.racks, hall.machines + [machine]) and avoids(machine, closed))
    == (hall.is_free(machine.rack, machine.slot, server.height)
      and wiring.is_wiring(
        machine.cables,
        ports,
        server,
        Reach(server, machine.rack, machine.slot),
      ))

  spec joined = hall.machines + [machine]
  lemmas.one_more(hall.racks, hall.machines, machine)
  prove every cable in machine.cables { machine.cables.count(it => it == cable) > 0 }
  prove if is_sound(hall.racks, joined) and avoids(machine, closed) {
    every cable: Cable {
      machine.cables.count(it => it == cable) <= ports.count(it => it == cable)
    }
  } by {
    prove every cable: Cable {
      machine.cables.count(it => it == cable) <= ports.count(it => it == cable)
    } by {
      count_range(machine.cables, it => it == cable)
      prove rules.has_enough_ports(hall.racks, joined, cable)
    }
  }
}
