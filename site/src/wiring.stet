// Chooses the ports for a server's cables. A free port is written as the Cable that would take it,
// so a switch with three free copper ports appears in a list of ports three times.
import ./floor { RackId, Slot, cable_length, rack_count }
import ./hall { Hall }
import ./lemmas
import ./machine { Cable, Machine }
import ./rules
import ./server { Medium, Server }

pub fn free_ports(hall: Hall) -> List<Cable> {
  var ports = List<Cable>()
  for switch in 0..rack_count {
    for medium in Medium.all {
      port = Cable { switch, medium }
      ports.append(List.filled(hall.free_port_count(port), port))
    }
  }

  ports
}

// Every free port in the hall, apart from those in a rack that's closed, or that a rival of the
// server depends on.
pub fn open_ports(hall: Hall, server: Server, closed: [RackId] = []) -> List<Cable> {
  claim are_open(result, hall, server, closed)

  var ports = List<Cable>()
  for switch in 0..rack_count {
    invariant every cable: Cable {
      ports.count(it => it == cable)
        == if cable.switch < switch { usable(hall, server, closed, cable) } else { 0 }
    }

    if closed.has(switch) { continue }
    ports.append(ports_like(hall, server, Cable { switch, medium: :copper }))
    ports.append(ports_like(hall, server, Cable { switch, medium: :fiber }))
  }

  ports
}

pub spec fn are_open(ports: [Cable], hall: Hall, server: Server, closed: [RackId]) -> Bool {
  every cable: Cable {
    ports.count(it => it == cable) == usable(hall, server, closed, cable)
  }
}

spec fn usable(hall: Hall, server: Server, closed: [RackId], cable: Cable) -> Int {
  is_barred = hall.machines.any(other => {
    rules.must_be_apart(other.server, server) and rules.depends_on(other, cable.switch)
  })

  if is_barred or closed.has(cable.switch) { return 0 }
  max(0, rules.ports_left(hall.racks, hall.machines, cable))
}

fn ports_like(hall: Hall, server: Server, port: Cable) -> List<Cable> {
  claim every cable: Cable {
    result.count(it => it == cable)
      == if cable == port { usable(hall, server, [], cable) } else { 0 }
  }

  free = hall.free_port_count(port)
  if free <= 0 or hall.has_rival_depending_on(port.switch, server) { return [] }
  List.filled(free, port)
}

// Where a server's cables start, and how many millimeters they can run.
pub data Reach { rack: RackId, slot: Slot, length: Int }

pub fn Reach.new(server: Server, rack: RackId, slot: Slot) -> Reach {
  Reach { rack, slot, length: server.reach * 1000 }
}

pub fn Reach.gets_to(self, switch: RackId) -> Bool { cable_length(@rack, @slot, switch) <= @length }

pub fn Reach.covers(self, port: Cable) -> Bool { @gets_to(port.switch) }

pub fn Reach.ports_among(self, ports: [Cable], medium: Medium) -> List<Cable> {
  ports.filter(port => port.medium == medium and @covers(port))
}

// The nearest ports that will take all of a server's cables, if there are enough.
pub fn wire(ports: [Cable], server: Server, reach: Reach) -> List<Cable>? {
  claim if result is some(cables) { is_wiring(cables, ports, server, reach) }
  claim if result is some(cables) { are_nearest(cables, ports, reach) }
  claim if result is none {
    every cables: List<Cable> { not is_wiring(cables, ports, server, reach) }
  }

  copper = try nearest(ports, :copper, server.copper, reach)
  fiber = try nearest(ports, :fiber, server.fiber, reach)
  prove copper.count(it => it.medium == :copper) == copper.size

  copper + fiber
}

pub spec fn is_wiring(cables: [Cable], ports: [Cable], server: Server, reach: Reach) -> Bool {
  cables.count(it => it.medium == :copper) == server.copper
    and cables.count(it => it.medium == :fiber) == server.fiber
    and cables.all(it => reach.covers(it))
    and lemmas.is_drawn_from(cables, ports)
}

// No cable goes past a port of its medium that's left free.
pub spec fn are_nearest(cables: [Cable], ports: [Cable], reach: Reach) -> Bool {
  every cable in cables {
    every port: Cable {
      if port.medium == cable.medium and is_nearer(port, cable, reach.rack, reach.slot) {
        cables.count(it => it == port) >= ports.count(it => it == port)
      }
    }
  }
}

// The same, of the ports in the hall that this machine may use.
pub spec fn has_nearest_ports(hall: Hall, closed: [RackId], machine: Machine) -> Bool {
  every cable in machine.cables {
    every port: Cable {
      if port.medium == cable.medium and is_nearer(port, cable, machine.rack, machine.slot) {
        machine.cables.count(it => it == port) >= usable(hall, machine.server, closed, port)
      }
    }
  }
}

spec fn is_nearer(one: Cable, other: Cable, rack: RackId, slot: Slot) -> Bool {
  rules.cable_needed(rack, slot, one.switch) < rules.cable_needed(rack, slot, other.switch)
}

fn nearest(ports: [Cable], medium: Medium, wanted: Size, reach: Reach) -> List<Cable>? {
  claim if result is some(cables) {
    cables.size == wanted
      and cables.all(it => it.medium == medium and reach.covers(it))
      and lemmas.is_drawn_from(cables, ports)
      and are_nearest(cables, ports, reach)
  }

  claim if result is none {
    every cables: List<Cable> {
      if cables.all(it => reach.covers(it)) and lemmas.is_drawn_from(cables, ports) {
        cables.count(it => it.medium == medium) < wanted
      }
    }
  }

  // No wiring can use more ports than are in reach, so if those are too few, there's none.
  prove every cables: List<Cable> {
    if lemmas.is_drawn_from(cables, ports) and cables.all(it => reach.covers(it)) {
      cables.count(it => it.medium == medium) <= reach.ports_among(ports, medium).size
    }
  } by {
    lemmas.drawn_counts(cables, ports, it => it.medium == medium and reach.covers(it))
  }

  var near = reach.ports_among(ports, medium)
  if near.size < wanted { return none }
  near.sort_by(port => cable_length(reach.rack, reach.slot, port.switch))

  // The sort lost no port in reach, and none that's cut off is nearer than one that's kept.
  prove every port: Cable {
    if port.medium == medium and reach.covers(port) {
      near.count(it => it == port) == ports.count(it => it == port)
    }
  }

  prove every cable in near[..wanted] {
    every port in near[wanted..] { not is_nearer(port, cable, reach.rack, reach.slot) }
  }

  prove are_nearest(near[..wanted], ports, reach)
  near.truncate(wanted)
  near
}
