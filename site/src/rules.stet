// The rules of the hall, written as plainly as they can be. None of this runs. It's what the code
// in the other files is proved against, so it mustn't be merged with that code.
import ./floor { RackId, Racks, Slot }
import ./machine { Cable, Machine }
import ./server { Server }

// A hall is sound if it keeps every rule. Holds count just as installed machines do.
pub spec fn is_sound(racks: Racks, machines: [Machine]) -> Bool {
  machines.all(machine => fits_frame(racks, machine) and is_cabled(machine))
    and all_get_along(machines)
    and (every rack: RackId { bears_weight(racks, machines, rack) })
    and (every rack: RackId { survives_either_feed(racks, machines, rack) })
    and (every cable: Cable { has_enough_ports(racks, machines, cable) })
}

pub spec fn fits_frame(racks: Racks, machine: Machine) -> Bool {
  machine.slot + machine.server.height - 1 <= 42
    and machine.server.depth <= racks[machine.rack].depth
}

// The machine has just the cables that it asked for, and each reaches its switch.
pub spec fn is_cabled(machine: Machine) -> Bool {
  machine.cables.count(cable => cable.medium == :copper) == machine.server.copper
    and machine.cables.count(cable => cable.medium == :fiber) == machine.server.fiber
    and machine.cables.all(cable => {
      cable_needed(machine.rack, machine.slot, cable.switch) <= machine.server.reach * 1000
    })
}

// In millimeters: 45 a slot up to slot 42, and 500 of slack. To another rack it's 600 more, and 600
// for each rack along and 2400 for each row across. There are eight racks in a row.
pub spec fn cable_needed(from: RackId, slot: Slot, switch: RackId) -> Int {
  by_trays = 600 + 600 * steps(from % 8, switch % 8) + 2400 * steps(from / 8, switch / 8)
  45 * (42 - slot) + 500 + if from == switch { 0 } else { by_trays }
}

spec fn steps(from: Int, to: Int) -> Int { max(from, to) - min(from, to) }

pub spec fn all_get_along(machines: [Machine]) -> Bool {
  every later in 0..machines.size {
    every earlier in 0..later { get_along(machines[earlier], machines[later]) }
  }
}

pub spec fn get_along(a: Machine, b: Machine) -> Bool {
  a.server.name != b.server.name
    and not share_slot(a, b)
    and (if must_be_apart(a.server, b.server) { not depend_on_same_rack(a, b) })
}

pub spec fn share_slot(a: Machine, b: Machine) -> Bool {
  a.rack == b.rack and a.slot < b.slot + b.server.height and b.slot < a.slot + a.server.height
}

pub spec fn must_be_apart(a: Server, b: Server) -> Bool {
  a.apart_from.has(b.name) or b.apart_from.has(a.name)
}

pub spec fn depend_on_same_rack(a: Machine, b: Machine) -> Bool {
  any rack: RackId { depends_on(a, rack) and depends_on(b, rack) }
}

// A machine depends on its own rack, and on the rack of each switch that it's plugged into.
pub spec fn depends_on(machine: Machine, rack: RackId) -> Bool {
  machine.rack == rack or machine.cables.any(cable => cable.switch == rack)
}

pub spec fn bears_weight(racks: Racks, machines: [Machine], rack: RackId) -> Bool {
  machines.sum(it => if it.rack == rack { it.server.weight } else { 0 }) <= racks[rack].weight_limit
}

pub spec fn survives_either_feed(racks: Racks, machines: [Machine], rack: RackId) -> Bool {
  load = machines.sum(it => if it.rack == rack { it.server.draw } else { 0 })
  load <= racks[rack].feed_a and load <= racks[rack].feed_b
}

// How many ports of this cable's medium its switch has that no cable is in.
pub spec fn ports_left(racks: Racks, machines: [Machine], cable: Cable) -> Int {
  host = racks[cable.switch]
  ports = if cable.medium == :copper { host.copper_ports } else { host.fiber_ports }
  ports - machines.sum(it => it.cables.count(other => other == cable))
}

pub spec fn has_enough_ports(racks: Racks, machines: [Machine], cable: Cable) -> Bool {
  ports_left(racks, machines, cable) >= 0
}
