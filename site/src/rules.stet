// The rules of the hall, written as plainly as they can be. None of this runs. It's what the code
// in the other files is proved against, so it mustn't be merged with that code.
import ./floor { RackId, Racks, cable_length, slot_count }
import ./machine { Cable, Machine }

// A hall is sound if it keeps every rule. Holds count just as installed machines do.
pub spec fn is_sound(racks: Racks, machines: [Machine]) -> Bool {
  machines.all(machine => fits_frame(racks, machine) and is_cabled(machine))
    and all_get_along(machines)
    and (every rack: RackId { bears_weight(racks, machines, rack) })
    and (every rack: RackId { survives_either_feed(racks, machines, rack) })
    and (every cable: Cable { has_enough_ports(racks, machines, cable) })
}

pub spec fn fits_frame(racks: Racks, machine: Machine) -> Bool {
  machine.slot + machine.server.height - 1 <= slot_count
    and machine.server.depth <= racks[machine.rack].depth
}

// The machine has just the cables that it asked for, and each reaches its switch.
pub spec fn is_cabled(machine: Machine) -> Bool {
  machine.cables.count(cable => cable.medium == :copper) == machine.server.copper
    and machine.cables.count(cable => cable.medium == :fiber) == machine.server.fiber
    and machine.cables.all(cable => {
      cable_length(machine.rack, machine.slot, cable.switch) <= machine.server.reach * 1000
    })
}

pub spec fn all_get_along(machines: [Machine]) -> Bool {
  every later in 0..machines.size {
    every earlier in 0..later { get_along(machines[earlier], machines[later]) }
  }
}

pub spec fn get_along(a: Machine, b: Machine) -> Bool {
  a.server.name != b.server.name
    and not share_slot(a, b)
    and (if must_be_apart(a, b) { a.rack != b.rack and not share_switch(a, b) })
}

pub spec fn share_slot(a: Machine, b: Machine) -> Bool {
  a.rack == b.rack and a.slot < b.slot + b.server.height and b.slot < a.slot + a.server.height
}

pub spec fn must_be_apart(a: Machine, b: Machine) -> Bool {
  a.server.apart_from.has(b.server.name) or b.server.apart_from.has(a.server.name)
}

pub spec fn share_switch(a: Machine, b: Machine) -> Bool {
  a.cables.any(one => b.cables.any(other => one.switch == other.switch))
}

pub spec fn bears_weight(racks: Racks, machines: [Machine], rack: RackId) -> Bool {
  machines.sum(it => if it.rack == rack { it.server.weight } else { 0 }) <= racks[rack].weight_limit
}

pub spec fn survives_either_feed(racks: Racks, machines: [Machine], rack: RackId) -> Bool {
  load = machines.sum(it => if it.rack == rack { it.server.draw } else { 0 })
  load <= racks[rack].feed_a and load <= racks[rack].feed_b
}

// No more cables of this medium go to this switch than it has ports for.
pub spec fn has_enough_ports(racks: Racks, machines: [Machine], cable: Cable) -> Bool {
  host = racks[cable.switch]
  ports = if cable.medium == :copper { host.copper_ports } else { host.fiber_ports }
  machines.sum(it => it.cables.count(other => other == cable)) <= ports
}
