// What must never happen in a hall, worded from the operator's side and not from the rules. If a
// rule were written wrongly, one of these should stop being provable.
import ./drill { Feed }
import ./floor { RackId, Slot }
import ./hall { Hall }
import ./machine { Cable, Machine }
import ./plan { Plan }
import ./positions { is_position }
import ./saved { Saved }
import ./server { Server }

spec fn fills(machine: Machine, rack: RackId, slot: Int) -> Bool {
  machine.rack == rack and machine.slot <= slot and slot - machine.slot < machine.server.height
}

// Nobody arrives with a server to find another in one of its slots.
pub proof fn no_slot_is_promised_twice(
  hall: Hall,
  one: Size,
  other: Size,
  rack: RackId,
  slot: Slot,
) {
  require one < hall.machines.size, other < hall.machines.size, one != other
  claim not (fills(hall.machines[one], rack, slot) and fills(hall.machines[other], rack, slot))
}

// A rack takes its switch down with it.
spec fn loses_slot_or_cable(machine: Machine, lost: RackId) -> Bool {
  fills(machine, lost, machine.slot)
    or machine.cables.count(it => it.switch != lost) < machine.cables.size
}

// Whichever rack is lost, a machine or the one that it named keeps all its slots and cables.
pub proof fn no_lost_rack_hurts_both(hall: Hall, one: Size, other: Size, lost: RackId) {
  require one < hall.machines.size, other < hall.machines.size, one != other
  require hall.machines[one].server.apart_from.has(hall.machines[other].server.name)
  claim not loses_slot_or_cable(hall.machines[one], lost)
    or not loses_slot_or_cable(hall.machines[other], lost)
}

// Whichever rack is lost, no more of an order's servers than its limit lose a slot or a cable.
// That's still so when only some of them are held, as after a release or an Undo.
pub proof fn no_lost_rack_hurts_too_many(plan: Plan, lost: RackId, is_held: fn(Machine) -> Bool) {
  claim if plan.order.limit is some(limit) {
    plan.placed.count(it => is_held(it) and loses_slot_or_cable(it, lost)) <= limit
  }
}

// A failed switch never cuts off both a machine and one that it named.
pub proof fn no_switch_serves_both(hall: Hall, one: Size, other: Size, switch: RackId) {
  require one < hall.machines.size, other < hall.machines.size, one != other
  require hall.machines[one].server.apart_from.has(hall.machines[other].server.name)
  claim not (hall.machines[one].uses_switch(switch) and hall.machines[other].uses_switch(switch))
  claim hall.machines[one].rack != hall.machines[other].rack
}

// A failed switch never cuts off a machine that's kept apart from that very switch.
pub proof fn no_cable_runs_to_a_rival(hall: Hall, one: Size, other: Size) {
  require one < hall.machines.size, other < hall.machines.size, one != other

  spec machine = hall.machines[one]
  spec switch = hall.machines[other]
  claim if switch.kind == :switch and machine.cables.any(it => it.switch == switch.rack) {
    not machine.server.apart_from.has(switch.server.name)
      and not switch.server.apart_from.has(machine.server.name)
  }
}

// Nobody arrives with a server that sticks out of the top of its rack, or out of the back.
pub proof fn nothing_sticks_out(hall: Hall, machine: Machine) {
  require hall.machines.has(machine)
  claim every slot: Int {
    if fills(machine, machine.rack, slot) { 1 <= slot <= 42 }
  }

  claim hall.racks[machine.rack].depth - machine.server.depth >= 0
}

// Whichever feed fails, and whichever machines are running just then, the other feed isn't tripped.
pub proof fn no_rack_goes_dark(hall: Hall, rack: RackId, failed: Feed, is_on: fn(Machine) -> Bool) {
  spec running = hall.machines.filter(it => it.rack == rack and is_on(it))
  spec watts = running.sum(it => it.server.draw)
  claim match failed {
    :a => watts <= hall.racks[rack].feed_b
    :b => watts <= hall.racks[rack].feed_a
  }
}

// A rack is never overloaded, whichever of its machines have been delivered so far.
pub proof fn no_rack_gives_way(hall: Hall, rack: RackId, has_come: fn(Machine) -> Bool) {
  spec racked = hall.machines.filter(it => it.rack == rack and has_come(it))
  claim racked.sum(it => it.server.weight) <= hall.racks[rack].weight_limit
}

// Nobody carries a cable to a switch to find all its ports of that sort full, or no switch there.
pub proof fn no_cable_is_left_dangling(hall: Hall, switch: RackId) {
  spec cables = hall.machines.flat_map(it => it.cables)
  spec host = hall.racks[switch]
  claim cables.count(it => it.switch == switch and it.medium == :copper) <= host.copper_ports
  claim cables.count(it => it.switch == switch and it.medium == :fiber) <= host.fiber_ports
  claim if cables.any(it => it.switch == switch) { host.has_switch() }

  cables_are_all_counted(hall.machines, Cable { switch, medium: :copper })
  cables_are_all_counted(hall.machines, Cable { switch, medium: :fiber })
}

proof fn cables_are_all_counted(machines: [Machine], port: Cable) {
  claim machines
      .flat_map(it => it.cables)
      .count(it => it.switch == port.switch and it.medium == port.medium)
    == machines.sum(it => it.cables.count(cable => cable == port))
}

// No server is left with one of its network sockets empty.
pub proof fn no_socket_is_left_empty(hall: Hall, machine: Machine) {
  require hall.machines.has(machine)
  claim machine.cables.size == machine.server.copper + machine.server.fiber
  claim machine.cables.count(it => it.medium == :fiber) == machine.server.fiber
}

spec fn rack_at(row: Int, column: Int) -> Int { row * 8 + column }

// No cable comes up short. Laid from the server up to the top of its rack, and then `along` racks
// and `across` rows to its switch, in either direction, it has half a meter to spare.
pub proof fn no_cable_comes_up_short(
  hall: Hall,
  machine: Machine,
  row: Int,
  column: Int,
  across: Int,
  along: Int,
) {
  require hall.machines.has(machine)
  require 0 <= column < 8, machine.rack == rack_at(row, column)
  require 0 <= column + along < 8
  require machine.cables.any(it => it.switch == rack_at(row + across, column + along))

  spec climb = (42 - machine.slot) * 45 + if across == 0 and along == 0 { 0 } else { 600 }
  claim machine.server.reach * 1000 - climb - along.abs() * 600 - across.abs() * 2400 >= 500
}

// What's been held isn't offered to the next server: not its slots, power, weight or ports.
pub proof fn no_hold_is_offered_again(saved: Saved, base: Hall, server: Server, offered: Machine) {
  require saved.is_intact(base)

  spec promised = base.machines + saved.holds + [offered]
  spec beside = promised.filter(it => it.rack == offered.rack)
  spec rack = base.racks[offered.rack]
  claim if saved.placed_in(base) returns hall and is_position(hall, server, offered) {
    (every hold in saved.holds {
      every slot: Slot {
        not (fills(hold, offered.rack, slot) and fills(offered, offered.rack, slot))
      }
    })
      and beside.sum(it => it.server.draw) <= min(rack.feed_a, rack.feed_b)
      and beside.sum(it => it.server.weight) <= rack.weight_limit
      and offered.cables.all(port => {
        promised.sum(it => it.cables.count(cable => cable == port))
          <= base.racks[port.switch].ports(port.medium)
      })
  }

  filter_sum(promised, it => it.rack == offered.rack, it => it.server.draw)
  filter_sum(promised, it => it.rack == offered.rack, it => it.server.weight)
}

// No name ever stands for two machines.
pub proof fn no_name_is_given_twice(hall: Hall, one: Size, other: Size) {
  require one < hall.machines.size, other < hall.machines.size, one != other
  claim hall.machines[one].server.name != hall.machines[other].server.name
}
