// What must never happen in a hall, worded from the operator's side and not from the rules. If a
// rule were written wrongly, one of these should stop being provable.
import ./floor { RackId, Slot }
import ./hall { Hall }
import ./machine { Machine }

spec fn fills(machine: Machine, rack: RackId, slot: Slot) -> Bool {
  machine.rack == rack and machine.slot <= slot and slot - machine.slot < machine.server.height
}

// Nobody arrives with a server to find another in one of its slots.
pub proof fn no_slot_is_promised_twice(
  hall: Hall,
  one: Size,
  other: Size,
  rack: RackId,
  slot: Slot,
) {
  require one < hall.machines.size, other < hall.machines.size, one != other
  claim not (fills(hall.machines[one], rack, slot) and fills(hall.machines[other], rack, slot))
}

// A failed switch never cuts off both a machine and one that it named.
pub proof fn no_switch_serves_both(hall: Hall, one: Size, other: Size, switch: RackId) {
  require one < hall.machines.size, other < hall.machines.size, one != other
  require hall.machines[one].server.apart_from.has(hall.machines[other].server.name)
  claim not (hall.machines[one].uses_switch(switch) and hall.machines[other].uses_switch(switch))
  claim hall.machines[one].rack != hall.machines[other].rack
}
