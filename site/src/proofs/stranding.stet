part of stranding

pub proof fn goes_into_vacant_slots(racks: Racks, machines: [Machine], added: Machine) {
  require is_sound(racks, machines + [added])
  claim every slot in added.slot..added.slot + added.server.height {
    is_vacant(machines, added.rack, slot)
  }
}

proof fn a_slot_adds_at_most_one_pair(machines: [Machine], rack: RackId, top: Int) {
  decreases top
  claim pairs(machines, rack, top - 1)
    <= pairs(machines, rack, top)
    <= pairs(machines, rack, top - 1) + 1

  if top > 0 { a_slot_adds_at_most_one_pair(machines, rack, top - 1) }
}

proof fn any_pair_costs_one_or_more(machines: [Machine], added: Machine, top: Int) {
  spec (rack, slot) = (added.rack, added.slot)

  require added.server.height == 2,
    is_vacant(machines, rack, slot),
    is_vacant(machines, rack, slot + 1)
  require top > slot
  decreases top

  claim pairs(machines + [added], rack, top) < pairs(machines, rack, top)

  a_slot_adds_at_most_one_pair(machines, rack, top)
  if top > slot + 1 { any_pair_costs_one_or_more(machines, added, top - 1) }
  if top > slot + 2 { any_pair_costs_one_or_more(machines, added, top - 2) }
}

proof fn each_uses_up_a_place(hall: Hall, rack: RackId, arrivals: [Machine]) {
  require arrivals.all(it => it.rack == rack and is_typical(it.server))
  require is_sound(hall.racks, hall.machines + arrivals)

  spec joined = hall.machines + arrivals
  claim pairs(joined, rack, 42) + arrivals.size <= pairs(hall.machines, rack, 42)
  claim watts_left(hall.racks, joined, rack) + 500 * arrivals.size
    == watts_left(hall.racks, hall.machines, rack)
  claim kilograms_left(hall.racks, joined, rack) + 25 * arrivals.size
    == kilograms_left(hall.racks, hall.machines, rack)

  // By induction, leave off the last arrival.
  if arrivals.last() is some(last) {
    earlier = arrivals[..arrivals.size - 1]
    prove joined == hall.machines + earlier + [last]
    lemmas.one_fewer(hall.racks, hall.machines + earlier, last)
    each_uses_up_a_place(hall, rack, earlier)
    goes_into_vacant_slots(hall.racks, hall.machines + earlier, last)
    any_pair_costs_one_or_more(hall.machines + earlier, last, 42)
  }
}

// The lower slot of the highest two vacant ones, up to `top`.
spec fn highest_pair(machines: [Machine], rack: RackId, top: Int) -> Int {
  decreases top
  claim if pairs(machines, rack, top) > 0 {
    result < top and is_vacant(machines, rack, result) and is_vacant(machines, rack, result + 1)
  }

  if top < 2 { return 0 }
  if is_vacant(machines, rack, top) and is_vacant(machines, rack, top - 1) { return top - 1 }
  highest_pair(machines, rack, top - 1)
}

proof fn highest_pair_costs_one(machines: [Machine], added: Machine, top: Int) {
  spec rack = added.rack

  require added.server.height == 2, pairs(machines, rack, top) > 0
  require added.slot == highest_pair(machines, rack, top)
  decreases top

  claim pairs(machines + [added], rack, top) == pairs(machines, rack, top) - 1

  if top > added.slot + 1 { highest_pair_costs_one(machines, added, top - 1) }
}
