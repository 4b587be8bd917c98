// Facts about the rules that the proofs in other files rely on.
import ./floor { RackId, Racks }
import ./machine { Cable, Machine }
import ./rules

// A sound hall stays sound with one more machine just when that machine keeps the rules.
pub proof fn one_more(racks: Racks, machines: [Machine], added: Machine) {
  require rules.is_sound(racks, machines)

  spec joined = machines + [added]
  claim rules.is_sound(racks, joined)
    == (rules.fits_frame(racks, added)
      and rules.is_cabled(added)
      and machines.all(other => rules.get_along(other, added))
      and rules.bears_weight(racks, joined, added.rack)
      and rules.survives_either_feed(racks, joined, added.rack)
      and added.cables.all(cable => rules.has_enough_ports(racks, joined, cable)))

  prove rules.all_get_along(joined) == machines.all(other => rules.get_along(other, added))
}

// A sound hall was sound before its last machine came.
pub proof fn one_fewer(racks: Racks, machines: [Machine], last: Machine) {
  require rules.is_sound(racks, machines + [last])
  claim rules.is_sound(racks, machines)
}

// Taking machines out of a hall breaks no rule.
pub proof fn any_fewer(racks: Racks, machines: [Machine], stays: fn(Machine) -> Bool) {
  require rules.is_sound(racks, machines)

  spec rest = machines.filter(stays)
  claim rules.is_sound(racks, rest)

  prove rules.all_get_along(rest)
}

// No port is taken more often than it's listed.
pub spec fn is_drawn_from(taken: [Cable], ports: [Cable]) -> Bool {
  every port: Cable {
    taken.count(it => it == port) <= ports.count(it => it == port)
  }
}

// What's drawn from a list can't have more ports of some sort than that list has.
pub proof fn drawn_counts(taken: [Cable], ports: [Cable], is_of_sort: fn(Cable) -> Bool) {
  require is_drawn_from(taken, ports)
  claim taken.count(is_of_sort) <= ports.count(is_of_sort)

  // By induction, take one port off both lists.
  if taken.last() is some(last) {
    at = ports.find(last) else return
    drawn_counts(taken[..taken.size - 1], ports[..at] + ports[at + 1..], is_of_sort)
  }
}
