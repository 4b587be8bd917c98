// Facts about the rules that the proofs in other files rely on.
import ./floor { RackId, Racks }
import ./machine { Cable, Machine }
import ./rules

// A sound hall stays sound with one more machine just when that machine keeps the rules.
pub proof fn one_more(racks: Racks, machines: [Machine], added: Machine) {
  require rules.is_sound(racks, machines)

  spec joined = machines + [added]
  claim rules.is_sound(racks, joined)
    == (rules.fits_frame(racks, added)
      and rules.is_cabled(added)
      and machines.all(other => rules.get_along(other, added))
      and rules.bears_weight(racks, joined, added.rack)
      and rules.survives_either_feed(racks, joined, added.rack)
      and added.cables.all(cable => rules.has_enough_ports(racks, joined, cable)))

  prove rules.all_get_along(joined) == machines.all(other => rules.get_along(other, added))
  prove every cable: Cable {
    added.cables.has(cable) or rules.has_enough_ports(racks, joined, cable)
  } by {
    count_range(added.cables, other => other == cable)
    prove rules.has_enough_ports(racks, machines, cable)
  }
}

// Taking machines out of a hall breaks no rule.
pub proof fn any_fewer(racks: Racks, machines: [Machine], stays: fn(Machine) -> Bool) {
  require rules.is_sound(racks, machines)

  spec rest = machines.filter(stays)
  claim rules.is_sound(racks, rest)

  prove rules.all_get_along(rest)
  prove every rack: RackId { rules.bears_weight(racks, rest, rack) } by {
    prove rules.bears_weight(racks, machines, rack)
  }

  prove every rack: RackId { rules.survives_either_feed(racks, rest, rack) } by {
    prove rules.survives_either_feed(racks, machines, rack)
  }

  prove every cable: Cable { rules.has_enough_ports(racks, rest, cable) } by {
    prove rules.has_enough_ports(racks, machines, cable)
  }
}
