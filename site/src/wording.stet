// How positions and amounts are put into words, so that every part of the page agrees.
import ./floor { rack_name }
import ./machine { Machine }

pub fn slots_of(machine: Machine) -> Text {
  if machine.server.height == 1 { "U{machine.slot}" } else { "U{machine.slot}–{machine.top()}" }
}

pub fn position_of(machine: Machine) -> Text { "{rack_name(machine.rack)} {slots_of(machine)}" }
