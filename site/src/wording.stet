// How positions and amounts are put into words, so that every part of the page agrees.
import ./floor { cable_length, rack_name }
import ./machine { Machine }
import ./ranking { Offer }
import ./server { Server }

pub fn slots_of(machine: Machine) -> Text {
  if machine.server.height == 1 { "U{machine.slot}" } else { "U{machine.slot}–{machine.top()}" }
}

pub fn position_of(machine: Machine) -> Text { "{rack_name(machine.rack)} {slots_of(machine)}" }

pub fn summary_of(server: Server) -> Text {
  "{server.name}: {server.height}U, {server.weight} kg, {server.draw.with_commas()} W"
}

pub fn stranding(slots: Int) -> Text {
  if slots < 0 { return "Wins back {-slots}U" }
  if slots == 0 { "Strands nothing" } else { "Strands {slots}U" }
}

pub fn fit_of(offer: Offer) -> Text {
  height = offer.machine.server.height
  if offer.gap_size == height {
    "Fills its gap exactly"
  } else {
    "Takes {height}U of a gap of {offer.gap_size}U"
  }
}

// Lengths are rounded up, so that a cable of the length shown is never too short.
pub fn meters(millimeters: Int) -> Text {
  tenths = millimeters.ceil_div(100)
  "{tenths / 10}.{tenths % 10} m"
}

// A line for each switch and medium that a machine is plugged into.
pub fn cable_runs(machine: Machine) -> List<Text> {
  var lines = List<Text>()
  for cable in Set.of(machine.cables) {
    count = machine.cables.count(other => other == cable)
    length = meters(cable_length(machine.rack, machine.slot, cable.switch))
    lines.push("{count} {cable.medium.name} to {rack_name(cable.switch)}, {length}")
  }

  lines
}

expect [-2, 0, 3].map(slots => stranding(slots))
  == ["Wins back 2U", "Strands nothing", "Strands 3U"]

expect [545, 2900, 2901].map(length => meters(length)) == ["0.6 m", "2.9 m", "3.0 m"]
