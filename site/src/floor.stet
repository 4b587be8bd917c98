// The hall's floor: where the racks stand, what each can take, and how far a cable has to run.
import ./rules
import ./server { Medium }

pub const row_count = 4
pub const racks_per_row = 8
pub const rack_count = row_count * racks_per_row
pub const slot_count = 42

// Racks are numbered along each row in turn, so 0 is A1 and 8 is B1.
pub type RackId = Int where 0 <= it < rack_count

// Slots are numbered from the bottom, as they are on a rack's rails.
pub type Slot = Int where 1 <= it <= slot_count

pub type Capacity = Int where 0 <= it <= 100_000
pub type PortCount = Int where 0 <= it <= 96

pub data Rack {
  depth: Capacity,
  weight_limit: Capacity,
  feed_a: Capacity,
  feed_b: Capacity,
  // These are the ports of the switch in the top slot. A rack without a switch has none.
  copper_ports: PortCount = 0,
  fiber_ports: PortCount = 0,
}

pub type Racks = List<Rack> where it.size == rack_count

pub fn Rack.ports(self, medium: Medium) -> PortCount {
  match medium {
    :copper => @copper_ports
    :fiber => @fiber_ports
  }
}

pub fn Rack.has_switch(self) -> Bool { @copper_ports + @fiber_ports > 0 }

pub fn row_of(rack: RackId) -> Int { rack / racks_per_row }

pub fn column_of(rack: RackId) -> Int { rack % racks_per_row }

pub fn row_name(row: Int) -> Str { ["A", "B", "C", "D"][row] }

pub fn rack_name(rack: RackId) -> Text { "{row_name(row_of(rack))}{column_of(rack) + 1}" }

const slot_mm = 45
const slack_mm = 500
const tray_climb_mm = 600
const rack_pitch_mm = 600
const row_pitch_mm = 2400

// The millimeters of cable from a slot to the switch at the top of a rack. A cable to another rack
// climbs to the overhead trays, follows them along the row and across the aisles, and drops again.
pub fn cable_length(from: RackId, slot: Slot, switch: RackId) -> Int {
  claim result == rules.cable_needed(from, slot, switch)

  inside = (slot_count - slot) * slot_mm + slack_mm
  if from == switch { return inside }
  along = (column_of(from) - column_of(switch)).abs() * rack_pitch_mm
  across = (row_of(from) - row_of(switch)).abs() * row_pitch_mm
  inside + tray_climb_mm + along + across
}

expect [0, 7, 8, 31].map(rack => rack_name(rack)) == ["A1", "A8", "B1", "D8"]

// Rack names are all that an operator has to go by, so lengths have to agree with them.
test "a cable is as long as the walk between the racks that its ends are named for" {
  for from in 0..rack_count {
    for switch in 0..rack_count {
      var at = rack_name(from).into_bytes(), walked = 0
      goal = rack_name(switch)
      for part, pitch in [2400, 600] {
        while at[part] != goal[part] {
          at[part] = if at[part] < goal[part] { at[part] + 1 } else { at[part] - 1 }
          walked += pitch
        }
      }

      expect cable_length(from, 42, switch) == if walked == 0 { 500 } else { 1100 + walked }
    }
  }
}

test "a cable runs up its rack, and then by the trays" {
  expect cable_length(0, 41, 0) == 545
  expect cable_length(0, 1, 0) == 2345
  expect cable_length(2, 41, 0) == 545 + 600 + 1200
  expect cable_length(0, 41, 8) == 545 + 600 + 2400

  // A8 and B1 have neighboring numbers, but they stand at opposite ends of their rows.
  expect cable_length(7, 41, 8) == 545 + 600 + 4200 + 2400
}
