// These figures, and those in the page tests, were worked out by a separate program.
import ./machine { Cable }
import ./space { Room, Tally }

test "the hall has what its plans show" {
  expect sample_hall.machines.size == 460
  expect sample_hall.machines.count(it => it.kind == :switch) == 11
  expect sample_hall.holds().is_empty()
  expect sample_hall.machines_in(31).map(it => (it.server.name, Int(it.slot)))
    == [("gpu-41", 1), ("gpu-42", 5)]
  expect sample_hall.free_port_count(Cable { switch: 9, medium: :copper }) == 5
  expect sample_hall.free_port_count(Cable { switch: 9, medium: :fiber }) == 7
}

test "most of its free space is stranded" {
  tallies = List.filled_by(rack_count, rack => Room(sample_hall, rack).tally())
  expect space.total(tallies) == Tally { usable: 148, scattered: 122, no_power: 142, no_weight: 18 }
}
