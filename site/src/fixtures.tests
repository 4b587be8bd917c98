// Small halls and plain servers, for tests to vary.
import ./floor { Rack, RackId, Slot, rack_count }
import ./hall { Hall }
import ./machine { Cable, Machine }
import ./server { Server }

pub const plain_rack = Rack {
  depth: 900,
  weight_limit: 500,
  feed_a: 5000,
  feed_b: 5000,
  copper_ports: 4,
  fiber_ports: 2,
}

// A hall that starts with these racks, from A1 on. Nothing fits in the rest.
pub fn hall_of(racks: [Rack]) -> Hall {
  unusable = Rack { depth: 0, weight_limit: 0, feed_a: 0, feed_b: 0 }
  Hall(List.filled_by(rack_count, at => racks.get(at) else unusable))
}

// A hall of one rack, with a hold for each of these names.
pub fn hall_with(names: [Str]) -> Hall {
  var hall = hall_of([plain_rack])
  for at, name in names { hall.add(held(plain(name), 0, 1 + at * 2)) }
  hall
}

pub fn plain(name: Str) -> Server {
  Server { name, height: 2, depth: 700, weight: 20, draw: 400, copper: 0, fiber: 0, reach: 3 }
}

pub fn held(server: Server, rack: RackId, slot: Slot, cables: List<Cable> = []) -> Machine {
  Machine { server, rack, slot, cables, kind: :held }
}

// A plain hold with these marks.
pub fn marking(name: Str, marks: List<Text>, rack: RackId, slot: Slot = 1) -> Machine {
  held(Server { ..plain(name), apart_from: marks }, rack, slot)
}

pub fn copper(switch: RackId) -> Cable { Cable { switch, medium: :copper } }

pub fn fiber(switch: RackId) -> Cable { Cable { switch, medium: :fiber } }
