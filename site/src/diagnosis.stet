// Explains why a rack can or can't take a server. It only informs: `positions` decides.
import ./floor { RackId, rack_count, rack_name, slot_count }
import ./hall { Hall }
import ./machine { Cable, Machine }
import ./server { Medium, Server }
import ./space { Room }
import ./wiring { Reach }

// The checks, in the order in which they narrow the hall down.
pub table Check | label: Str       | failure: Str {
  space         | "Room on paper"  | "Too few slots"
  unbroken      | "Unbroken slots" | "Scattered"
  depth         | "Deep enough"    | "Shallow"
  weight        | "Bears weight"   | "Weight"
  power         | "Either feed"    | "Power"
  ports         | "Ports in reach" | "No ports"
  apart         | "Kept apart"     | "Apart"
  limit         | "Order's limit"  | "Limit"
}

// The free ports that a server's cables could reach.
pub data Ports { copper: Int, fiber: Int }

fn Ports.new(free: [Cable], reach: Reach) -> Ports {
  Ports {
    copper: reach.ports_among(free, :copper).size,
    fiber: reach.ports_among(free, :fiber).size,
  }
}

fn Ports.are_enough_for(self, server: Server) -> Bool {
  @copper >= server.copper and @fiber >= server.fiber
}

// How the server's rivals rule a rack out, if they do. Only the most direct way is given.
pub type RivalVerdict =
  | clear
  | inside(rivals: List<Text>)
  | plugged_in(rivals: List<Text>)
  // The first use a switch that the server needs, and the others only stand in that switch's rack.
  | at_switches(users: List<Text>, neighbors: List<Text>)

// How an order's limit rules a rack out, if it does. It's `unreached` until it has closed any rack.
pub type LimitVerdict = unreached | clear | rack_closed | switches_closed(List<RackId>)

pub data Diagnosis {
  rack: RackId,
  server: Server,
  room: Room,
  depth: Int,
  // Ports are counted from this slot.
  highest_slot: Int,
  ports: Ports,
  rivals: RivalVerdict,
  limit: LimitVerdict,
}

// Each rack's diagnosis, in the racks' order. `closed` has those that are at an order's limit.
pub fn diagnose(hall: Hall, server: Server, closed: [RackId] = []) -> List<Diagnosis> {
  free = wiring.free_ports(hall)
  open = wiring.open_ports(hall, server)
  rivals = hall.rivals_of(server)
  List.filled_by(rack_count, rack => {
    room = Room(hall, rack)
    reach = Reach(server, rack, highest_slot(room, server))
    Diagnosis {
      rack,
      server,
      room,
      depth: hall.racks[rack].depth,
      highest_slot: reach.slot,
      ports: Ports(free, reach),
      rivals: judge_rivals(rivals, free, open, server, reach),
      limit: judge_limit(closed, open, server, reach),
    }
  })
}

// `open` has the `free` ports that aren't in a rack that a rival depends on.
fn judge_rivals(
  rivals: [Machine],
  free: [Cable],
  open: [Cable],
  server: Server,
  reach: Reach,
) -> RivalVerdict {
  inside = rivals.filter(it => it.rack == reach.rack)
  if not inside.is_empty() { return :inside(names(inside)) }
  plugged_in = rivals.filter(it => it.cables.any(cable => cable.switch == reach.rack))
  if not plugged_in.is_empty() { return :plugged_in(names(plugged_in)) }

  needed = needed_switches(free, open, server, reach) else return :clear
  users = rivals.filter(it => needed.any(switch => it.uses_switch(switch)))
  neighbors = rivals.filter(it => needed.has(it.rack) and not users.has(it))
  :at_switches(names(users), names(neighbors))
}

fn names(machines: [Machine]) -> List<Text> { machines.map(it => it.server.name) }

// The limit is blamed only for ports that the rivals have left `open`.
fn judge_limit(closed: [RackId], open: [Cable], server: Server, reach: Reach) -> LimitVerdict {
  if closed.is_empty() { return :unreached }
  if closed.has(reach.rack) { return :rack_closed }

  allowed = open.filter(port => not closed.has(port.switch))
  needed = needed_switches(open, allowed, server, reach) else return :clear
  :switches_closed(needed.filter(it => closed.has(it)))
}

// A rule cuts the ports down from `before` to `after`. If that's what leaves the server short,
// these are the switches in reach that had a port of a medium that it's short of.
fn needed_switches(before: [Cable], after: [Cable], server: Server, reach: Reach) -> List<RackId>? {
  scarce = Medium.all.filter(it => reach.ports_among(after, it).size < server.cables_needed(it))
  if scarce.is_empty() or not Ports(before, reach).are_enough_for(server) { return none }
  ports = scarce.flat_map(medium => reach.ports_among(before, medium))
  Set.of(ports.map(port => port.switch)).keys()
}

// Cables reach farthest from the highest position. A rack with no gap is judged from its top.
fn highest_slot(room: Room, server: Server) -> Int {
  top = room.gaps.last_where(gap => gap.size >= server.height)?.top() else slot_count
  top - server.height + 1
}

pub fn Diagnosis.passes(self, check: Check) -> Bool {
  match check {
    :space => @room.tally().free() >= @server.height
    :unbroken => @room.longest_gap() >= @server.height
    :depth => @depth >= @server.depth
    :weight => @room.weight >= @server.weight
    :power => @room.power >= @server.draw
    :ports => @ports.are_enough_for(@server)
    :apart => @rivals is :clear
    :limit => @limit is :unreached | :clear
  }
}

// The limit is left out until it has closed a rack.
pub fn Diagnosis.checks(self) -> List<Check> {
  Check.all.filter(it => it != :limit or @limit is not :unreached)
}

pub fn Diagnosis.failures(self) -> List<Check> { Check.all.filter(check => not @passes(check)) }

pub fn Diagnosis.first_failure(self) -> Check? {
  Check.all.first_where(check => not @passes(check))
}

// How many racks pass a check and all those before it, and how many that check rules out.
pub data Stage { key check: Check, left: Int, lost: Int }

pub fn funnel(racks: [Diagnosis]) -> List<Stage> {
  var stages = List<Stage>(), left: Int = racks.size
  for check in racks.first()?.checks() else [] {
    lost = racks.count(rack => rack.first_failure() == check)
    left -= lost
    stages.push(Stage { check, left, lost })
  }

  stages
}

// The racks that would take the server, if it weren't for the limit.
pub fn barred_by_limit(racks: [Diagnosis]) -> List<RackId> {
  racks.filter(it => it.first_failure() == Check.limit).map(it => it.rack)
}

// The racks that fail the fewest checks. Of those, one that fails later in the order is nearer,
// since a longer cable is easier to find than a deeper rack.
pub fn nearest_misses(racks: [Diagnosis], most: Size) -> List<Diagnosis> {
  var misses = racks.filter(rack => rack.first_failure() is not none)
  misses.sort_by(rack => (rack.failures().size, -Int(rack.failures()[0]), -rack.room.power))
  misses.truncate(most)
  misses
}

pub fn Diagnosis.explain(self, check: Check) -> Text {
  match check {
    :space => "{@room.tally().free()}U is free in all, and it needs {@server.height}U."
    :unbroken => "The longest gap is {@room.longest_gap()}U, and it needs {@server.height}U."
    :depth =>
      "The rack takes {@depth.with_commas()} mm, and it needs {@server.depth.with_commas()} mm."
    :weight =>
      "The rack can bear {@room.weight} kg more, and it weighs {@server.weight.with_commas()} kg."
    :power => "With a feed down, {@room.power.with_commas()} W is spare, and it draws {@server.draw.with_commas()} W."
    :ports => @explain_ports()
    :apart => @rivals.explain()
    :limit => @limit.explain()
  }
}

fn Diagnosis.explain_ports(self) -> Text {
  free = "{@ports.copper} copper and {@ports.fiber} fiber"
  needed = "{@server.copper} copper and {@server.fiber} fiber"
  "{free} ports are free within {@server.reach} m of U{@highest_slot}, and it needs {needed}."
}

fn RivalVerdict.explain(self) -> Text {
  match self {
    :clear => "Nothing that it's kept apart from is in the way."
    :inside(rivals) => "It would share this rack with {rivals.join(" and ")}."
    :plugged_in(rivals) => {
      verb = if rivals.size == 1 { "is" } else { "are" }
      "{rivals.join(" and ")} {verb} plugged into this rack's switch."
    }
    :at_switches(users, neighbors) => {
      var ways = List<Text>()
      if not users.is_empty() { ways.push("share a switch with {users.join(" or ")}") }
      if not neighbors.is_empty() {
        ways.push("use a switch in the same rack as {neighbors.join(" or ")}")
      }

      "It would {ways.join(", or ")}."
    }
  }
}

fn LimitVerdict.explain(self) -> Text {
  match self {
    :unreached | :clear => "The order's limit isn't in the way."
    :rack_closed => "As many of the order as its limit allows already depend on this rack."
    :switches_closed(racks) => {
      switches = racks.map(it => rack_name(it)).join(" or ")
      "It would need the switch in {switches}, where the order has reached its limit."
    }
  }
}
