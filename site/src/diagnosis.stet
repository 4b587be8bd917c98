// Explains why a rack can or can't take a server. It only informs: `positions` decides.
import ./floor { RackId, rack_count, rack_name, slot_count }
import ./hall { Hall }
import ./machine { Cable, Machine }
import ./server { Medium, Server }
import ./space { Room }
import ./wiring { Reach }

// The checks, in the order in which they narrow the hall down.
pub table Check | label: Str       | failure: Str {
  space         | "Room on paper"  | "Too few slots"
  unbroken      | "Unbroken slots" | "Scattered"
  depth         | "Deep enough"    | "Shallow"
  weight        | "Bears weight"   | "Weight"
  power         | "Either feed"    | "Power"
  ports         | "Ports in reach" | "No ports"
  apart         | "Kept apart"     | "Apart"
  limit         | "Order's limit"  | "Limit"
}

// The free ports that a server's cables could reach.
pub data Ports { copper: Int, fiber: Int }

fn Ports.new(free: [Cable], reach: Reach) -> Ports {
  Ports {
    copper: reach.ports_among(free, :copper).size,
    fiber: reach.ports_among(free, :fiber).size,
  }
}

fn Ports.are_enough_for(self, server: Server) -> Bool {
  @copper >= server.copper and @fiber >= server.fiber
}

pub data Diagnosis {
  rack: RackId,
  server: Server,
  room: Room,
  depth: Int,
  // Ports are counted from this slot.
  highest_slot: Int,
  ports: Ports,
  // The same, without the ports in any rack that a rival depends on.
  open_ports: Ports,
  // These rivals are in this rack, or are plugged into its switch.
  rivals_inside: List<Text>,
  rivals_plugged_in: List<Text>,
  // These use a switch with ports that the server is short of, or only stand in that switch's rack.
  rivals_on_switches: List<Text>,
  rivals_under_switches: List<Text>,
  // Whether an order's limit has closed this rack, and whether it has closed any.
  is_closed: Bool,
  has_limit: Bool,
  // The open ports, without those in any rack that's closed.
  unclosed_ports: Ports,
  // These are closed, and have open ports that the server is short of.
  closed_switches: List<RackId>,
}

// Each rack's diagnosis, in the racks' order. `closed` has those that are at an order's limit.
pub fn diagnose(hall: Hall, server: Server, closed: [RackId] = []) -> List<Diagnosis> {
  free = wiring.free_ports(hall)
  open = wiring.open_ports(hall, server)
  unclosed = open.filter(port => not closed.has(port.switch))
  rivals = hall.rivals_of(server)
  List.filled_by(rack_count, rack => {
    room = Room(hall, rack)
    reach = Reach(server, rack, highest_slot(room, server))
    wanted = wanted_switches(free, open, server, reach)
    users = rivals.filter(it => wanted.any(switch => it.uses_switch(switch)))
    Diagnosis {
      rack,
      server,
      room,
      depth: hall.racks[rack].depth,
      highest_slot: reach.slot,
      ports: Ports(free, reach),
      open_ports: Ports(open, reach),
      rivals_inside: names(rivals.filter(it => it.rack == rack)),
      rivals_plugged_in: names(rivals.filter(it => it.cables.any(cable => cable.switch == rack))),
      rivals_on_switches: names(users),
      rivals_under_switches: names(rivals.filter(it => wanted.has(it.rack) and not users.has(it))),
      is_closed: closed.has(rack),
      has_limit: not closed.is_empty(),
      unclosed_ports: Ports(unclosed, reach),
      closed_switches: wanted_switches(open, unclosed, server, reach).filter(it => closed.has(it)),
    }
  })
}

fn names(machines: [Machine]) -> List<Text> { machines.map(it => it.server.name) }

// The switches in reach that have a free port of a medium for which too few ports are open.
fn wanted_switches(free: [Cable], open: [Cable], server: Server, reach: Reach) -> List<RackId> {
  scarce = Medium.all.filter(it => reach.ports_among(open, it).size < server.cables_needed(it))
  ports = scarce.flat_map(medium => reach.ports_among(free, medium))
  Set.of(ports.map(port => port.switch)).keys()
}

// Cables reach farthest from the highest position. A rack with no gap is judged from its top.
fn highest_slot(room: Room, server: Server) -> Int {
  top = room.gaps.last_where(gap => gap.size >= server.height)?.top() else slot_count
  top - server.height + 1
}

pub fn Diagnosis.passes(self, check: Check) -> Bool {
  match check {
    :space => @room.tally().free() >= @server.height
    :unbroken => @room.longest_gap() >= @server.height
    :depth => @depth >= @server.depth
    :weight => @room.weight >= @server.weight
    :power => @room.power >= @server.draw
    :ports => @ports.are_enough_for(@server)
    :apart =>
      @rivals_inside.is_empty() and @rivals_plugged_in.is_empty() and not @needs_rivals_switch()
    :limit => not @is_closed and not @needs_closed_switch()
  }
}

// The limit is left out until it has closed a rack.
pub fn Diagnosis.checks(self) -> List<Check> { Check.all.filter(it => it != :limit or @has_limit) }

fn Diagnosis.needs_closed_switch(self) -> Bool {
  @open_ports.are_enough_for(@server) and not @unclosed_ports.are_enough_for(@server)
}

fn Diagnosis.needs_rivals_switch(self) -> Bool {
  @ports.are_enough_for(@server) and not @open_ports.are_enough_for(@server)
}

pub fn Diagnosis.failures(self) -> List<Check> { Check.all.filter(check => not @passes(check)) }

pub fn Diagnosis.first_failure(self) -> Check? {
  Check.all.first_where(check => not @passes(check))
}

// How many racks pass a check and all those before it, and how many that check rules out.
pub data Stage { key check: Check, left: Int, lost: Int }

pub fn funnel(racks: [Diagnosis]) -> List<Stage> {
  var stages = List<Stage>(), left: Int = racks.size
  for check in racks.first()?.checks() else [] {
    lost = racks.count(rack => rack.first_failure() == check)
    left -= lost
    stages.push(Stage { check, left, lost })
  }

  stages
}

// The racks that would take the server, if it weren't for the limit.
pub fn barred_by_limit(racks: [Diagnosis]) -> List<RackId> {
  racks.filter(it => it.first_failure() == Check.limit).map(it => it.rack)
}

// The racks that fail the fewest checks. Of those, one that fails later in the order is nearer,
// since a longer cable is easier to find than a deeper rack.
pub fn nearest_misses(racks: [Diagnosis], most: Size) -> List<Diagnosis> {
  var misses = racks.filter(rack => rack.first_failure() is not none)
  misses.sort_by(rack => (rack.failures().size, -Int(rack.failures()[0]), -rack.room.power))
  misses.truncate(most)
  misses
}

pub fn Diagnosis.explain(self, check: Check) -> Text {
  match check {
    :space => "{@room.tally().free()}U is free in all, and it needs {@server.height}U."
    :unbroken => "The longest gap is {@room.longest_gap()}U, and it needs {@server.height}U."
    :depth =>
      "The rack takes {@depth.with_commas()} mm, and it needs {@server.depth.with_commas()} mm."
    :weight =>
      "The rack can bear {@room.weight} kg more, and it weighs {@server.weight.with_commas()} kg."
    :power => "With a feed down, {@room.power.with_commas()} W is spare, and it draws {@server.draw.with_commas()} W."
    :ports => @explain_ports()
    :apart => @explain_apart()
    :limit => @explain_limit()
  }
}

fn Diagnosis.explain_ports(self) -> Text {
  free = "{@ports.copper} copper and {@ports.fiber} fiber"
  needed = "{@server.copper} copper and {@server.fiber} fiber"
  "{free} ports are free within {@server.reach} m of U{@highest_slot}, and it needs {needed}."
}

fn Diagnosis.explain_apart(self) -> Text {
  if not @rivals_inside.is_empty() {
    return "It would share this rack with {@rivals_inside.join(" and ")}."
  }

  if not @rivals_plugged_in.is_empty() {
    verb = if @rivals_plugged_in.size == 1 { "is" } else { "are" }
    return "{@rivals_plugged_in.join(" and ")} {verb} plugged into this rack's switch."
  }

  if @needs_rivals_switch() { return @explain_rivals_switch() }
  "Nothing that it's kept apart from is in the way."
}

fn Diagnosis.explain_rivals_switch(self) -> Text {
  var ways = List<Text>()
  if not @rivals_on_switches.is_empty() {
    ways.push("share a switch with {@rivals_on_switches.join(" or ")}")
  }

  if not @rivals_under_switches.is_empty() {
    ways.push("use a switch in the same rack as {@rivals_under_switches.join(" or ")}")
  }

  "It would {ways.join(", or ")}."
}

fn Diagnosis.explain_limit(self) -> Text {
  if @is_closed {
    return "As many of the order as its limit allows already depend on this rack."
  }

  if not @needs_closed_switch() { return "The order's limit isn't in the way." }
  switches = @closed_switches.map(it => rack_name(it)).join(" or ")
  "It would need the switch in {switches}, where the order has reached its limit."
}
