// The hall and all that's in it. A machine gets in only through `add`.
import ./floor { RackId, Racks, Slot, cable_length, slot_count }
import ./lemmas
import ./machine { Cable, Machine }
import ./rules { is_sound }
import ./server { Height, Server }

// Other files can't write these fields, so no Hall anywhere in the page breaks a rule.
pub type Hall { pub readonly racks: Racks, pub readonly machines: List<Machine> }
  claim is_sound(@racks, @machines)

pub data DoesNotFit { machine: Machine }

pub fn Hall.new(take racks: Racks) -> Hall {
  claim result.racks == racks and result.machines.is_empty()

  Hall { racks, machines: [] }
}

pub fn Hall.machines_in(self, rack: RackId) -> List<Machine> {
  @machines.filter(it => it.rack == rack)
}

pub fn Hall.holds(self) -> List<Machine> { @machines.filter(it => it.kind == :held) }

pub fn Hall.has_name(self, name: Str) -> Bool { @machines.any(it => it.server.name == name) }

// A machine that has marked this name. If the name is free, that reserves it for the server that
// had it, since the page can't tell whether another is the one that was meant.
pub fn Hall.first_to_mark(self, name: Text) -> Text? {
  claim (result is none) == @machines.all(it => not it.server.apart_from.has(name))
  claim if result is some(marker) {
    @machines.any(it => it.server.name == marker and it.server.apart_from.has(name))
  }

  @machines.first_where(it => it.server.apart_from.has(name))?.server.name
}

pub fn Hall.is_reserved(self, name: Text) -> Bool {
  not @has_name(name) and @first_to_mark(name) is not none
}

pub fn Hall.rivals_of(self, server: Server) -> List<Machine> {
  @machines.filter(it => it.server.is_rival_of(server))
}

pub fn Hall.load(self, rack: RackId) -> Int {
  @machines.sum(it => if it.rack == rack { it.server.draw } else { 0 })
}

pub fn Hall.weight(self, rack: RackId) -> Int {
  @machines.sum(it => if it.rack == rack { it.server.weight } else { 0 })
}

// Either feed may be the one that fails, so the weaker of the two sets the limit.
pub fn Hall.spare_power(self, rack: RackId) -> Int {
  min(@racks[rack].feed_a, @racks[rack].feed_b) - @load(rack)
}

pub fn Hall.spare_weight(self, rack: RackId) -> Int { @racks[rack].weight_limit - @weight(rack) }

// How many more cables like this one its switch can take.
pub fn Hall.free_port_count(self, cable: Cable) -> Int {
  used = @machines.sum(it => it.cables.count(other => other == cable))
  @racks[cable.switch].ports(cable.medium) - used
}

// Whether `height` consecutive slots are free, from `slot` upward.
pub fn Hall.is_free(self, rack: RackId, slot: Slot, height: Height) -> Bool {
  top = slot + height - 1
  top <= slot_count and @machines.all(it => it.rack != rack or it.top() < slot or top < it.slot)
}

// The checks that are the same for every slot of a rack.
pub fn Hall.suits(self, rack: RackId, server: Server) -> Bool {
  server.depth <= @racks[rack].depth
    and server.weight <= @spare_weight(rack)
    and server.draw <= @spare_power(rack)
    and not @has_rival_depending_on(rack, server)
}

pub fn Hall.has_rival_depending_on(self, rack: RackId, server: Server) -> Bool {
  @machines.any(it => it.server.is_rival_of(server) and it.depends_on(rack))
}

fn Hall.can_plug_in(self, machine: Machine) -> Bool {
  (server, cables) = (machine.server, machine.cables)
  cables.count(cable => cable.medium == :copper) == server.copper
    and cables.count(cable => cable.medium == :fiber) == server.fiber
    and cables.all(cable => {
      cable_length(machine.rack, machine.slot, cable.switch) <= server.reach * 1000
        and cables.count(other => other == cable) <= @free_port_count(cable)
        and not @has_rival_depending_on(cable.switch, server)
    })
}

pub fn Hall.allows(self, machine: Machine) -> Bool {
  claim result == is_sound(@racks, @machines + [machine])

  proof lemmas.one_more(@racks, @machines, machine)
  proof where_rivals_meet(self, machine)
  not @has_name(machine.server.name)
    and @suits(machine.rack, machine.server)
    and @is_free(machine.rack, machine.slot, machine.server.height)
    and @can_plug_in(machine)
}

// A rack that a machine has in common with a rival is its own, or is at the end of a cable.
proof fn where_rivals_meet(hall: Hall, machine: Machine) {
  spec server = machine.server
  spec is_too_close = hall.machines.any(other => {
    rules.must_be_apart(other.server, server) and rules.depend_on_same_rack(other, machine)
  })

  claim is_too_close
    == (hall.has_rival_depending_on(machine.rack, server)
      or machine.cables.any(cable => hall.has_rival_depending_on(cable.switch, server)))
}

pub fn Hall.add(edit self, machine: Machine) {
  claim succeeds == is_sound(old @racks, old @machines + [machine])
  claim @machines == if succeeds { old @machines + [machine] } else { old @machines }
  claim @racks == old @racks

  if not @allows(machine) { fail DoesNotFit { machine } }
  @machines.push(machine)
}

// Only a hold can be released. Nothing that's installed ever moves.
pub fn Hall.release(edit self, is_chosen: fn(Machine) -> Bool) {
  claim @machines == (old @machines).filter(it => it.kind != :held or not is_chosen(it))
  claim @racks == old @racks

  proof lemmas.any_fewer(@racks, @machines, it => it.kind != :held or not is_chosen(it))
  @machines.retain(it => it.kind != :held or not is_chosen(it))
}
