// Puts a server's positions in order, with those that strand the least space first.
import ./floor { RackId, rack_count }
import ./hall { Hall }
import ./machine { Machine }
import ./positions { comes_before, is_option, is_position, lists, positions }
import ./server { Server }
import ./space { Room }
import ./stranding { is_gap, is_vacant, stranded }
import ./wiring

pub const finalist_count = 3

pub data Offer {
  machine: Machine,
  // How many more of the rack's slots would be stranded. It's negative if the server would use
  // slots that are stranded now.
  strands: Int,
  gap_size: Int,
  splits_gap: Bool,
}

// The offer's figures are true of the hall.
pub spec fn Offer.is_true_of(self, hall: Hall) -> Bool {
  (rack, slot, height) = (@machine.rack, @machine.slot, @machine.server.height)
  before = stranded(hall.racks, hall.machines, rack)
  after = stranded(hall.racks, hall.machines + [@machine], rack)
  has_room_below = is_vacant(hall.machines, rack, slot - 1)
  has_room_above = is_vacant(hall.machines, rack, slot + height)
  @strands == after - before
    and @splits_gap == (has_room_below and has_room_above)
    and any lowest in 1..slot + 1 {
      is_gap(hall.machines, rack, lowest, @gap_size) and slot + height <= lowest + @gap_size
    }
}

// Less stranding wins. Ties go to the tightest gap, an end of that gap, the fewest cables leaving
// the rack, and then the first rack and the lowest slot.
pub spec fn beats(a: Offer, b: Offer) -> Bool {
  if a.strands != b.strands { return a.strands < b.strands }
  if a.gap_size != b.gap_size { return a.gap_size < b.gap_size }
  if a.splits_gap != b.splits_gap { return b.splits_gap }
  if leaving(a.machine) != leaving(b.machine) { return leaving(a.machine) < leaving(b.machine) }
  comes_before(a.machine, b.machine)
}

spec fn leaving(machine: Machine) -> Int { machine.cables.count(it => it.switch != machine.rack) }

pub spec fn is_ranked(offers: [Offer]) -> Bool {
  every later in 0..offers.size {
    every earlier in 0..later { beats(offers[earlier], offers[later]) }
  }
}

pub fn ranked_offers(hall: Hall, server: Server, closed: [RackId] = []) -> List<Offer> {
  claim never panics
  claim terminates
  claim every offer in result { is_option(hall, server, closed, offer.machine) }
  claim every machine: Machine {
    if is_option(hall, server, closed, machine) {
      lists(result.map(offer => offer.machine), machine)
    }
  }

  claim every offer in result { wiring.has_nearest_ports(hall, closed, offer.machine) }
  claim every offer in result { offer.is_true_of(hall) }
  claim is_ranked(result)

  // No position is listed twice.
  claim result.all_distinct(offer => (offer.machine.rack, offer.machine.slot))

  rooms = List.filled_by(rack_count, rack => Room(hall, rack))
  var offers =
    positions(hall, server, closed).map(machine => Offer(machine, rooms[machine.rack], hall))
  rank(edit offers)
  offers
}

fn rank(edit offers: List<Offer>) {
  proved require every later in 0..offers.size {
    every earlier in 0..later { comes_before(offers[earlier].machine, offers[later].machine) }
  }

  claim is_permutation(offers, old offers)
  claim is_ranked(offers)
  claim offers.all_distinct(offer => (offer.machine.rack, offer.machine.slot))

  // The sort is stable, so the first rack and the lowest slot win the last ties.
  offers.sort_by(it => (it.strands, it.gap_size, it.splits_gap, it.cables_leaving()))
}

fn Offer.new(machine: Machine, room: Room, hall: Hall) -> Offer {
  proved require room.is_of(hall.racks, hall.machines, machine.rack)
  proved require is_position(hall, machine.server, machine)
  claim never panics
  claim result.machine == machine and result.is_true_of(hall)

  proof stranding.goes_into_vacant_slots(hall.racks, hall.machines, machine)
  proof space.gaps_add_up(room.gaps, hall.machines, machine.rack, 42)
  proof space.gaps_after(room.gaps, hall.machines, machine, 42)
  proof space.gaps_add_up(
    room.gaps.flat_map(it => space.parts_left(it, machine)),
    hall.machines + [machine],
    machine.rack,
    42,
  )
  prove is_vacant(hall.machines, machine.rack, machine.slot)
  prove room.gaps.any(it => it.slot <= machine.slot < it.slot + it.size)
  gap = room.gaps.first_where(it => it.contains(machine.slot)) else panic("the slot isn't free")
  prove is_gap(hall.machines, machine.rack, gap.slot, gap.size)
  prove machine.slot + machine.server.height <= gap.slot + gap.size
  prove is_vacant(hall.machines, machine.rack, gap.slot)
  Offer {
    machine,
    strands: room.after(machine).tally().stranded() - room.tally().stranded(),
    gap_size: gap.size,
    splits_gap: gap.around(machine).size == 2,
  }
}

fn Offer.cables_leaving(self) -> Int { @machine.cables.count(it => it.switch != @machine.rack) }

// The best offer from each of the best racks. The top few offers often differ only by a slot, and
// those wouldn't be much of a choice.
pub fn finalists(ranked: [Offer]) -> List<Offer> {
  claim never panics
  claim every offer in result { ranked.has(offer) }
  claim result.first() == ranked.first()
  claim every later in 0..result.size {
    every earlier in 0..later { result[earlier].machine.rack != result[later].machine.rack }
  }

  // There are three, unless fewer racks have a position. An offer is left out only for a better one
  // in its own rack, or for three better ones.
  claim result.size <= 3
  claim if is_ranked(ranked) {
    is_ranked(result) and every offer in ranked { result.has(offer) or is_outdone(offer, result) }
  }

  var chosen = List<Offer>()
  for at, offer in ranked {
    // All that's been chosen came earlier in the list, and so beats this offer.
    invariant every best in chosen { ranked[..at].has(best) }

    is_new_rack = chosen.all(other => other.machine.rack != offer.machine.rack)
    if is_new_rack and chosen.size < finalist_count { chosen.push(offer) }
  }

  chosen
}

pub spec fn is_outdone(offer: Offer, chosen: [Offer]) -> Bool {
  chosen.any(it => it.machine.rack == offer.machine.rack and beats(it, offer))
    or (chosen.size == 3 and chosen.all(it => beats(it, offer)))
}
