// Puts a server's positions in order, with those that strand the least space first.
import ./floor { rack_count }
import ./hall { Hall }
import ./machine { Machine }
import ./positions { is_position, lists, positions }
import ./server { Server }
import ./space { Room }

pub const finalist_count = 3

pub data Offer {
  machine: Machine,
  // How many more of the rack's slots would be stranded. It's negative if the server would use
  // slots that are stranded now.
  strands: Int,
  gap_size: Int,
  splits_gap: Bool,
}

pub fn ranked_offers(hall: Hall, server: Server) -> List<Offer> {
  claim every offer in result { is_position(hall, server, offer.machine) }
  claim every machine: Machine {
    if is_position(hall, server, machine) { lists(result.map(offer => offer.machine), machine) }
  }

  claim every at in 1..result.size { result[at - 1].strands <= result[at].strands }

  rooms = List.filled_by(rack_count, rack => Room(hall, rack))
  var offers = positions(hall, server).map(machine => Offer(machine, rooms[machine.rack]))

  // Ties go to the tightest gap, then to an end of that gap, and then to the fewest cables that
  // leave the rack. The sort is stable, so after that the first rack and the lowest slot win.
  offers.sort_by(it => (it.strands, it.gap_size, it.splits_gap, it.cables_leaving()))
  offers
}

fn Offer.new(machine: Machine, room: Room) -> Offer {
  gap = room.gaps.first_where(it => it.contains(machine.slot)) else panic("the slot isn't free")
  Offer {
    machine,
    strands: room.after(machine).tally().stranded() - room.tally().stranded(),
    gap_size: gap.size,
    splits_gap: gap.around(machine).size == 2,
  }
}

fn Offer.cables_leaving(self) -> Int { @machine.cables.count(it => it.switch != @machine.rack) }

// The best offer from each of the best racks. The top few offers often differ only by a slot, and
// those wouldn't be much of a choice.
pub fn finalists(ranked: [Offer]) -> List<Offer> {
  claim every offer in result { ranked.has(offer) }
  claim result.first() == ranked.first()
  claim every later in 0..result.size {
    every earlier in 0..later { result[earlier].machine.rack != result[later].machine.rack }
  }

  var chosen = List<Offer>()
  for offer in ranked {
    is_new_rack = chosen.all(other => other.machine.rack != offer.machine.rack)
    if is_new_rack and chosen.size < finalist_count { chosen.push(offer) }
  }

  chosen
}
