// Places an order's servers in turn. It never goes back, so another arrangement might fit more.
import ./diagnosis { Diagnosis, diagnose }
import ./floor { RackId, rack_count }
import ./hall { Hall }
import ./machine { Machine }
import ./naming { free_name }
import ./order { Order, dependents }
import ./positions { avoids, is_position }
import ./ranking { ranked_offers }
import ./rules
import ./server { Server }

// Other files can't write these fields, so no Plan anywhere in the page goes over its limit.
pub type Plan {
  pub readonly order: Order,
  pub readonly placed: List<Machine>,
  // The hall as it would be with those in it.
  pub readonly hall: Hall,
  // How many more of the hall's slots would be stranded.
  pub readonly strands: Int,
  // The server that found no position, with just the order's own marks.
  pub readonly unplaced: Server?,
}
  claim if @unplaced is none { @placed.size == @order.count } else { @placed.size < @order.count }
  claim is_within_limit(@placed, @order)
  claim @placed.all(it => it.kind == :held)

spec fn is_within_limit(placed: [Machine], order: Order) -> Bool {
  every rack: RackId {
    if order.limit is some(limit) { placed.count(it => rules.depends_on(it, rack)) <= limit }
  }
}

pub fn Plan.new(hall: Hall, order: Order) -> Plan {
  claim result.order == order

  // The servers keep every rule of the hall, counting each other.
  claim rules.is_sound(hall.racks, hall.machines + result.placed)
  claim result.hall.racks == hall.racks and result.hall.machines == hall.machines + result.placed

  // They share the order's figures and marks, and the first has its name.
  claim every at in 0..result.placed.size {
    order.describes(result.placed[at].server, result.placed[..at])
  }

  claim if result.placed.first() is some(it) { it.server.name == order.first.name }

  // None of the others comes under a mark that was meant for a released server.
  claim every at in 1..result.placed.size {
    hall.machines.all(it => not it.server.apart_from.has(result.placed[at].server.name))
  }

  // It stops only if no position of the next server would keep both the rules and the limit.
  claim if result.unplaced is some(next)
      and order.server_after(result.placed, next.name) returns server {
    every machine: Machine {
      not (is_position(result.hall, server, machine)
        and is_within_limit(result.placed + [machine], order))
    }
  }

  var after = copy hall, placed = List<Machine>(), strands = 0, name = copy order.first.name
  for _ in 0..order.count {
    invariant (placed.first()?.server.name else name) == order.first.name
    invariant placed.is_empty() or hall.machines.all(it => not it.server.apart_from.has(name))

    closed = order.closed_racks(placed)
    offers = ranked_offers(after, order.server_after(placed, name), closed)
    proof limit_allows_no_closed_rack(order, placed, closed)
    best = offers.first() else return Plan {
      order,
      placed,
      hall: after,
      strands,
      unplaced: Server { ..order.first, name },
    }

    after.add(best.machine) catch _ { panic("an offer breaks a rule") }
    placed.push(best.machine)
    strands += best.strands
    name = free_name(name, after)
  }

  Plan { order, placed, hall: after, strands, unplaced: none }
}

proof fn limit_allows_no_closed_rack(order: Order, placed: [Machine], closed: [RackId]) {
  require every rack: RackId { closed.has(rack) == order.is_at_limit(placed, rack) }
  claim every machine: Machine {
    if is_within_limit(placed + [machine], order) { avoids(machine, closed) }
  }
}

// How each rack does for the server that found no position. The marks that a limit of 1 would add
// are left off. They bar just the racks that it has closed, and would take the blame from it.
pub fn Plan.obstacles(self) -> List<Diagnosis>? {
  diagnose(@hall, try @unplaced, @order.closed_racks(@placed))
}

// The racks that get any of the servers, in the hall's order.
pub fn Plan.racks(self) -> List<RackId> { Set.of(@placed.map(it => it.rack).sorted()).keys() }

// The rack that most of the servers depend on. If several tie, it's the first in the hall.
pub fn Plan.busiest_rack(self) -> RackId {
  spec most = @placed.count(it => rules.depends_on(it, result))
  claim every rack: RackId {
    count = @placed.count(it => rules.depends_on(it, rack))
    count < most or (count == most and result <= rack)
  }

  var busiest: RackId = 0
  for rack in 1..rack_count {
    if dependents(@placed, rack) > dependents(@placed, busiest) { busiest = rack }
  }

  busiest
}
