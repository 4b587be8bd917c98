// Gathers holds into the groups in which they're listed, and in which Undo brings them back.
import ./machine { Machine, OrderNumber }

// An order's servers, or else one single hold.
pub data Group { order: OrderNumber?, holds: List<Machine> }

// Each group stands where its first hold did.
pub fn groups(holds: [Machine]) -> List<Group> {
  // No order is ever split, or mixed with other holds.
  claim every group in result {
    if group.order is none {
      group.holds.size == 1 and holds.has(group.holds[0]) and group.holds[0].order is none
    } else {
      group.holds == holds.filter(it => it.order == group.order)
    }
  }

  // No hold is left out.
  claim every hold in holds { result.any(group => group.holds.has(hold)) }

  var found = List<Group>()
  for hold in holds {
    order = hold.order
    if order is none {
      found.push(Group { order, holds: [hold] })
    } else if found.all(group => group.order != order) {
      found.push(Group { order, holds: holds.filter(it => it.order == order) })
    }
  }

  found
}
