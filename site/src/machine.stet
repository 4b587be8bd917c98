// A server in an exact position, with each of its cables plugged in.
import json { Json }
import ./floor { RackId, Slot }
import ./server { Medium, Server }

// A cable takes one port. A switch is known by the rack that it's in.
pub data Cable { switch: RackId, medium: Medium }
pub Cable is Json

pub type Kind = installed | switch | held
pub Kind is Json

pub type OrderNumber = Int where it >= 1

pub data Machine {
  server: Server,
  rack: RackId,
  slot: Slot,  // This is the lowest of the slots that the machine fills.
  cables: List<Cable>,
  kind: Kind,
  order: OrderNumber? = none,  // A machine has this only if it was held as part of an order.
  serial: Serial = 0,
}

pub Machine is Json

// Each press of Hold or Hold order has the next serial. It's 0 for a machine that isn't held, and
// for a hold that was saved before there were serials.
pub type Serial = Int where it >= 0

// A name can pass from one hold to another, so there are two ways to tell which hold is which.
// - To trace a hold through renames, releases and Undo, use its `id`, which none of those changes.
// - To act on a hold that a tab showed, use `is_same_as`. The id isn't enough, since serials start
//   again if the saved holds are erased, and a new hold can then have an old one's id.
pub data HoldId { serial: Serial, rack: RackId, slot: Slot }
pub HoldId is Json

pub fn Machine.id(self) -> HoldId { HoldId { serial: @serial, rack: @rack, slot: @slot } }

// Whether they have the same id, name, figures, cables and order. The marks may differ, since they
// change when a rival is renamed.
pub fn Machine.is_same_as(self, other: Machine) -> Bool {
  // The second test covers the first, which is only there to rule most holds out without copying.
  @id() == other.id() and @with_marks([]) == other.with_marks([])
}

pub fn Machine.is_among(self, holds: [Machine]) -> Bool { holds.any(it => it.is_same_as(self)) }

pub fn Machine.top(self) -> Int { @slot + @server.height - 1 }

// Whether losing this rack, and its switch with it, would take the machine's slots or a cable.
pub fn Machine.depends_on(self, rack: RackId) -> Bool {
  @rack == rack or @cables.any(cable => cable.switch == rack)
}

// A switch counts as using itself.
pub fn Machine.uses_switch(self, switch: RackId) -> Bool {
  @cables.any(cable => cable.switch == switch) or (@kind == :switch and @rack == switch)
}

pub fn Machine.with_marks(self, take names: List<Text>) -> Machine {
  Machine { ..self, server: Server { ..@server, apart_from: names } }
}

// A machine can be saved among the holds if it's of that kind, and has no mark on its own name.
pub fn Machine.is_savable(self) -> Bool {
  @kind == :held and not @server.apart_from.has(@server.name)
}

pub fn Machine.as_savable(self) -> Machine {
  spec marks = @server.apart_from
  claim result.is_savable() and if @is_savable() { result == self }
  claim every name: Text {
    result.server.apart_from.has(name) == (marks.has(name) and name != @server.name)
  }

  if @is_savable() { return self }
  Machine { ..@with_marks(@server.marks_on_others()), kind: :held }
}
