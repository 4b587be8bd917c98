// What a new name does to the holds. Keeping apart goes by name, so the marks have to follow it.
import json { Json }
import ./floor { RackId, rack_count }
import ./hall { Hall }
import ./machine { Machine }
import ./server { Server }

pub data Rename { from: Text, to: Text }
pub Rename is Json

pub fn Rename.name_after(self, name: Text) -> Text {
  if name == @from { @to } else { name }
}

// The renamed hold's own marks stay as they are, since each was meant for some other machine.
pub fn Rename.hold_after(self, hold: Machine) -> Machine {
  server = hold.server
  if server.name == @from {
    return Machine { ..hold, server: Server { ..server, name: @to } }
  }

  hold.with_marks(Set.of(server.apart_from.map(it => @name_after(it))).keys())
}

// A released hold may have left marks on the new name. This finds a machine that has one, and a
// rack that both it and the hold depend on.
pub fn Rename.clash(self, hold: Machine, hall: Hall) -> (Text, RackId)? {
  for other in hall.machines {
    if other.server.name == @from or not other.server.apart_from.has(@to) { continue }
    for rack in 0..rack_count {
      if other.depends_on(rack) and hold.depends_on(rack) { return (other.server.name, rack) }
    }
  }

  none
}
