// Holds are saved without the hall around them, and are checked again whenever they're read.
import json { Json }
import ./hall { Hall }
import ./machine { Machine }

pub data Saved { holds: List<Machine> = [] }
pub Saved is Json

// The hall with the saved holds in it. One that breaks a rule is left out, which only happens if
// the saved text was edited or came from a page with a different hall.
pub fn Saved.placed_in(self, take hall: Hall) -> Hall {
  for hold in @holds {
    hall.add(Machine { ..copy hold, kind: :held }) catch _ { continue }
  }

  hall
}

// Another tab may have taken the position since it was offered, so this can fail.
pub fn Saved.hold(edit self, base: Hall, machine: Machine) {
  var hall = @placed_in(base)
  hall.add(machine)
  @holds = hall.holds()
}

// Returns the holds that were released.
pub fn Saved.release(edit self, base: Hall, names: [Text]) -> List<Machine> {
  var hall = @placed_in(base)
  released = hall.holds().filter(it => names.has(it.server.name))
  for name in names { hall.release(name) }
  @holds = hall.holds()
  released
}
