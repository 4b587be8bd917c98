// What a new name does to the holds. Keeping apart goes by name, so the marks have to follow it.
import json { Json }
import ./hall { Hall }
import ./machine { HoldId, Machine }
import ./server { Server }

// `hold` is none in a rename that was saved before holds had ids.
pub data Rename { from: Text, to: Text, hold: HoldId? = none }
pub Rename is Json

pub fn Rename.name_after(self, name: Text) -> Text {
  if name == @from { @to } else { name }
}

// The renamed hold's own marks stay as they are, since each was meant for some other machine.
pub fn Rename.hold_after(self, hold: Machine) -> Machine {
  require @from != @to

  spec marks = hold.server.apart_from
  claim result.server.name == if hold.server.name == @from { @to } else { hold.server.name }
  claim every name: Text {
    result.server.apart_from.has(name)
      == if hold.server.name == @from {
        marks.has(name)
      } else {
        (marks.has(name) and name != @from) or (marks.has(@from) and name == @to)
      }
  }

  server = hold.server
  if server.name == @from {
    return Machine { ..hold, server: Server { ..server, name: @to } }
  }

  hold.with_marks(server.apart_from.map(it => @name_after(it)))
}

// These are worded from the operator's side, and say nothing of how a rename is done.

// No hold has come, gone, moved, been rewired, or changed its figures, order or place in the list.
pub spec fn is_undisturbed(before: [Machine], after: [Machine]) -> Bool {
  after.size == before.size and every at in 0..before.size {
    (was, now) = (before[at], after[at])
    now == Machine { ..was, server: now.server }
      and now.server
        == Server { ..was.server, name: now.server.name, apart_from: now.server.apart_from }
  }
}

// A hold that had marked another machine still has, whatever either is called now.
pub spec fn are_still_apart(base: Hall, before: [Machine], after: [Machine]) -> Bool {
  after.size == before.size and every one in 0..before.size {
    (had, has) = (before[one].server.apart_from, after[one].server.apart_from)
    base.machines.all(it => if had.has(it.server.name) { has.has(it.server.name) })
      and every other in 0..before.size {
        if other != one and had.has(before[other].server.name) { has.has(after[other].server.name) }
      }
  }
}

// No mark has passed to another server. One that was waiting for a released server still is.
pub spec fn moves_no_mark(base: Hall, before: [Machine], after: [Machine]) -> Bool {
  after.size == before.size and every one in 0..before.size {
    (had, has) = (before[one].server.apart_from, after[one].server.apart_from)
    (every other in 0..before.size {
      had.has(before[other].server.name) == has.has(after[other].server.name)
    })
      and every name in had {
        if (base.machines + before).all(it => it.server.name != name) {
          has.has(name) and after.all(it => it.server.name != name)
        }
      }
  }
}
