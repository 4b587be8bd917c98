// How a rename is followed. Keeping apart goes by name, so all that has the old name takes the new.
// - The listed holds do so at once, by `Rename.hold_after`.
// - A hold that a tab showed earlier does so when it's released, by `under_latest_name`.
// - A mark that's in a form, or is awaiting Undo, catches up later, by `Since`.
import json { Json }
import ./hall { Hall }
import ./machine { HoldId, Machine, Serial }
import ./server { Server }

// `hold` is none in a rename that was saved before holds had ids.
pub data Rename { from: Text, to: Text, hold: HoldId? = none }
pub Rename is Json

pub fn Rename.name_after(self, name: Text) -> Text {
  if name == @from { @to } else { name }
}

// The renamed hold's own marks stay as they are, since each was meant for some other machine.
pub fn Rename.hold_after(self, hold: Machine) -> Machine {
  require @from != @to

  spec marks = hold.server.apart_from
  claim result.server.name == if hold.server.name == @from { @to } else { hold.server.name }
  claim every name: Text {
    result.server.apart_from.has(name)
      == if hold.server.name == @from {
        marks.has(name)
      } else {
        (marks.has(name) and name != @from) or (marks.has(@from) and name == @to)
      }
  }

  server = hold.server
  if server.name == @from {
    return Machine { ..hold, server: Server { ..server, name: @to } }
  }

  hold.with_marks(server.apart_from.map(it => @name_after(it)))
}

pub fn under_latest_name(hold: Machine, renames: [Rename]) -> Machine {
  claim result.id() == hold.id()

  rename = renames.last_where(it => it.hold == hold.id()) else return hold
  Machine { ..hold, server: Server { ..hold.server, name: rename.to } }
}

// The saved holds when a tab last saw them, the renames since then, and the saved holds now.
pub data Since {
  holds_then: [Machine],
  last_serial_then: Serial,
  renames: [Rename],
  holds_now: [Machine],
}

// Whether the hold was first made since then. One that Undo has brought back isn't new.
pub fn Since.is_new(self, hold: HoldId) -> Bool { hold.serial > @last_serial_then }

// The server that a mark means: its name so far, and its hold, if that's known.
data Meant { name: Text, hold: HoldId? }

// What the server that had this name then is called now. It may have been away then, or since.
pub fn Since.name_now(self, name: Text) -> Text {
  if not @renames.any(it => it.from == name) { return name }

  first_names = @first_names()
  hold = first_names.keys().first_where(id => first_names.get(id) == name and not @is_new(id))
  var meant = Meant { name, hold }
  for rename in @renames {
    if @is_rename_of(meant, rename, first_names) {
      meant = Meant { name: rename.to, hold: rename.hold }
    }
  }

  meant.name
}

fn Since.is_rename_of(self, meant: Meant, rename: Rename, first_names: Map<HoldId, Text>) -> Bool {
  if rename.from != meant.name { return false }

  // If the rename doesn't say which hold it was, the name is all that there is to go by.
  renamed = rename.hold else return true
  if renamed == meant.hold { return true }

  // Another hold had the name. It's the same server placed again if it was newly held under that
  // name, and the server's own hold hasn't come back.
  @is_new(renamed)
    and first_names.get(renamed) == meant.name
    and not @holds_now.any(it => it.id() == meant.hold)
}

// The name that each hold had then, or came into the list with since. Those listed then are first.
fn Since.first_names(self) -> Map<HoldId, Text> {
  var names = Map.of(@holds_then, it => (it.id(), it.server.name))
  for rename in @renames {
    if rename.hold is some(id) and not names.has(id) { names[id] = rename.from }
  }

  for hold in @holds_now {
    if not names.has(hold.id()) { names[hold.id()] = hold.server.name }
  }

  names
}

// Marks from then, under their names now. One on a machine that's about to be held `together` with
// the marker stays, whoever has had its name meanwhile.
pub fn Since.names_now(self, marks: [Text], together: [Machine] = []) -> List<Text> {
  names = marks.map(mark => {
    renamed = @name_now(mark)
    if renamed == mark or together.any(it => it.server.name == mark) { mark } else { renamed }
  })

  Set.of(names).keys()
}

// Machines that were planned or released then, and are about to be held. Each has its own marks
// under their names now, and then any of `gained` that it lacked.
pub fn Since.with_marks_now(
  self,
  machines: [Machine],
  together: [Machine],
  gained: [Text] = [],
) -> List<Machine> {
  claim result.size == machines.size
  claim every at, machine in machines { result[at].server.name == machine.server.name }

  machines.map(machine => {
    marks = @names_now(machine.server.apart_from, together) + gained
    machine.with_marks(Set.of(marks).keys()).as_savable()
  })
}

// These are worded from the operator's side, and say nothing of how a rename is done.

// No hold has come, gone, moved, been rewired, or changed its figures, order or place in the list.
pub spec fn is_undisturbed(before: [Machine], after: [Machine]) -> Bool {
  after.size == before.size and every at in 0..before.size {
    (was, now) = (before[at], after[at])
    now == Machine { ..was, server: now.server }
      and now.server
        == Server { ..was.server, name: now.server.name, apart_from: now.server.apart_from }
  }
}

// A hold that had marked another machine still has, whatever either is called now.
pub spec fn are_still_apart(base: Hall, before: [Machine], after: [Machine]) -> Bool {
  after.size == before.size and every one in 0..before.size {
    (had, has) = (before[one].server.apart_from, after[one].server.apart_from)
    base.machines.all(it => if had.has(it.server.name) { has.has(it.server.name) })
      and every other in 0..before.size {
        if other != one and had.has(before[other].server.name) { has.has(after[other].server.name) }
      }
  }
}

// No mark has passed to another server. One that was waiting for a released server still is.
pub spec fn moves_no_mark(base: Hall, before: [Machine], after: [Machine]) -> Bool {
  after.size == before.size and every one in 0..before.size {
    (had, has) = (before[one].server.apart_from, after[one].server.apart_from)
    (every other in 0..before.size {
      had.has(before[other].server.name) == has.has(after[other].server.name)
    })
      and every name in had {
        if (base.machines + before).all(it => it.server.name != name) {
          has.has(name) and after.all(it => it.server.name != name)
        }
      }
  }
}
