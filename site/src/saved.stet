// Holds are saved without the hall around them, and are checked again whenever they're read.
import json { Json }
import ./hall { Hall }
import ./lemmas
import ./machine { Machine }
import ./rules { is_sound }

part proofs/saved

// A hold that breaks a rule moves to `set_aside` at the next change, so that it can't come back
// unasked when what was in its way is released.
pub data Saved { holds: List<Machine> = [], set_aside: List<Machine> = [] }
pub Saved is Json

// The saved holds that count. Each does, unless it breaks a rule beside those that came before it.
pub spec fn standing(holds: [Machine], base: Hall) -> [Machine] {
  claim every hold in result { hold.kind == :held }

  last = holds.last() else return []
  earlier = standing(holds[..holds.size - 1], base)
  hold = Machine { ..last, kind: :held }
  if is_sound(base.racks, base.machines + earlier + [hold]) { earlier + [hold] } else { earlier }
}

// Reading these holds loses none of them.
pub spec fn Saved.is_intact(self, base: Hall) -> Bool { standing(@holds, base) == @holds }

// The hold is saved, whether or not it counts.
pub spec fn Saved.has(self, hold: Machine) -> Bool {
  (@set_aside + @holds).any(it => Machine { ..it, kind: :held } == hold)
}

// The hall with the saved holds in it. One that breaks a rule is left out, which only happens if
// the saved text was edited or came from a page with a different hall.
pub fn Saved.placed_in(self, base: Hall) -> Hall {
  claim never panics
  claim result.racks == base.racks
  claim result.machines == base.machines + standing(@holds, base)

  var hall = copy base
  for hold in @holds {
    hall.add(Machine { ..copy hold, kind: :held }) catch _ { continue }
  }

  hall
}

// All that's saved and isn't in the hall.
pub fn Saved.left_out(self, base: Hall) -> List<Machine> {
  claim never panics
  claim every hold: Machine {
    result.has(hold) == (@has(hold) and not (base.machines + standing(@holds, base)).has(hold))
  }

  hall = @placed_in(base)
  all = (@set_aside + @holds).map(it => Machine { ..it, kind: :held })
  all.filter(it => not hall.machines.has(it))
}

// Another tab may have taken the position since it was offered, so this can fail.
pub fn Saved.hold(edit self, base: Hall, machine: Machine) {
  require base.holds().is_empty() and machine.kind == :held

  spec before = standing(old @holds, base)
  claim never panics
  claim succeeds == is_sound(base.racks, base.machines + before + [machine])
  claim if succeeds { @holds == before + [machine] and @is_intact(base) }
  claim if fails { identical(self, old self) }

  // Nothing that was saved is erased.
  claim every hold: Machine {
    if (old self).has(hold) { @has(hold) }
  }

  var hall = @placed_in(base)
  hall.add(machine)
  proof holds_come_back(hall, base, before + [machine])
  @set_aside = @left_out(base)
  @holds = hall.holds()
}

// Returns the holds that were released.
pub fn Saved.release(edit self, base: Hall, names: [Text]) -> List<Machine> {
  require base.holds().is_empty()

  spec before = standing(old @holds, base)
  claim never panics
  claim result == before.filter(it => names.has(it.server.name))
  claim @holds == before.filter(it => not names.has(it.server.name))
  claim @is_intact(base)

  // Nothing else that was saved is erased.
  claim every hold: Machine {
    if (old self).has(hold) { @has(hold) or result.has(hold) }
  }

  var hall = @placed_in(base)
  proof holds_come_back(hall, base, before)
  released = hall.holds().filter(it => names.has(it.server.name))
  for at, name in names {
    invariant hall.racks == base.racks
    invariant hall.machines == base.machines + without(before, names[..at])

    proof one_more_released(base, before, names[..at], name)
    prove names[..at + 1] == names[..at] + [name]
    hall.release(name)
  }

  proof holds_come_back(hall, base, without(before, names))
  @set_aside = @left_out(base)
  @holds = hall.holds()
  released
}

// Erases holds that were left out, once the operator has seen them.
pub fn Saved.discard(edit self, base: Hall, seen: [Machine]) {
  require base.holds().is_empty()

  claim never panics
  claim @holds == standing(old @holds, base) and @is_intact(base)
  claim every hold: Machine {
    if (old self).has(hold) { @has(hold) or seen.has(hold) }
  }

  hall = @placed_in(base)
  proof holds_come_back(hall, base, standing(@holds, base))
  @set_aside = @left_out(base).filter(it => not seen.has(it))
  @holds = hall.holds()
}

// Nothing about a hold is lost on its way through the browser's storage.
pub proof fn reads_back(saved: Saved) { claim json.try_decode<Saved>(json.encode(saved)) == saved }
