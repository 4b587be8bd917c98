// Holds are saved without the hall around them, and are checked again whenever they're read.
import json { Json }
import ./floor { RackId, Racks }
import ./hall { Hall }
import ./lemmas
import ./machine { Cable, Machine, OrderNumber, Serial }
import ./naming { host_name, problem_with }
import ./renaming { Rename, Since, under_latest_name }
import ./rules { is_sound }

part proofs/saved

// A hold that breaks a rule moves to `set_aside` at the next change, so that it can't come back
// unasked when what was in its way is released.
pub data Saved {
  holds: List<Machine> = [],
  set_aside: List<Machine> = [],
  // This outlasts the order's holds, so that its number isn't given out again.
  last_order: Int where it >= 0 = 0,
  // Every rename so far, oldest first. A form or an Undo in any tab may still have the old names.
  renames: List<Rename> = [],
  last_serial: Serial = 0,
}

pub Saved is Json

// The saved holds that count. Each does, unless it breaks a rule beside those that came before it.
pub spec fn standing(holds: [Machine], base: Hall) -> [Machine] {
  claim every hold in result { hold.is_savable() }

  last = holds.last() else return []
  earlier = standing(holds[..holds.size - 1], base)
  hold = last.as_savable()
  if is_sound(base.racks, base.machines + earlier + [hold]) { earlier + [hold] } else { earlier }
}

// Reading these holds loses none of them.
pub spec fn Saved.is_intact(self, base: Hall) -> Bool { standing(@holds, base) == @holds }

// The hold is saved, whether or not it counts.
pub spec fn Saved.has(self, hold: Machine) -> Bool {
  (@set_aside + @holds).any(it => it.as_savable() == hold)
}

// The hall with the saved holds in it. One that breaks a rule is left out, which only happens if
// the saved text was edited or came from a page with a different hall.
pub fn Saved.placed_in(self, base: Hall) -> Hall {
  claim never panics
  claim result.racks == base.racks
  claim result.machines == base.machines + standing(@holds, base)

  // Whatever was saved, no hold is apart from itself.
  claim every hold in result.machines[base.machines.size..] {
    not hold.server.apart_from.has(hold.server.name)
  }

  var hall = copy base
  for hold in @holds {
    hall.add(hold.as_savable()) catch _ { continue }
  }

  hall
}

// All that's saved and isn't in the hall.
pub fn Saved.left_out(self, base: Hall) -> List<Machine> {
  claim never panics
  claim every hold: Machine {
    result.has(hold) == (@has(hold) and not (base.machines + standing(@holds, base)).has(hold))
  }

  hall = @placed_in(base)
  all = (@set_aside + @holds).map(it => it.as_savable())
  all.filter(it => not hall.machines.has(it))
}

// Gives machines that are about to be held a serial that no earlier hold has had.
pub fn Saved.stamp(edit self, machines: [Machine]) -> List<Machine> {
  claim @last_serial > old @last_serial
  claim identical(self, Saved { ..old self, last_serial: @last_serial })
  claim result == machines.map(it => Machine { ..it, serial: @last_serial })

  @last_serial = @last_serial.checked_add(1) else out_of_numbers()
  machines.map(it => Machine { ..it, serial: @last_serial })
}

// Holds all of the machines or none. Another tab may have taken a position since it was offered.
pub fn Saved.hold(edit self, base: Hall, machines: [Machine]) {
  require base.holds().is_empty() and machines.all(it => it.is_savable())

  spec before = standing(old @holds, base)
  claim never panics
  claim succeeds == is_sound(base.racks, base.machines + before + machines)
  claim if succeeds { @holds == before + machines and @is_intact(base) }
  claim if fails { identical(self, old self) }
  claim @last_order == old @last_order

  // Nothing that was saved is erased.
  claim every hold: Machine {
    if (old self).has(hold) { @has(hold) }
  }

  var hall = @placed_in(base)
  for at, machine in machines {
    // If this one is refused, they couldn't all have gone in together.
    proof start_is_sound(base.racks, base.machines + before, machines, at + 1)
    hall.add(machine)
  }

  proof holds_come_back(hall, base, before + machines)
  @set_aside = @left_out(base)
  @holds = hall.holds()
}

// Holds the machines as a new order, and returns its number.
pub fn Saved.hold_order(edit self, base: Hall, machines: [Machine]) -> OrderNumber {
  require base.holds().is_empty() and machines.all(it => it.is_savable())

  // An order is held whole, just as it was given, or not at all.
  spec before = standing(old @holds, base)
  claim never panics except [out_of_numbers]
  claim succeeds == is_sound(base.racks, base.machines + before + machines)
  claim if succeeds {
    @holds == before + machines.map(it => Machine { ..it, order: result }) and @is_intact(base)
  }

  claim if fails { identical(self, old self) }

  // Its number is above all that have been given out, and no saved hold has it.
  claim if succeeds { result > old @last_order and @last_order == result }
  claim if succeeds { (old @set_aside + old @holds).all(it => it.order != result) }

  // Nothing that was saved is erased.
  claim every hold: Machine {
    if (old self).has(hold) { @has(hold) }
  }

  number = @next_order()
  proof order_changes_no_rule(base.racks, base.machines + before, machines, number)
  @hold(base, machines.map(it => Machine { ..it, order: number }))
  @last_order = number
  number
}

// A hold's number can only be above `last_order` if the saved text was edited.
fn Saved.next_order(self) -> OrderNumber {
  highest = (@set_aside + @holds).map(it => it.order else 0).max() else 0
  max(@last_order, highest).checked_add(1) else out_of_numbers()
}

fn out_of_numbers() -> never { panic("no number can follow the one that's saved") }

// Releases those that remain of the holds that a tab showed, and returns them.
pub fn Saved.release_shown(edit self, base: Hall, shown: [Machine]) -> List<Machine> {
  require base.holds().is_empty()

  spec before = standing(old @holds, base)
  spec chosen = shown.map(it => under_latest_name(it, old @renames))
  claim never panics
  claim result == before.filter(it => it.is_among(chosen))
  claim @holds == before.filter(it => not it.is_among(chosen))
  claim @is_intact(base) and @last_order == old @last_order
  claim every hold: Machine {
    if (old self).has(hold) { @has(hold) or result.has(hold) }
  }

  // Whatever names have changed hands, no other hold is taken.
  claim every hold in result {
    shown.any(it => it.serial == hold.serial and it.rack == hold.rack and it.slot == hold.slot)
  }

  wanted = shown.map(it => under_latest_name(it, @renames))
  @release(base, it => it.is_among(wanted))
}

pub fn Saved.has_any_of(self, shown: [Machine]) -> Bool {
  shown.any(it => under_latest_name(it, @renames).is_among(@holds))
}

fn Saved.release(edit self, base: Hall, is_chosen: fn(Machine) -> Bool) -> List<Machine> {
  require base.holds().is_empty()

  spec before = standing(old @holds, base)
  claim never panics
  claim result == before.filter(is_chosen)
  claim @holds == before.filter(it => not is_chosen(it))
  claim @is_intact(base) and @last_order == old @last_order

  // Nothing else that was saved is erased.
  claim every hold: Machine {
    if (old self).has(hold) { @has(hold) or result.has(hold) }
  }

  var hall = @placed_in(base)
  proof holds_come_back(hall, base, before)
  released = hall.holds().filter(is_chosen)
  hall.release(is_chosen)
  proof only_holds_go(base, before, is_chosen)
  proof holds_come_back(hall, base, before.filter(it => not is_chosen(it)))
  @set_aside = @left_out(base)
  @holds = hall.holds()
  released
}

// Releases what remains of an order. It goes by number, since a name may have passed to another
// hold.
pub fn Saved.release_order(edit self, base: Hall, number: OrderNumber) -> List<Machine> {
  require base.holds().is_empty()

  spec before = standing(old @holds, base)
  claim never panics
  claim result == before.filter(it => it.order == number)
  claim @holds == before.filter(it => it.order != number)
  claim @is_intact(base) and @last_order == old @last_order
  claim every hold: Machine {
    if (old self).has(hold) { @has(hold) or result.has(hold) }
  }

  @release(base, it => it.order == number)
}

pub type NotRenamed = gone | bad_name(problem: Text) | reserved(marked_by: Text)

// Another tab may have released or renamed the hold since it was seen.
pub fn Saved.rename(edit self, base: Hall, seen: Machine, typed: Str) {
  require base.holds().is_empty()

  spec before = standing(old @holds, base)
  spec from = seen.server.name
  spec to = host_name(typed)
  claim never panics

  // It's refused just if the hold has gone, the form would refuse the name, or it's reserved.
  spec is_there = before.any(it => it.is_same_as(seen))
  spec is_good_name = problem_with(to, (old self).placed_in(base)) is none
  spec is_marked = (base.machines + before).any(it => it.server.apart_from.has(to))
  claim succeeds == (is_there and (to == from or (is_good_name and not is_marked)))

  claim if fails or to == from { identical(self, old self) }
  claim if succeeds and to != from {
    @holds == before.map(it => Rename { from, to }.hold_after(it))
      and @is_intact(base)
      and @set_aside == (old self).left_out(base)
      and @renames == old @renames + [Rename { from, to, hold: seen.id() }]
  }

  claim @last_order == old @last_order

  // Whatever comes of it, nobody finds the hall disturbed when it's next read.
  claim renaming.is_undisturbed(before, standing(@holds, base))
  claim renaming.are_still_apart(base, before, standing(@holds, base))
  claim renaming.moves_no_mark(base, before, standing(@holds, base))

  hall = @placed_in(base)
  proof holds_come_back(hall, base, before)
  hold = hall.holds().first_where(it => it.is_same_as(seen)) else fail NotRenamed.gone
  rename = Rename { from: hold.server.name, to: host_name(typed), hold: hold.id() }
  if rename.to == rename.from { return }
  if problem_with(rename.to, hall) is some(problem) { fail NotRenamed.bad_name(problem) }
  if hall.first_to_mark(rename.to) is some(marker) { fail NotRenamed.reserved(marker) }

  proof renamed_holds_stand(base, before, hold, rename)
  proof marks_follow(base, before, hold, rename)
  proof marks_stay(base, before, hold, rename)
  @set_aside = @left_out(base)
  @holds = hall.holds().map(it => rename.hold_after(it))
  @renames.push(rename)
}

// What has become of the holds since a tab saw them as they are in `seen`.
pub fn Saved.since(self, seen: Saved) -> Since {
  // There are fewer renames than were seen if the saved text has been erased since.
  renames = @renames[min(seen.renames.size, @renames.size)..]
  Since { holds_then: seen.holds, last_serial_then: seen.last_serial, renames, holds_now: @holds }
}

// Erases holds that were left out, once the operator has seen them.
pub fn Saved.discard(edit self, base: Hall, seen: [Machine]) {
  require base.holds().is_empty()

  claim never panics
  claim @holds == standing(old @holds, base) and @is_intact(base)
  claim @last_order == old @last_order
  claim every hold: Machine {
    if (old self).has(hold) { @has(hold) or seen.has(hold) }
  }

  hall = @placed_in(base)
  proof holds_come_back(hall, base, standing(@holds, base))
  @set_aside = @left_out(base).filter(it => not seen.has(it))
  @holds = hall.holds()
}

// Nothing about a hold is lost on its way through the browser's storage.
pub proof fn reads_back(saved: Saved) { claim json.try_decode<Saved>(json.encode(saved)) == saved }
