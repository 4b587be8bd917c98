part of saved

// Holds that keep the rules together are all read back.
proof fn sound_holds_stand(holds: [Machine], base: Hall) {
  require is_sound(base.racks, base.machines + holds), holds.all(it => it.is_savable())
  claim standing(holds, base) == holds

  // By induction, leave off the last hold.
  if holds.last() is some(last) {
    earlier = holds[..holds.size - 1]
    prove base.machines + holds == base.machines + earlier + [last]
    lemmas.one_fewer(base.racks, base.machines + earlier, last)
    sound_holds_stand(earlier, base)
  }
}

// The holds that were added to a hall can be picked out of it, and would all go back in.
proof fn holds_come_back(hall: Hall, base: Hall, holds: [Machine]) {
  require base.machines.all(it => it.kind != :held), holds.all(it => it.is_savable())
  require hall.racks == base.racks, hall.machines == base.machines + holds
  claim hall.machines.filter(it => it.kind == :held) == holds
  claim standing(holds, base) == holds

  filter_join(base.machines, holds, it => it.kind == :held)
  filter_none(base.machines, it => it.kind == :held)
  sound_holds_stand(holds, base)
}

// A release leaves all that's installed, and the holds that weren't chosen.
proof fn only_holds_go(base: Hall, holds: [Machine], is_chosen: fn(Machine) -> Bool) {
  require base.machines.all(it => it.kind != :held), holds.all(it => it.is_savable())
  claim (base.machines + holds).filter(it => it.kind != :held or not is_chosen(it))
    == base.machines + holds.filter(it => not is_chosen(it))
}

// If machines keep the rules together, so do the first few of them.
proof fn start_is_sound(racks: Racks, present: [Machine], added: [Machine], count: Size) {
  require count <= added.size
  claim if is_sound(racks, present + added) { is_sound(racks, present + added[..count]) }

  // By induction, leave off the last machine.
  if count < added.size and is_sound(racks, present + added) {
    earlier = added[..added.size - 1]
    prove present + added == present + earlier + [added[added.size - 1]]
    lemmas.one_fewer(racks, present + earlier, added[added.size - 1])
    start_is_sound(racks, present, earlier, count)
  }
}

// The rules take no notice of which order a machine is in.
proof fn order_changes_no_rule(
  racks: Racks,
  present: [Machine],
  added: [Machine],
  number: OrderNumber,
) {
  spec (plain, numbered) =
    (present + added, present + added.map(it => Machine { ..it, order: number }))
  claim is_sound(racks, plain) == is_sound(racks, numbered)

  prove rules.all_get_along(plain) == rules.all_get_along(numbered)
}

// Under a name that's free, and that nothing has marked, the holds are all read back.
proof fn renamed_holds_stand(base: Hall, holds: [Machine], hold: Machine, rename: Rename) {
  require is_sound(base.racks, base.machines + holds), holds.all(it => it.is_savable())
  require holds.has(hold), hold.server.name == rename.from, rename.from != rename.to
  require (base.machines + holds).all(it => {
    it.server.name != rename.to and not it.server.apart_from.has(rename.to)
  })

  spec renamed = holds.map(it => rename.hold_after(it))
  claim standing(renamed, base) == renamed

  spec (before, after) = (base.machines + holds, base.machines + renamed)
  prove every rack: RackId { rules.bears_weight(base.racks, after, rack) }
  prove every rack: RackId { rules.survives_either_feed(base.racks, after, rack) }
  prove every cable: Cable { rules.has_enough_ports(base.racks, after, cable) }
  prove after.all(it => rules.fits_frame(base.racks, it) and rules.is_cabled(it))
  prove every at in 0..before.size {
    if before[at].server.name == rename.from { at >= base.machines.size and before[at] == hold }
  }

  prove every later in 0..after.size {
    every earlier in 0..later { rules.get_along(after[earlier], after[later]) }
  } by {
    prove rules.get_along(before[earlier], before[later])
    still_get_along(before[earlier], before[later], after[earlier], after[later], hold, rename)
  }

  sound_holds_stand(renamed, base)
}

// An installed machine stays as it is, and a hold is rewritten.
spec fn becomes(was: Machine, now: Machine, hold: Machine, rename: Rename) -> Bool {
  was.server.name != rename.to
    and not was.server.apart_from.has(rename.to)
    and (if was.server.name == rename.from { was == hold })
    and (now == rename.hold_after(was) or (now == was and was.server.name != rename.from))
}

proof fn still_get_along(
  one: Machine,
  other: Machine,
  one_after: Machine,
  other_after: Machine,
  hold: Machine,
  rename: Rename,
) {
  require rules.get_along(one, other), rename.from != rename.to
  require becomes(one, one_after, hold, rename), becomes(other, other_after, hold, rename)
  claim rules.get_along(one_after, other_after)
}

proof fn marks_follow(base: Hall, holds: [Machine], hold: Machine, rename: Rename) {
  require is_sound(base.racks, base.machines + holds)
  require holds.has(hold), hold.server.name == rename.from, rename.from != rename.to
  claim renaming.are_still_apart(base, holds, holds.map(it => rename.hold_after(it)))
}

proof fn marks_stay(base: Hall, holds: [Machine], hold: Machine, rename: Rename) {
  require holds.has(hold), hold.server.name == rename.from, rename.from != rename.to
  require is_sound(base.racks, base.machines + holds)
  require holds.all(it => it.is_savable())
  require holds.all(it => it.server.name != rename.to and not it.server.apart_from.has(rename.to))
  claim renaming.moves_no_mark(base, holds, holds.map(it => rename.hold_after(it)))
}
