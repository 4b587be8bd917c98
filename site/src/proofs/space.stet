part of space

spec fn is_stack(stack: [Machine], machines: [Machine], rack: RackId) -> Bool {
  stack.all(it => it.rack == rack and machines.has(it) and it.slot + it.server.height <= 43)
    and machines.all(it => it.rack != rack or stack.has(it))
    and every higher in 0..stack.size {
      every lower in 0..higher {
        stack[lower].slot + stack[lower].server.height <= stack[higher].slot
      }
    }
}

// What's between one machine of a stack and the next is a gap, unless they touch.
proof fn next_gap(
  gaps: [Gap],
  stack: [Machine],
  machines: [Machine],
  rack: RackId,
  at: Size,
  from: Int,
  to: Int,
) {
  require is_stack(stack, machines, rack), at <= stack.size
  require from == if at == 0 { 1 } else { stack[at - 1].slot + stack[at - 1].server.height }
  require to == if at == stack.size { 43 } else { stack[at].slot }
  require are_gaps(gaps, machines, rack, from - 1)

  spec top = if at == stack.size { 42 } else { stack[at].slot + stack[at].server.height - 1 }
  claim if from < to {
    are_gaps(gaps + [Gap { slot: from, size: to - from }], machines, rack, top)
  } else {
    are_gaps(gaps, machines, rack, top)
  }
}

// In a stretch that's all vacant or all filled, the counts are easy.
proof fn across_gap(machines: [Machine], rack: RackId, below: Int, top: Int) {
  require 0 <= below <= top, not is_vacant(machines, rack, below)
  require every slot in below + 1..top + 1 { is_vacant(machines, rack, slot) }
  decreases top
  claim vacancies(machines, rack, top) == vacancies(machines, rack, below) + top - below
  claim pairs(machines, rack, top) == pairs(machines, rack, below) + (top - below) / 2

  if top > below { across_gap(machines, rack, below, top - 1) }
  if top > below + 1 { across_gap(machines, rack, below, top - 2) }
}

proof fn across_machines(machines: [Machine], rack: RackId, below: Int, top: Int) {
  require 0 <= below <= top
  require every slot in below + 1..top + 1 { not is_vacant(machines, rack, slot) }
  decreases top
  claim vacancies(machines, rack, top) == vacancies(machines, rack, below)
  claim pairs(machines, rack, top) == pairs(machines, rack, below)

  if top > below { across_machines(machines, rack, below, top - 1) }
}

// Counting gap by gap gives the same as counting slot by slot.
pub proof fn gaps_add_up(gaps: [Gap], machines: [Machine], rack: RackId, top: Int) {
  require 0 <= top, are_gaps(gaps, machines, rack, top)
  claim gaps.sum(it => it.size) == vacancies(machines, rack, top)
  claim gaps.sum(it => it.size / 2) == pairs(machines, rack, top)

  // By induction: the lower gaps, then the highest, and then the filled slots above that.
  if gaps.last() is some(last) {
    lower = gaps[..gaps.size - 1]
    gaps_add_up(lower, machines, rack, last.slot - 1)
    across_gap(machines, rack, last.slot - 1, last.slot + last.size - 1)
    across_machines(machines, rack, last.slot + last.size - 1, top)
  }
}

pub spec fn parts_left(gap: Gap, machine: Machine) -> List<Gap> {
  (start, end) = (machine.slot, machine.slot + machine.server.height)
  if not (gap.slot <= start < gap.slot + gap.size) { return [gap] }
  below: List<Gap> = if gap.slot < start {
    [Gap { slot: gap.slot, size: start - gap.slot }]
  } else {
    []
  }

  above: List<Gap> = if end < gap.slot + gap.size {
    [Gap { slot: end, size: gap.slot + gap.size - end }]
  } else {
    []
  }

  below + above
}

// A machine cuts the gap that it goes into, and leaves the others as they were.
pub proof fn gaps_after(gaps: [Gap], machines: [Machine], added: Machine, top: Int) {
  spec rack = added.rack

  require 0 <= top, are_gaps(gaps, machines, rack, top)
  require every slot in added.slot..added.slot + added.server.height {
    is_vacant(machines, rack, slot)
  }

  claim are_gaps(gaps.flat_map(gap => parts_left(gap, added)), machines + [added], rack, top)

  spec joined = machines + [added]
  prove every slot: Int {
    is_vacant(joined, rack, slot)
      == (is_vacant(machines, rack, slot)
        and not (added.slot <= slot < added.slot + added.server.height))
  }

  // By induction, leave off the highest gap.
  if gaps.last() is some(last) {
    lower = gaps[..gaps.size - 1]
    gaps_after(lower, machines, added, last.slot - 1)
    spec cut = lower.flat_map(gap => parts_left(gap, added))
    prove gaps.flat_map(gap => parts_left(gap, added)) == cut + parts_left(last, added)
  }
}
