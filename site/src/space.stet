// Measures how much of a rack's free space could really be used, and how much is stranded.
import ./floor { RackId, Racks, Slot, slot_count }
import ./hall { Hall }
import ./machine { Machine }
import ./stranding { is_gap, is_vacant, pairs, vacancies }

part proofs/space

// Nobody knows what will arrive next, so free space is judged by how many servers like this it
// could still take.
pub const typical_height = 2
pub const typical_draw = 500
pub const typical_weight = 25

// A run of consecutive free slots, from `slot` upward.
pub data Gap { slot: Int, size: Int }
  where 1 <= slot <= slot_count + 1 and 0 <= size <= slot_count + 1 - slot

pub fn Gap.top(self) -> Int { @slot + @size - 1 }

pub fn Gap.contains(self, slot: Slot) -> Bool { @slot <= slot <= @top() }

// What a rack has left.
pub data Room { gaps: List<Gap>, power: Int, weight: Int }

pub spec fn Room.is_of(self, racks: Racks, machines: [Machine], rack: RackId) -> Bool {
  are_gaps(@gaps, machines, rack, 42)
    and @power == stranding.watts_left(racks, machines, rack)
    and @weight == stranding.kilograms_left(racks, machines, rack)
}

// These are just the rack's gaps up to `top`, from the lowest to the highest.
pub spec fn are_gaps(gaps: [Gap], machines: [Machine], rack: RackId, top: Int) -> Bool {
  gaps.all(it => is_gap(machines, rack, it.slot, it.size) and it.slot + it.size - 1 <= top)
    and (every higher in 0..gaps.size {
      every lower in 0..higher { gaps[lower].slot + gaps[lower].size < gaps[higher].slot }
    })
    and (every slot in 1..top + 1 {
      if is_vacant(machines, rack, slot) { gaps.any(it => it.slot <= slot < it.slot + it.size) }
    })
}

pub fn Room.new(hall: Hall, rack: RackId) -> Room {
  claim result.is_of(hall.racks, hall.machines, rack)

  var gaps = List<Gap>(), next = 1
  stack = stack_in(hall, rack)
  for at, machine in stack {
    // `next` is just above the machines so far.
    invariant next == if at == 0 { 1 } else { stack[at - 1].slot + stack[at - 1].server.height }

    // The stack is in order, so no machine is between `next` and this one.
    proof next_gap(gaps, stack, hall.machines, rack, at, next, machine.slot)
    if machine.slot > next { gaps.push(Gap { slot: next, size: machine.slot - next }) }
    next = machine.top() + 1
  }

  proof next_gap(gaps, stack, hall.machines, rack, stack.size, next, 43)
  if next <= slot_count { gaps.push(Gap { slot: next, size: slot_count - next + 1 }) }
  Room { gaps, power: hall.spare_power(rack), weight: hall.spare_weight(rack) }
}

// The rack's machines, from the bottom up.
fn stack_in(hall: Hall, rack: RackId) -> List<Machine> {
  claim is_stack(result, hall.machines, rack)

  hall.machines_in(rack).sorted_by(it => it.slot)
}

// What would be left once this machine was in the rack.
pub fn Room.after(self, machine: Machine) -> Room {
  claim result.gaps == @gaps.flat_map(gap => parts_left(gap, machine))
  claim result.power == @power - machine.server.draw
  claim result.weight == @weight - machine.server.weight

  Room {
    gaps: @gaps.flat_map(gap => gap.around(machine)),
    power: @power - machine.server.draw,
    weight: @weight - machine.server.weight,
  }
}

// The parts of the gap that the machine leaves free.
pub fn Gap.around(self, machine: Machine) -> List<Gap> {
  claim result == parts_left(self, machine)

  if not @contains(machine.slot) { return [self] }
  var parts = List<Gap>()
  if @slot < machine.slot { parts.push(Gap { slot: @slot, size: machine.slot - @slot }) }
  if machine.top() < @top() {
    parts.push(Gap { slot: machine.top() + 1, size: @top() - machine.top() })
  }

  parts
}

pub fn Room.longest_gap(self) -> Int { @gaps.map(gap => gap.size).max() else 0 }

// Each free slot is counted under just one of these.
pub data Tally { usable: Int = 0, scattered: Int = 0, no_power: Int = 0, no_weight: Int = 0 }

pub fn Room.tally(self) -> Tally {
  claim result.usable == 2 * min(@gaps.sum(it => it.size / 2), min(@power / 500, @weight / 25))
  claim result.scattered + result.no_power + result.no_weight
    == @gaps.sum(it => it.size) - result.usable

  free = @gaps.sum(gap => gap.size)
  unbroken = @gaps.sum(gap => gap.size / typical_height) * typical_height
  powered = min(unbroken, @power / typical_draw * typical_height)
  usable = min(powered, @weight / typical_weight * typical_height)
  Tally {
    usable,
    scattered: free - unbroken,
    no_power: unbroken - powered,
    no_weight: powered - usable,
  }
}

// The free slots, cut into usable and stranded runs as typical servers would fill them from below.
pub data Run { gap: Gap, is_stranded: Bool }

pub fn Room.runs(self) -> List<Run> {
  var runs = List<Run>(), usable_left = @tally().usable
  for gap in @gaps {
    usable = min(usable_left, gap.size / typical_height * typical_height)
    usable_left -= usable
    runs.push(Run { gap: Gap { slot: gap.slot, size: usable }, is_stranded: false })
    runs.push(Run {
      gap: Gap { slot: gap.slot + usable, size: gap.size - usable },
      is_stranded: true,
    })
  }

  runs.filter(run => run.gap.size > 0)
}

pub fn Tally.stranded(self) -> Int { @scattered + @no_power + @no_weight }

pub fn Tally.free(self) -> Int { @usable + @stranded() }

pub fn total(tallies: [Tally]) -> Tally {
  Tally {
    usable: tallies.sum(it => it.usable),
    scattered: tallies.sum(it => it.scattered),
    no_power: tallies.sum(it => it.no_power),
    no_weight: tallies.sum(it => it.no_weight),
  }
}
