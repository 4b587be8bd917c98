// What each rack's surviving feed would carry if the other one failed.
import ./floor { RackId, rack_count }
import ./hall { Hall }

pub table Feed | label: Str {
  a            | "A"
  b            | "B"
}

pub fn Feed.other(self) -> Feed {
  if self == :a { :b } else { :a }
}

pub data Strain { key rack: RackId, load: Int, limit: Int }

pub fn strain_on(hall: Hall, rack: RackId, failed: Feed) -> Strain {
  // No rack ever goes dark in a drill.
  claim result.load <= result.limit

  // The feed that's left carries all of the rack's load.
  claim result.load == hall.machines.filter(it => it.rack == rack).sum(it => it.server.draw)
  claim if failed == :a { result.limit == hall.racks[rack].feed_b }
  claim if failed == :b { result.limit == hall.racks[rack].feed_a }

  limit = if failed == :a { hall.racks[rack].feed_b } else { hall.racks[rack].feed_a }
  Strain { rack, load: hall.load(rack), limit }
}

pub fn strains(hall: Hall, failed: Feed) -> List<Strain> {
  List.filled_by(rack_count, rack => strain_on(hall, rack, failed))
}

pub fn Strain.spare(self) -> Int { @limit - @load }

// This rounds down, so only a feed that's really full shows 100%.
pub fn Strain.percent(self) -> Int { @load * 100 / max(1, @limit) }

pub fn Strain.is_tight(self) -> Bool { @percent() >= 90 }

expect [899, 900].map(load => Strain { rack: 0, load, limit: 1000 }.is_tight()) == [false, true]
