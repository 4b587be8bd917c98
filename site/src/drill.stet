// What each rack's surviving feed would carry if the other one failed.
import ./floor { RackId, rack_count }
import ./hall { Hall }

pub table Feed | label: Str {
  a            | "A"
  b            | "B"
}

pub fn Feed.other(self) -> Feed {
  if self == :a { :b } else { :a }
}

pub data Strain { key rack: RackId, load: Int, limit: Int }

pub fn strain_on(hall: Hall, rack: RackId, failed: Feed) -> Strain {
  // No rack ever goes dark in a drill.
  claim result.load <= result.limit

  limit = if failed == :a { hall.racks[rack].feed_b } else { hall.racks[rack].feed_a }
  Strain { rack, load: hall.load(rack), limit }
}

pub fn strains(hall: Hall, failed: Feed) -> List<Strain> {
  List.filled_by(rack_count, rack => strain_on(hall, rack, failed))
}

pub fn Strain.spare(self) -> Int { @limit - @load }

// This rounds down, so only a feed that's really full shows 100%.
pub fn Strain.percent(self) -> Int { @load * 100 / max(1, @limit) }

pub fn Strain.is_tight(self) -> Bool { @percent() >= 90 }
