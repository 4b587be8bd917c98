// What an operator says about a server. It has no position yet.
import json { Json }

pub const max_height = 42
pub const max_depth = 1500
pub const max_weight = 1000
pub const max_draw = 30_000
pub const max_cables = 16
pub const max_reach = 30

pub type Height = Int where 1 <= it <= max_height
pub type Millimeters = Int where 1 <= it <= max_depth
pub type Kilograms = Int where 1 <= it <= max_weight
pub type Watts = Int where 0 <= it <= max_draw
pub type CableCount = Int where 0 <= it <= max_cables
pub type Meters = Int where 1 <= it <= max_reach

pub type Medium = copper | fiber
pub Medium is Json

pub data Server {
  name: Text,
  height: Height,  // This counts slots, or rack units, which are written as "2U".
  depth: Millimeters,
  weight: Kilograms,
  draw: Watts,
  copper: CableCount,
  fiber: CableCount,
  reach: Meters,  // No cable of the server's is longer than this.
  apart_from: List<Text> = [],
}

pub Server is Json

pub fn Server.cables_needed(self, medium: Medium) -> CableCount {
  match medium {
    :copper => @copper
    :fiber => @fiber
  }
}

// A server that's placed again may have its own name among the form's marks.
pub fn Server.marks_on_others(self) -> List<Text> { @apart_from.filter(it => it != @name) }

// It's enough for either server to name the other.
pub fn Server.is_rival_of(self, other: Server) -> Bool {
  @apart_from.has(other.name) or other.apart_from.has(@name)
}
