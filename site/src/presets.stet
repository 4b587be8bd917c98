// Ordinary servers to start the form from.
import ./server { Server }

pub table Preset | label: Str {
  web            | "Web"
  database       | "Database"
  storage        | "Storage"
  gpu            | "GPU"
}

pub fn Preset.server(self) -> Server {
  match self {
    :web => Server {
      name: "web-124",
      height: 1,
      depth: 600,
      weight: 11,
      draw: 250,
      copper: 2,
      fiber: 0,
      reach: 3,
    }
    :database => Server {
      name: "db-49",
      height: 3,
      depth: 800,
      weight: 36,
      draw: 900,
      copper: 1,
      fiber: 2,
      reach: 3,
    }
    :storage => Server {
      name: "store-55",
      height: 4,
      depth: 900,
      weight: 85,
      draw: 700,
      copper: 1,
      fiber: 2,
      reach: 5,
    }
    :gpu => Server {
      name: "gpu-43",
      height: 6,
      depth: 950,
      weight: 90,
      draw: 5600,
      copper: 1,
      fiber: 4,
      reach: 5,
    }
  }
}

// The first visit shows a replica that has to stay away from its primary.
pub const first_example = Server { ..Preset.database.server(), apart_from: ["db-15"] }
