// The made-up hall. Its machines go in by the same rules as any hold.
import ./floor { Rack, RackId, Slot, rack_count, rack_name, row_of, slot_count }
import ./hall { Hall }
import ./machine { Kind, Machine }
import ./server { CableCount, Height, Kilograms, Millimeters, Server, Watts }
import ./wiring { Reach }

table Model | height: Height | depth: Millimeters | weight: Kilograms | draw: Watts
    | copper: CableCount | fiber: CableCount {
  web   | 1 | 600 | 11 | 150  | 1 | 0
  cache | 1 | 700 | 14 | 250  | 0 | 1
  app   | 2 | 720 | 20 | 300  | 2 | 0
  db    | 2 | 800 | 28 | 500  | 1 | 1
  store | 4 | 900 | 75 | 450  | 1 | 2
  gpu   | 4 | 950 | 48 | 2000 | 1 | 2
}

// Each row's racks have the same depth and weight limit.
const frames = [(750, 450), (900, 600), (1100, 650), (1100, 900)]

// A rack has the watts of feeds A and B, its switch's copper and fiber ports, and its slots from
// the bottom up. A slot shows the first letter of the model that fills it, or a dot if it's free.
const plans = [
  // Row A is the oldest, with shallow racks and small feeds.
  (5000, 5000, 0, 0, "aaaaaa.wwww.aaaa.www.aaaa.wwww.aa.www.ww."),
  (5000, 5000, 96, 8, "aaaaaaaa...wwwww..aaaa....wwww.aa.www...."),
  (5000, 3700, 0, 0, "aaaaaaaaaaaa......wwwwww.....aaaa.ww....."),
  (5000, 5000, 0, 0, "aa.aaaa.wwww.aaaaaa.wwwww.aaaa.wwww.aa.w."),
  (5000, 5000, 72, 0, "aaaaaaaaaa..wwwwww...aaaa.......www..cc.."),
  (3700, 5000, 0, 0, "aaaaaa....wwwwww..aaaaaa.....wwww.aa....."),
  (5800, 5800, 96, 8, "aaaa.wwwww.aaaaaaaa.www.aaaa.wwwww.aa.cc."),
  (5000, 5000, 0, 0, "aaaaaaaa........wwww..aaaa...www........."),

  // Row B has the databases.
  (7400, 7400, 0, 0, "dddd.aaaaaa.cc.dddd.aaaa.www.aaaa.ccc.ww."),
  (7400, 7400, 72, 32, "dddddd.aaaaaa.ccc.aaaa.wwww.aaaa..ww.cc.."),
  (7400, 7400, 0, 0, "dddd.aaaaaaaa.cc.dd.aaaa.....wwww.aa.ccc."),
  (7400, 5000, 0, 0, "dddddddd......aaaaaa....cccc.....aaaa...."),
  (7400, 7400, 96, 32, "dddddd...aaaaaa.ccc.aaaa.www....aaaa.cc.."),
  (7400, 7400, 0, 0, "dddd.aaaaaa.ccc.aaaaaa.wwww.dd.aaaa...ww."),
  (7400, 7400, 0, 0, "dddddd......aaaaaaaa.ccc.dd.aaaa.wwww.cc."),
  (7400, 7400, 48, 24, "dd.dddd.aaaaaa.cccc.aaaa.wwww.aaaa.cc.ww."),

  // Row C has storage, which is heavy.
  (7400, 7400, 0, 0, "ssssssssssssssssssssssssssssssss..dd....."),
  (7400, 7400, 48, 64, "ssssssssssssssss....ssssssss.dddd..cc...."),
  (7400, 7400, 0, 0, "ssssssssssssssssssssssss.ssssssss...cc..."),
  (7400, 7400, 0, 0, "ssssssssssss.........ssssssssssss.dddd.c."),
  (7400, 5000, 0, 0, "ssssssssssssssssssss...dddddd.....cccc..."),
  (7400, 7400, 48, 72, "ssssssssssssssss.ssssssss.dddd.dd.ccc.cc."),
  (7400, 7400, 0, 0, "ssssssssssssssssssss......ssssssss.aa...."),
  (7400, 7400, 0, 0, "ssssssss...........ssssssssssss.dddd.aaaa"),

  // Row D has GPUs, and large feeds that aren't always a matched pair.
  (17_300, 17_300, 0, 0, "gggggggggggggggg..gggggggggggggggg..dd..."),
  (17_300, 17_300, 48, 64, "gggggggggggg........gggggggg.dddd.cc....."),
  (17_300, 11_000, 0, 0, "gggggggggggggggggggg...........cc........"),
  (17_300, 17_300, 0, 0, "gggggggggggggggg.gggggggg.ssss.dd.......c"),
  (11_000, 17_300, 24, 32, "gggggggg....gggggggggggg.......dd....c..."),
  (17_300, 17_300, 0, 0, "gggggggggggg.gggggggggggg.gggggggg.dd.cc."),
  (17_300, 17_300, 24, 48, "ssssssss.gggggggg............gggg.dddd..."),
  (17_300, 17_300, 0, 0, "gggggggg................................."),
]

pub const sample_hall = furnished()

fn furnished() -> Hall {
  var hall = Hall(List.filled_by(rack_count, id => empty_rack(id)))
  for rack in 0..rack_count {
    if hall.racks[rack].has_switch() {
      install(edit hall, switch_for(rack), rack, slot_count, :switch)
    }

    fill(edit hall, rack, plans[rack].4)
  }

  hall
}

fn empty_rack(id: RackId) -> Rack {
  (depth, weight_limit) = frames[row_of(id)]
  (feed_a, feed_b, copper_ports, fiber_ports, _) = plans[id]
  Rack { depth, weight_limit, feed_a, feed_b, copper_ports, fiber_ports }
}

fn switch_for(rack: RackId) -> Server {
  name = "switch-{rack_name(rack).lower_ascii()}"
  Server { name, height: 1, depth: 450, weight: 8, draw: 150, copper: 0, fiber: 0, reach: 1 }
}

fn fill(edit hall: Hall, rack: RackId, letters: Str) {
  var at = 0
  while at < letters.size {
    if Model.all.first_where(it => it.name[0] == letters[at]) is some(model) {
      number = hall.machines.count(it => it.server.name.starts_with(model.name)) + 1
      install(edit hall, model.numbered(number), rack, at + 1, :installed)
      at += model.height
    } else {
      at += 1
    }
  }
}

fn Model.numbered(self, number: Int) -> Server {
  Server {
    name: "{@name}-{number.zero_pad(2)}",
    height: @height,
    depth: @depth,
    weight: @weight,
    draw: @draw,
    copper: @copper,
    fiber: @fiber,
    reach: 10,
  }
}

fn install(edit hall: Hall, server: Server, rack: RackId, slot: Slot, kind: Kind) {
  cables = wiring.wire(wiring.open_ports(hall, server), server, Reach(server, rack, slot))
    else panic("the made-up hall has too few ports")
  hall.add(Machine { server, rack, slot, cables, kind }) catch _ {
    panic("the made-up hall breaks a rule")
  }
}
