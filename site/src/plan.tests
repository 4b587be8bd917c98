import ./diagnosis { barred_by_limit }
import ./fixtures { hall_of, held, plain, plain_rack }
import ./floor { Rack }
import ./order { Count }
import ./presets { Preset }
import ./sample_hall { sample_hall }
import ./space { Room }
import ./wording

fn plan_for(preset: Preset, count: Count, limit: Count? = none) -> Plan {
  Plan(sample_hall, Order { first: preset.server(), count, limit })
}

fn positions_of(plan: Plan) -> List<Text> { plan.placed.map(it => wording.position_of(it)) }

test "a limit moves cables as well as servers" {
  (free, limited) = (plan_for(:storage, 8), plan_for(:storage, 8, limit: 2))
  expect positions_of(limited)[..6] == positions_of(free)[..6]
  expect positions_of(free)[6..] == ["D2 U13–16", "D2 U17–20"]
  expect positions_of(limited)[6..] == ["C8 U9–12", "D7 U18–21"]
  expect wording.cable_runs(free.placed[5]).last() == "2 fiber to D2, 2.7 m"
  expect wording.cable_runs(limited.placed[5]).last() == "2 fiber to D7, 3.3 m"
}

test "only the order's own servers count toward its limit" {
  var hall = hall_of([plain_rack])
  hall.add(held(plain("old"), 0, 1))
  plan = Plan(hall, Order { first: plain("new"), count: 3, limit: 2 })
  expect plan.placed.map(it => it.server.name) == ["new", "new-2"]
  expect plan.unplaced == plain("new-3")
}

test "a hold that named the order's first name keeps just that server away" {
  var hall = hall_of([plain_rack, plain_rack])
  hall.add(held(Server { ..plain("old"), apart_from: ["m1", "m2"] }, 0, 1))
  plan = Plan(hall, Order { first: plain("m1"), count: 3 })
  expect plan.placed.map(it => it.server.name) == ["m1", "m3", "m4"]
  expect positions_of(plan) == ["A2 U1–2", "A1 U3–4", "A1 U5–6"]
}

test "a limit of 1 doesn't mark a name twice" {
  first = Server { ..plain("m1"), apart_from: ["m2", "x"] }
  plan = Plan(hall_of([plain_rack, plain_rack, plain_rack]), Order { first, count: 3, limit: 1 })
  expect plan.placed.map(it => it.server.apart_from.join(" ")) == ["m2 x", "m2 x m1", "m2 x m1 m3"]
}

fn needs(machine: Machine, rack: Int) -> Bool {
  ([machine.rack] + machine.cables.map(it => it.switch)).any(it => it == rack)
}

// README.md's rules for an order, with a search that knows nothing of limits. It's shown a hall in
// which each rack that's to be passed over has no free port, and its offers there are ignored.
fn slow_plan(hall: Hall, order: Order) -> List<Machine> {
  var placed = List<Machine>(), server = copy order.first
  while placed.size < order.count {
    machines = hall.machines + placed
    cables = machines.flat_map(it => it.cables)
    is_passed = List.filled_by(rack_count, rack => {
      order.limit is some(limit) and placed.count(it => needs(it, rack)) >= limit
    })

    var racks = copy hall.racks
    for at in 0..rack_count {
      if not is_passed[at] { continue }
      racks[at].copper_ports = cables.count(it => it.switch == at and it.medium == :copper)
      racks[at].fiber_ports = cables.count(it => it.switch == at and it.medium == :fiber)
    }

    var shown = Hall(racks)
    for machine in machines { shown.add(machine) }
    best = ranked_offers(shown, server).first_where(it => not is_passed[it.machine.rack]) else break
    placed.push(best.machine)
    shown.add(best.machine)
    if order.limit == 1 and not server.apart_from.has(server.name) {
      server.apart_from.push(copy server.name)
    }

    used = shown.machines.flat_map(it => it.server.apart_from + [it.server.name])
    var number = server.name[1..].to_int() else panic("the names are m1, m2 and so on")
    while used.has("m{number}") { number += 1 }
    server.name = "m{number}"
  }

  placed
}

fn stranded_in(hall: Hall) -> Int {
  List.filled_by(rack_count, rack => Room(hall, rack).tally().stranded()).sum()
}

type SmallOrder {
  count: Int where 1 <= it <= 6,
  limit: Int where 0 <= it <= 3,
  rival: Int where 0 <= it <= 9,
  height: Int where 1 <= it <= 12,
  draw: Int where 0 <= it <= 1500,
  copper: Int where 0 <= it <= 2,
  fiber: Int where 0 <= it <= 1,
  reach: Int where 1 <= it <= 4,
}

fn SmallOrder.order(self, hall: Hall) -> Order {
  first = Server {
    ..plain(free_name("m1", hall)),
    height: @height,
    draw: @draw,
    copper: @copper,
    fiber: @fiber,
    reach: @reach,
    apart_from: ["m{@rival}"],
  }

  Order { first, count: @count, limit: Count.of(@limit) }
}

fn small_hall() -> Hall {
  bare = Rack { ..plain_rack, feed_b: 4000, copper_ports: 0, fiber_ports: 0 }
  hall_of([plain_rack, bare, Rack { ..plain_rack, feed_a: 3000 }, bare, plain_rack])
}

test "a plan agrees with a slow one, as orders use up a hall" (orders: [SmallOrder; 3]) {
  set_time_limit(120s)
  var hall = small_hall()
  for small in orders {
    plan = Plan(hall, small.order(hall))
    expect plan.placed == slow_plan(hall, plan.order)
    expect plan.strands == stranded_in(plan.hall) - stranded_in(hall)
    hall = plan.hall
  }
}

test "the limit is blamed for just the racks that it takes away" (orders: [SmallOrder; 3]) {
  set_time_limit(120s)
  var hall = small_hall()
  for small in orders {
    plan = Plan(hall, small.order(hall))
    hall = plan.hall
    (some(server), some(racks)) = (plan.unplaced, plan.obstacles()) else continue
    expect racks.all(rack => not rack.failures().is_empty())
    expect barred_by_limit(racks)
      == Set.of(ranked_offers(hall, server).map(it => it.machine.rack).sorted()).keys()
  }
}
