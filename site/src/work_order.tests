import ./fixtures { copper, fiber, held, plain }
import ./server { Server }

test "each figure is under its heading, and a rack's holds go from the bottom up" {
  wired = Server { ..plain("b"), copper: 2, fiber: 1, apart_from: ["x", "y"] }
  holds = [
    Machine { ..held(plain("c"), 8, 1), order: 12 },
    held(wired, 0, 41, cables: [copper(0), fiber(1), copper(0)]),
    held(plain("a"), 0, 5),
  ]

  expect csv.rows(work_order(holds), ',').map(row => row.join("|")) == [
    "Name|Rack|Lowest slot|Height (U)|Depth (mm)|Weight (kg)|Draw (W)|Cables|Keep apart from|Order",
    "a|A1|5|2|700|20|400|||",
    "b|A1|41|2|700|20|400|2 copper to A1, 0.6 m; 1 fiber to A2, 1.8 m|x; y|",
    "c|B1|1|2|700|20|400|||12",
  ]
}
