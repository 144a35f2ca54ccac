// The hand-drawn sites that the tests share.
import ./drawing { draw_path }
import ./edits { Ends, add_arms, add_place, node_named, node_on, post, with_marks, with_signs }
import ./example { huldufoss }
import ./geometry { Peg }
import ./network { Network, NodeId }
import ./place { Place }
import ./plan { Plan }
import ./remedy { close_all_gaps }
import ./sign { Sign }

//   Falls
//     |
//   middle -- Café      Each arm is 40 m long.
//     |
//   Buses
pub fn three_ways() -> Network {
  var network = Network()
  fork = network.add_node(Peg { x: 0, y: 0 })
  add_arms(edit network, fork, [("Buses", 0, 40), ("Falls", 0, -40), ("Café", 40, 0)])
  network
}

// These are the nodes of `three_ways` alone. In another site, use `node_named` or `node_on`.
pub const middle = node_on(three_ways(), 0, 0)
pub const buses = node_named(three_ways(), "Buses")
pub const falls = node_named(three_ways(), "Falls")
pub const cafe = node_named(three_ways(), "Café")

// This is `three_ways`, but the café is step-free, and the way from the buses has a flight of
// stairs from 6 m to 2 m before the fork.
pub fn stairs_at_the_fork() -> Network {
  var network = three_ways()
  _ = network.set_place(cafe, Place { name: "Café", is_step_free: true })
  draw_path(edit network, Peg { x: 0, y: 6 }, Peg { x: 0, y: 2 }, :stairs)
  network
}

//   Top -- upper -- Pool
//            |
//          lower -- Café      The forks are 40 m apart.
//            |
//          Buses
pub fn two_forks() -> Network {
  var network = Network()
  lower = network.add_node(Peg { x: 0, y: 0 })
  upper = network.add_node(Peg { x: 0, y: -40 })
  network.join(lower, upper, :level)
  add_arms(edit network, lower, [("Buses", 0, 40), ("Café", 40, 0)])
  add_arms(edit network, upper, [("Top", -30, -40), ("Pool", 20, -40)])
  network
}

// Eight paths leave a kiosk, each to a place that's named for its direction. A sign with 20 mm
// letters that's 6 m away is read only from the kiosk itself, and so has all eight arrows.
pub fn compass_rose(sign: Sign) -> Plan {
  var network = Network()
  kiosk = network.add_node(Peg { x: 0, y: 0 })
  _ = network.set_place(kiosk, Place { name: "Kiosk" })
  add_arms(edit network, kiosk, [
    ("N", 0, -40), ("NE", 30, -30), ("E", 40, 0), ("SE", 30, 30),
    ("S", 0, 40), ("SW", -30, 30), ("W", -40, 0), ("NW", -30, -30),
  ])

  with_signs(network, [Sign { ..sign, letter_mm: 20 }])
}

// Six paths cross six others, 40 m apart, and twelve of their junctions are places.
pub fn large_park() -> Network {
  var network = Network(), nodes = List<NodeId>()
  for i in 0..36 {
    node = network.add_node(Peg { x: i % 6 * 40, y: i / 6 * 40 })
    nodes.push(node)
    if i % 6 > 0 { network.join(node, nodes[i - 1], :level) }
    if i >= 6 { network.join(node, nodes[i - 6], :level) }
    if i % 3 == 0 { _ = network.set_place(node, Place { name: "Place {node}" }) }
  }

  network
}

//          Falls
//            |
//   Buses -- far      The forks are 8 m apart, and the buses are step-free.
//            |
//    Cave == near     The way to the cave is stairs.
//            |
//           Gate
pub fn close_forks() -> Network {
  var network = Network()
  near = network.add_node(Peg { x: 0, y: 0 })
  far = network.add_node(Peg { x: 0, y: -8 })
  network.join(near, far, :level)
  add_arms(edit network, far, [("Buses", -30, -8), ("Falls", 0, -50)])
  add_arms(edit network, near, [("Gate", 0, 40), ("Cave", -30, 0)])
  (bus_stop, cave) = (node_named(network, "Buses"), node_named(network, "Cave"))
  network.join(near, cave, :stairs)
  _ = network.set_place(bus_stop, Place { name: "Buses", is_step_free: true })
  network
}

//   West -- fork -- East     The sign stands 4 m north of the fork, and faces the gate.
//            |
//           Gate
pub fn gate_and_two_ways() -> Plan {
  var network = Network()
  fork = network.add_node(Peg { x: 0, y: 0 })
  add_arms(edit network, fork, [("Gate", 0, 40), ("West", -30, 0), ("East", 30, 0)])
  with_signs(network, [post(0, -4, 180)])
}

//   Falls -- +      The direct path is 40 m, and the second way is 30, 40 and 30 m. The sign stands
//     |      |      beyond the fork, and faces the gate.
//   fork --- +
//     |
//   Gate
pub fn two_ways_to_falls() -> Plan {
  var network = Network()
  for (from, to) in [gate_path, direct_path, east_leg, north_leg, west_leg] {
    draw_path(edit network, from, to, :level)
  }

  add_place(edit network, "Gate", 0, 40)
  add_place(edit network, "Falls", 0, -40)
  with_signs(network, [post(-2, -4, 180)])
}

pub const gate_path: Ends = (Peg { x: 0, y: 40 }, Peg { x: 0, y: 0 })
pub const direct_path: Ends = (Peg { x: 0, y: 0 }, Peg { x: 0, y: -40 })
pub const east_leg: Ends = (Peg { x: 0, y: 0 }, Peg { x: 30, y: 0 })
pub const north_leg: Ends = (Peg { x: 30, y: 0 }, Peg { x: 30, y: -40 })
pub const west_leg: Ends = (Peg { x: 30, y: -40 }, Peg { x: 0, y: -40 })

pub fn marked_site(paths: [Ends]) -> Plan { with_marks(two_ways_to_falls(), paths) }

// The example after Fix all.
pub fn signed_example() -> Plan {
  var plan = huldufoss()
  close_all_gaps(edit plan)
  plan
}

//   Cliff
//    ||
//   fork -- Café      Each arm is 40 m long. The way to the cliff is stairs, and the café is
//     |               step-free.
//   Gate
pub fn stairs_straight_on() -> Network {
  var network = Network()
  draw_path(edit network, gate_path.0, gate_path.1, :level)
  draw_path(edit network, gate_path.1, Peg { x: 40, y: 0 }, :level)
  draw_path(edit network, gate_path.1, Peg { x: 0, y: -40 }, :stairs)
  add_place(edit network, "Gate", 0, 40)
  add_place(edit network, "Café", 40, 0, is_step_free: true)
  add_place(edit network, "Cliff", 0, -40)
  network
}
