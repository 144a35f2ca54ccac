// The hand-drawn sites that the tests share.
import ./drawing { draw_path }
import ./edits { Ends, add_place, post, with_signs }
import ./example { huldufoss }
import ./geometry { Peg }
import ./network { Network }
import ./place { Place }
import ./plan { Plan }
import ./remedy { close_all_gaps }
import ./sign { Sign }

pub const middle = 1
pub const buses = 2
pub const falls = 3
pub const cafe = 4

//   Falls
//     |
//   middle -- Café      Each arm is 40 m long.
//     |
//   Buses
pub fn three_ways() -> Network {
  var network = Network()
  _ = network.add_node(Peg { x: 0, y: 0 })
  for (name, x, y) in [("Buses", 0, 40), ("Falls", 0, -40), ("Café", 40, 0)] {
    node = network.add_node(Peg { x, y })
    network.join(middle, node, :level)
    _ = network.set_place(node, Place { name })
  }

  network
}

// The café is step-free, and the way from the buses has a flight of stairs from 6 m to 2 m before
// the fork.
pub fn stairs_at_the_fork() -> Network {
  var network = three_ways()
  _ = network.set_place(cafe, Place { name: "Café", is_step_free: true })
  draw_path(edit network, Peg { x: 0, y: 6 }, Peg { x: 0, y: 2 }, :stairs)
  network
}

pub const upper_fork = falls
pub const top = 5
pub const pool = 6

//   Top -- upper_fork -- Pool
//              |
//            middle -- Café
//              |
//            Buses
pub fn two_forks() -> Network {
  var network = three_ways()
  network.remove_place(falls)
  for (name, x) in [("Top", -30), ("Pool", 20)] {
    node = network.add_node(Peg { x, y: -40 })
    network.join(upper_fork, node, :level)
    _ = network.set_place(node, Place { name })
  }

  network
}

// Eight paths leave a kiosk, each to a place that's named for its direction. A sign with 20 mm
// letters that's 6 m away is read only from the kiosk itself, and so has all eight arrows.
pub fn compass_rose(sign: Sign) -> Plan {
  var network = Network()
  kiosk = network.add_node(Peg { x: 0, y: 0 })
  _ = network.set_place(kiosk, Place { name: "Kiosk" })
  for (name, x, y) in [
    ("N", 0, -40), ("NE", 30, -30), ("E", 40, 0), ("SE", 30, 30),
    ("S", 0, 40), ("SW", -30, 30), ("W", -40, 0), ("NW", -30, -30),
  ] {
    node = network.add_node(Peg { x, y })
    network.join(kiosk, node, :level)
    _ = network.set_place(node, Place { name })
  }

  with_signs(network, [Sign { ..sign, letter_mm: 20 }])
}

// Six paths cross six others, 40 m apart, and twelve of their junctions are places.
pub fn large_park() -> Network {
  var network = Network()
  for i in 0..36 {
    node = network.add_node(Peg { x: i % 6 * 40, y: i / 6 * 40 })
    if i % 6 > 0 { network.join(node, node - 1, :level) }
    if i >= 6 { network.join(node, node - 6, :level) }
    if i % 3 == 0 { _ = network.set_place(node, Place { name: "Place {node}" }) }
  }

  network
}

pub const near_fork = 1
pub const gate = 4
pub const far_fork = 5
pub const cave = 6

//          Falls
//            |
//   Buses -- far_fork      The forks are 8 m apart, and the buses are step-free.
//            |
//    Cave == near_fork     The way to the cave is stairs.
//            |
//           Gate
pub fn close_forks() -> Network {
  var network = Network()
  for (x, y) in [(0, 0), (-30, -8), (0, -50), (0, 40), (0, -8), (-30, 0)] {
    _ = network.add_node(Peg { x, y })
  }

  for (a, b) in [(gate, near_fork), (near_fork, far_fork), (far_fork, falls), (far_fork, buses)] {
    network.join(a, b, :level)
  }

  network.join(near_fork, cave, :stairs)
  for (node, name) in [(buses, "Buses"), (falls, "Falls"), (gate, "Gate"), (cave, "Cave")] {
    _ = network.set_place(node, Place { name, is_step_free: node == buses })
  }

  network
}

//   West -- fork -- East     The sign stands 4 m north of the fork, and faces the gate.
//            |
//           Gate
pub fn gate_and_two_ways() -> Plan {
  var network = Network()
  fork = network.add_node(Peg { x: 0, y: 0 })
  for (name, x, y) in [("Gate", 0, 40), ("West", -30, 0), ("East", 30, 0)] {
    node = network.add_node(Peg { x, y })
    network.join(fork, node, :level)
    _ = network.set_place(node, Place { name })
  }

  with_signs(network, [post(0, -4, 180)])
}

//   Falls -- +      The direct path is 40 m, and the second way is 30, 40 and 30 m. The sign stands
//     |      |      beyond the fork, and faces the gate.
//   fork --- +
//     |
//   Gate
pub fn two_ways_to_falls() -> Plan {
  var network = Network()
  for (from, to) in [gate_path, direct_path, east_leg, north_leg, west_leg] {
    draw_path(edit network, from, to, :level)
  }

  for (name, peg) in [("Gate", gate_path.0), ("Falls", direct_path.1)] {
    node = network.add_node(peg)
    _ = network.set_place(node, Place { name })
  }

  with_signs(network, [post(-2, -4, 180)])
}

pub const gate_path: Ends = (Peg { x: 0, y: 40 }, Peg { x: 0, y: 0 })
pub const direct_path: Ends = (Peg { x: 0, y: 0 }, Peg { x: 0, y: -40 })
pub const east_leg: Ends = (Peg { x: 0, y: 0 }, Peg { x: 30, y: 0 })
pub const north_leg: Ends = (Peg { x: 30, y: 0 }, Peg { x: 30, y: -40 })
pub const west_leg: Ends = (Peg { x: 30, y: -40 }, Peg { x: 0, y: -40 })

// The example after Fix all.
pub fn signed_example() -> Plan {
  var plan = huldufoss()
  close_all_gaps(edit plan)
  plan
}

//   Cliff
//    ||
//   fork -- Café      Each arm is 40 m long. The way to the cliff is stairs, and the café is
//     |               step-free.
//   Gate
pub fn stairs_straight_on() -> Network {
  var network = Network()
  draw_path(edit network, gate_path.0, gate_path.1, :level)
  draw_path(edit network, gate_path.1, Peg { x: 40, y: 0 }, :level)
  draw_path(edit network, gate_path.1, Peg { x: 0, y: -40 }, :stairs)
  add_place(edit network, "Gate", 0, 40)
  add_place(edit network, "Café", 40, 0, is_step_free: true)
  add_place(edit network, "Cliff", 0, -40)
  network
}
