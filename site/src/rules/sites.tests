// Small sites that the tests share.
import random
import ./area { Area, Ground }
import ./drawing { draw_path, make_place }
import ./example { huldufoss }
import ./geometry { Bearing, Peg, turned }
import ./line_limit { LineCount, LineLimit }
import ./network { Link, Network, NodeId, Surface }
import ./place { Name, Place, SigningRange }
import ./plan { Plan }
import ./remedy { close_all_gaps }
import ./sign { Sign }

pub const middle = 1
pub const buses = 2
pub const falls = 3
pub const cafe = 4

//   Falls
//     |
//   middle -- Café      Each arm is 40 m long.
//     |
//   Buses
pub fn three_ways() -> Network {
  var network = Network()
  _ = network.add_node(Peg { x: 0, y: 0 })
  for (name, x, y) in [("Buses", 0, 40), ("Falls", 0, -40), ("Café", 40, 0)] {
    node = network.add_node(Peg { x, y })
    network.join(middle, node, :level)
    _ = network.set_place(node, Place { name })
  }

  network
}

// The café is step-free, and the way from the buses has a flight of stairs from 6 m to 2 m before
// the fork.
pub fn stairs_at_the_fork() -> Network {
  var network = three_ways()
  _ = network.set_place(cafe, Place { name: "Café", is_step_free: true })
  draw_path(edit network, Peg { x: 0, y: 6 }, Peg { x: 0, y: 2 }, :stairs)
  network
}

pub const upper_fork = falls
pub const top = 5
pub const pool = 6

//   Top -- upper_fork -- Pool
//              |
//            middle -- Café
//              |
//            Buses
pub fn two_forks() -> Network {
  var network = three_ways()
  network.remove_place(falls)
  for (name, x) in [("Top", -30), ("Pool", 20)] {
    node = network.add_node(Peg { x, y: -40 })
    network.join(upper_fork, node, :level)
    _ = network.set_place(node, Place { name })
  }

  network
}

// Makes the path between two nodes go by way of a peg.
pub fn bend(edit network: Network, a: NodeId, b: NodeId, peg: Peg) {
  surface = network.surface(a, b) else panic("they're joined")
  corner = network.add_node(peg)
  network.remove_path(Link(a, b))
  for end in [a, b] { network.join(end, corner, surface) }
}

pub fn post(x: Int, y: Int, facing: Bearing) -> Sign { Sign { at: Peg { x, y }, facing } }

pub fn with_signs(network: Network, signs: [Sign]) -> Plan {
  var plan = Plan { network }
  for sign in signs { _ = plan.add_sign(sign) }
  plan
}

// Eight paths leave a kiosk, each to a place that's named for its direction. A sign with 20 mm
// letters that's 6 m away is read only from the kiosk itself, and so has all eight arrows.
pub fn compass_rose(sign: Sign) -> Plan {
  var network = Network()
  kiosk = network.add_node(Peg { x: 0, y: 0 })
  _ = network.set_place(kiosk, Place { name: "Kiosk" })
  for (name, x, y) in [
    ("N", 0, -40), ("NE", 30, -30), ("E", 40, 0), ("SE", 30, 30),
    ("S", 0, 40), ("SW", -30, 30), ("W", -40, 0), ("NW", -30, -30),
  ] {
    node = network.add_node(Peg { x, y })
    network.join(kiosk, node, :level)
    _ = network.set_place(node, Place { name })
  }

  with_signs(network, [Sign { ..sign, letter_mm: 20 }])
}

// One of twelve pegs. There are few enough that generated paths often meet.
pub type Corner = Int where 0 <= it < 12

pub fn corner_peg(corner: Corner) -> Peg {
  Peg { x: corner % 4 * 30 + corner * 7 % 11, y: corner / 4 * 30 + corner * 5 % 13 }
}

pub data Sketch { paths: List<(Corner, Corner, Surface)>, places: List<(Corner, Bool)> }

pub fn Sketch.network(self) -> Network {
  var network = Network()
  for (a, b, surface) in @paths {
    from = network.add_node(corner_peg(a))
    to = network.add_node(corner_peg(b))
    network.join(from, to, surface)
  }

  for (corner, is_step_free) in @places {
    node = network.add_node(corner_peg(corner))
    _ = network.set_place(node, Place { name: "Place {corner}", is_step_free })
  }

  network
}

// A crooked grid of twelve nodes, whose forks may be only a few meters apart. Its signs are roughly
// aimed, their letters are of any size, and huts and trees get in the way.
pub fn crowded_site(seed: u32) -> Plan {
  var rng = random.new(seed)
  network = crooked_grid(edit rng)
  var plan = Plan { network }
  for _ in 0..8 {
    link = rng.choice(network.paths.keys()) else return plan
    (near, far) = if rng.chance(0.5) { (link.low, link.high) } else { (link.high, link.low) }
    _ = plan.add_sign(Sign {
      at: scattered(edit rng, network.nodes[near], 7),
      facing: turned(network.segment(near, far).bearing(), rng.between(-50, 50)),
      letter_mm: [20, 35, 50, 50, 100, 200][rng.below(6)],
      is_two_sided: rng.chance(0.3),
    })
  }

  for _ in 0..rng.below(4) {
    from = scattered(edit rng, network.nodes.values()[rng.below(network.nodes.size)], 9)
    to = scattered(edit rng, from, 6)
    plan.areas.push(Area { ground: Ground.all[rng.below(4)], from, to, width: 2 + rng.below(4) })
  }

  plan
}

// Gives a site and some of its signs tight limits, and makes some places main or short in range.
pub fn shortened(take plan: Plan, seed: u32) -> Plan {
  var rng = random.new(seed)
  plan.line_limit = some_limit(edit rng)
  for id in plan.signs.keys() {
    if rng.chance(0.3) { plan.signs[id].own_limit = some_limit(edit rng) }
  }

  for node, place in copy plan.network.places {
    range = if rng.chance(0.3) { SigningRange.of(10 + rng.below(40)) } else { none }
    _ = plan.network.set_place(node, Place { ..place, is_main: rng.chance(0.25), range })
  }

  plan
}

fn some_limit(edit rng: random.Rng) -> LineLimit {
  if rng.chance(0.15) { :unlimited } else { :at_most(LineCount(1 + rng.below(3))) }
}

// A fork whose five paths each bend a little way from it, and lead to a place.
pub fn winding_site(seed: u32) -> Plan {
  var rng = random.new(seed), network = Network()
  fork = network.add_node(Peg { x: 0, y: 0 })
  for i in 0..5 {
    bearing = turned(i * 72, rng.between(-15, 15))
    corner = network.spot(fork).moved(bearing, F64(rng.between(4, 12)))
    end = network.add_node(corner.moved(turned(bearing, rng.between(-45, 45)), 30.0).peg())
    network.join(fork, end, if rng.chance(0.2) { :stairs } else { :level })
    bend(edit network, fork, end, corner.peg())
    _ = network.set_place(end, Place { name: "Place {i}", is_step_free: rng.chance(0.5) })
  }

  Plan { network }
}

// Makes about half of the bends into places, which some walkers set out from and others only pass.
pub fn with_benches(take plan: Plan, seed: u32) -> Plan {
  var rng = random.new(seed)
  for node in plan.network.nodes.keys() {
    is_bend = plan.network.neighbors(node).size == 2 and not plan.network.places.has(node)
    if is_bend and rng.chance(0.5) {
      _ = plan.network.set_place(node, Place { name: "Bench {node}" })
    }
  }

  plan
}

fn crooked_grid(edit rng: random.Rng) -> Network {
  spacing = [7, 12, 24][rng.below(3)]
  var network = Network()
  for i in 0..12 {
    on_grid = Peg { x: i % 4 * spacing, y: i / 4 * spacing }
    node = network.add_node(scattered(edit rng, on_grid, spacing / 3))
    for (other, is_beside) in [(node - 1, i % 4 > 0), (node - 4, i >= 4)] {
      surface: Surface = if rng.chance(0.2) { :stairs } else { :level }
      if is_beside and rng.chance(0.8) { network.join(node, other, surface) }
    }

    place = Place { name: "Place {node}", is_step_free: rng.chance(0.5) }
    if rng.chance(0.35) { _ = network.set_place(node, place) }
  }

  network
}

fn scattered(edit rng: random.Rng, peg: Peg, meters: Int) -> Peg {
  peg.shifted(rng.below(2 * meters + 1) - meters, rng.below(2 * meters + 1) - meters)
}

// Six paths cross six others, 40 m apart, and twelve of their junctions are places.
pub fn large_park() -> Network {
  var network = Network()
  for i in 0..36 {
    node = network.add_node(Peg { x: i % 6 * 40, y: i / 6 * 40 })
    if i % 6 > 0 { network.join(node, node - 1, :level) }
    if i >= 6 { network.join(node, node - 6, :level) }
    if i % 3 == 0 { _ = network.set_place(node, Place { name: "Place {node}" }) }
  }

  network
}

pub const near_fork = 1
pub const gate = 4
pub const far_fork = 5
pub const cave = 6

//          Falls
//            |
//   Buses -- far_fork      The forks are 8 m apart, and the buses are step-free.
//            |
//    Cave == near_fork     The way to the cave is stairs.
//            |
//           Gate
pub fn close_forks() -> Network {
  var network = Network()
  for (x, y) in [(0, 0), (-30, -8), (0, -50), (0, 40), (0, -8), (-30, 0)] {
    _ = network.add_node(Peg { x, y })
  }

  for (a, b) in [(gate, near_fork), (near_fork, far_fork), (far_fork, falls), (far_fork, buses)] {
    network.join(a, b, :level)
  }

  network.join(near_fork, cave, :stairs)
  for (node, name) in [(buses, "Buses"), (falls, "Falls"), (gate, "Gate"), (cave, "Cave")] {
    _ = network.set_place(node, Place { name, is_step_free: node == buses })
  }

  network
}

//   West -- fork -- East     The sign stands 4 m north of the fork, and faces the gate.
//            |
//           Gate
pub fn gate_and_two_ways() -> Plan {
  var network = Network()
  fork = network.add_node(Peg { x: 0, y: 0 })
  for (name, x, y) in [("Gate", 0, 40), ("West", -30, 0), ("East", 30, 0)] {
    node = network.add_node(Peg { x, y })
    network.join(fork, node, :level)
    _ = network.set_place(node, Place { name })
  }

  with_signs(network, [post(0, -4, 180)])
}

//   Falls -- +      The direct path is 40 m, and the second way is 30, 40 and 30 m. The sign stands
//     |      |      beyond the fork, and faces the gate.
//   fork --- +
//     |
//   Gate
pub fn two_ways_to_falls() -> Plan {
  var network = Network()
  for (from, to) in [gate_path, direct_path, east_leg, north_leg, west_leg] {
    draw_path(edit network, from, to, :level)
  }

  for (name, peg) in [("Gate", gate_path.0), ("Falls", direct_path.1)] {
    node = network.add_node(peg)
    _ = network.set_place(node, Place { name })
  }

  with_signs(network, [post(-2, -4, 180)])
}

// The pegs at the two ends of a path.
pub type Ends = (Peg, Peg)

pub const gate_path: Ends = (Peg { x: 0, y: 40 }, Peg { x: 0, y: 0 })
pub const direct_path: Ends = (Peg { x: 0, y: 0 }, Peg { x: 0, y: -40 })
pub const east_leg: Ends = (Peg { x: 0, y: 0 }, Peg { x: 30, y: 0 })
pub const north_leg: Ends = (Peg { x: 30, y: 0 }, Peg { x: 30, y: -40 })
pub const west_leg: Ends = (Peg { x: 30, y: -40 }, Peg { x: 0, y: -40 })

pub fn link_at(network: Network, ends: Ends) -> Link {
  [a, b] = [ends.0, ends.1].filter_map(peg => network.node_at(peg)) else panic("they're nodes")
  if network.surface(a, b) is none { panic("they're joined") }
  Link(a, b)
}

pub fn with_marks(take plan: Plan, paths: [Ends]) -> Plan {
  for ends in paths {
    link = link_at(plan.network, ends)
    plan.network.set_marked(link, true)
  }

  plan
}

// Marks about a third of the paths.
pub fn partly_marked(take plan: Plan, seed: u32) -> Plan {
  var rng = random.new(seed)
  for link in plan.network.paths.keys() { plan.network.set_marked(link, rng.chance(0.35)) }
  plan
}

// The example after Fix all.
pub fn signed_example() -> Plan {
  var plan = huldufoss()
  close_all_gaps(edit plan)
  plan
}

pub fn make_main(edit plan: Plan, name: Str) {
  node = plan.network.place_named(name) else panic("it's a place")
  _ = plan.network.set_place(node, Place { ..plan.network.places[node], is_main: true })
}

pub fn give_range(edit plan: Plan, name: Str, range: SigningRange) {
  node = plan.network.place_named(name) else panic("it's a place")
  _ = plan.network.set_place(node, Place { ..plan.network.places[node], range })
}

pub fn add_place(edit network: Network, name: Name, x: Int, y: Int, is_step_free: Bool = false) {
  node = make_place(edit network, Peg { x, y })
  _ = network.set_place(node, Place { name, is_step_free })
}

//   Cliff
//    ||
//   fork -- Café      Each arm is 40 m long. The way to the cliff is stairs, and the café is
//     |               step-free.
//   Gate
pub fn stairs_straight_on() -> Network {
  var network = Network()
  draw_path(edit network, gate_path.0, gate_path.1, :level)
  draw_path(edit network, gate_path.1, Peg { x: 40, y: 0 }, :level)
  draw_path(edit network, gate_path.1, Peg { x: 0, y: -40 }, :stairs)
  add_place(edit network, "Gate", 0, 40)
  add_place(edit network, "Café", 40, 0, is_step_free: true)
  add_place(edit network, "Cliff", 0, -40)
  network
}
