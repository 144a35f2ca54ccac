// Generated sites, settings that are scattered over a site, and random edits.
import random
import ./area { Area, Ground }
import ./drawing { draw_path }
import ./edits { bend, drag_node }
import ./geometry { Peg, turned }
import ./item { Item }
import ./line_limit { LineCount, LineLimit }
import ./network { Network, NodeId, Surface }
import ./place { Place, SigningRange }
import ./plan { Plan }
import ./sign { Sign }

// One of twelve pegs. There are few enough that generated paths often meet.
pub type Corner = Int where 0 <= it < 12

pub fn corner_peg(corner: Corner) -> Peg {
  Peg { x: corner % 4 * 30 + corner * 7 % 11, y: corner / 4 * 30 + corner * 5 % 13 }
}

pub data Sketch { paths: List<(Corner, Corner, Surface)>, places: List<(Corner, Bool)> }

pub fn Sketch.network(self) -> Network {
  var network = Network()
  for (a, b, surface) in @paths {
    from = network.add_node(corner_peg(a))
    to = network.add_node(corner_peg(b))
    network.join(from, to, surface)
  }

  for (corner, is_step_free) in @places {
    node = network.add_node(corner_peg(corner))
    _ = network.set_place(node, Place { name: "Place {corner}", is_step_free })
  }

  network
}

// A crooked grid of twelve nodes, whose forks may be only a few meters apart. Its signs are roughly
// aimed, their letters are of any size, and huts and trees get in the way.
pub fn crowded_site(seed: u32) -> Plan {
  var rng = random.new(seed)
  network = crooked_grid(edit rng)
  var plan = Plan { network }
  for _ in 0..8 {
    link = rng.choice(network.paths.keys()) else return plan
    (near, far) = if rng.chance(0.5) { (link.low, link.high) } else { (link.high, link.low) }
    _ = plan.add_sign(Sign {
      at: scattered(edit rng, network.nodes[near], 7),
      facing: turned(network.segment(near, far).bearing(), rng.between(-50, 50)),
      letter_mm: [20, 35, 50, 50, 100, 200][rng.below(6)],
      is_two_sided: rng.chance(0.3),
    })
  }

  for _ in 0..rng.below(4) {
    from = scattered(edit rng, network.nodes.values()[rng.below(network.nodes.size)], 9)
    to = scattered(edit rng, from, 6)
    plan.areas.push(Area { ground: Ground.all[rng.below(4)], from, to, width: 2 + rng.below(4) })
  }

  plan
}

// Gives a site and some of its signs tight limits, and makes some places main or short in range.
pub fn shortened(take plan: Plan, seed: u32) -> Plan {
  var rng = random.new(seed)
  plan.line_limit = some_limit(edit rng)
  for id in plan.signs.keys() {
    if rng.chance(0.3) { plan.signs[id].own_limit = some_limit(edit rng) }
  }

  for node, place in copy plan.network.places {
    range = if rng.chance(0.3) { SigningRange.of(10 + rng.below(40)) } else { none }
    _ = plan.network.set_place(node, Place { ..place, is_main: rng.chance(0.25), range })
  }

  plan
}

fn some_limit(edit rng: random.Rng) -> LineLimit {
  if rng.chance(0.15) { :unlimited } else { :at_most(LineCount(1 + rng.below(3))) }
}

// A fork whose five paths each bend a little way from it, and lead to a place.
pub fn winding_site(seed: u32) -> Plan {
  var rng = random.new(seed), network = Network()
  fork = network.add_node(Peg { x: 0, y: 0 })
  for i in 0..5 {
    bearing = turned(i * 72, rng.between(-15, 15))
    corner = network.spot(fork).moved(bearing, F64(rng.between(4, 12)))
    end = network.add_node(corner.moved(turned(bearing, rng.between(-45, 45)), 30.0).peg())
    network.join(fork, end, if rng.chance(0.2) { :stairs } else { :level })
    bend(edit network, fork, end, corner.peg())
    _ = network.set_place(end, Place { name: "Place {i}", is_step_free: rng.chance(0.5) })
  }

  Plan { network }
}

// Makes about half of the bends into places, which some walkers set out from and others only pass.
pub fn with_benches(take plan: Plan, seed: u32) -> Plan {
  var rng = random.new(seed)
  for node in plan.network.nodes.keys() {
    is_bend = plan.network.neighbors(node).size == 2 and not plan.network.places.has(node)
    if is_bend and rng.chance(0.5) {
      _ = plan.network.set_place(node, Place { name: "Bench {node}" })
    }
  }

  plan
}

// Marks about a third of the paths.
pub fn partly_marked(take plan: Plan, seed: u32) -> Plan {
  var rng = random.new(seed)
  for link in plan.network.paths.keys() { plan.network.set_marked(link, rng.chance(0.35)) }
  plan
}

fn crooked_grid(edit rng: random.Rng) -> Network {
  spacing = [7, 12, 24][rng.below(3)]
  var network = Network(), nodes = List<NodeId>()
  for i in 0..12 {
    on_grid = Peg { x: i % 4 * spacing, y: i / 4 * spacing }
    node = network.add_node(scattered(edit rng, on_grid, spacing / 3))
    nodes.push(node)
    for (other, is_beside) in [(i - 1, i % 4 > 0), (i - 4, i >= 4)] {
      surface: Surface = if rng.chance(0.2) { :stairs } else { :level }
      if is_beside and rng.chance(0.8) { network.join(node, nodes[other], surface) }
    }

    place = Place { name: "Place {node}", is_step_free: rng.chance(0.5) }
    if rng.chance(0.35) { _ = network.set_place(node, place) }
  }

  network
}

fn scattered(edit rng: random.Rng, peg: Peg, meters: Int) -> Peg {
  peg.shifted(rng.below(2 * meters + 1) - meters, rng.below(2 * meters + 1) - meters)
}

pub type Meter = Int where 0 <= it <= 80

// One edit by someone who's drawing. Each u8 picks one of the plan's nodes or paths.
pub type Step =
  | draw(Meter, Meter, Meter, Meter, Surface)
  | move(u8, Meter, Meter)
  | merge(u8, u8)
  | remove(u8)

// The step is kept to a square of ground, which runs from `low` to `high` both east and south.
pub fn Step.apply(self, edit plan: Plan, low: Int, high: Int) {
  (pegs, links) = (plan.network.nodes.values(), plan.network.paths.keys())
  match self {
    :draw(x, y, to_x, to_y, surface) =>
      draw_path(edit plan.network, peg_in(low, high, x, y), peg_in(low, high, to_x, to_y), surface)
    :move(pick, x, y) if not pegs.is_empty() =>
      drag_node(edit plan, pegs[pick % pegs.size], peg_in(low, high, x, y))
    :merge(from, to) if not pegs.is_empty() =>
      drag_node(edit plan, pegs[from % pegs.size], pegs[to % pegs.size])
    :remove(pick) if not links.is_empty() =>
      Item.path(links[pick % links.size]).remove_from(edit plan)
    else => {}
  }
}

fn peg_in(low: Int, high: Int, x: Meter, y: Meter) -> Peg {
  Peg { x: low + x % (high - low + 1), y: low + y % (high - low + 1) }
}
