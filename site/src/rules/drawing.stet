// What each drawing tool does to a plan. A stroke becomes paths in three steps:
// 1. `snap` turns each of its ends into a peg, on any point or path that's near.
// 2. tracing.stet lays the parts that run along a path on that path. The others are new paths.
// 3. junctions.stet joins the new paths to those that they cross or touch.
// A point that's moved goes through `drop_node`, and then the third step. nearness.stet has the
// distances for all of them.
import ./approach { Approach }
import ./area { Area, Ground, max_width, min_width }
import ./face { readings_into }
import ./geometry { Peg, Spot }
import ./junctions { attach, knit, merge, sweep }
import ./nearby_forks { fork_served }
import ./nearness { joins_point, node_within, path_width, path_within }
import ./network { Network, NodeId, Surface }
import ./place { Place }
import ./plan { Plan }
import ./sign { Sign }
import ./tracing { stops_on, trace_way }

// The peg that a press means: a nearby node's, or one on a nearby path, or else the nearest.
pub fn snap(network: Network, spot: Spot, slack: F64) -> Peg {
  if node_within(network, network.nodes.keys(), spot, slack) is some(node) {
    return network.nodes[node]
  }

  link = path_within(network, spot, max(slack, path_width)) else return spot.peg()
  network.line_of(link).nearest_to(spot).peg()
}

pub fn draw_path(edit network: Network, from: Peg, to: Peg, surface: Surface) {
  if from == to { return }

  // Drawing over just one whole path is the only way that a level one replaces stairs.
  if network.node_at(from) is some(a)
      and network.node_at(to) is some(b)
      and network.surface(a, b) is not none {
    return network.join(a, b, surface)
  }

  stops = stops_on(network, from, to)
  for i in 1..stops.size {
    if trace_way(edit network, stops[i - 1], stops[i], surface) { continue }
    start = network.add_node(stops[i - 1])
    end = network.add_node(stops[i])
    network.join(start, end, surface)
    knit(edit network)
  }
}

// Moves a point to a peg, where it joins any point that's near, or else any path that it touches.
pub fn drop_node(edit network: Network, node: NodeId, peg: Peg) {
  others = network.nodes.keys().filter(other => other != node)
  has_merged = node_within(network, others, peg.spot(), joins_point) is some(into)
    and merge(edit network, node, into)
  if not has_merged {
    network.move_node(node, peg)
    _ = attach(edit network, node)
  }

  knit(edit network)
  sweep(edit network)
}

// A place that's already on the peg is left as it is.
pub fn make_place(edit network: Network, at: Peg) -> NodeId {
  node = network.add_node(at)
  var number = network.places.size + 1
  while not network.places.has(node) {
    _ = network.set_place(node, Place { name: "Place {number}" })
    number += 1
  }

  knit(edit network)
  node
}

// A new sign faces down whichever of its fork's paths reads it best, preferring an unsigned one.
pub fn aimed_sign(plan: Plan, unsigned: [Approach], at: Peg) -> Sign {
  unaimed = Sign { at, facing: 180 }
  fork = fork_served(plan.network, unaimed) else return unaimed
  var facings = plan.network.neighbors(fork).map(other => plan.network.heading_out(fork, other))
  if plan.network.places.has(fork) { facings.push(at.spot().bearing_to(plan.network.spot(fork))) }
  facings.map(facing => Sign { at, facing }).max_by(sign => worth(plan, unsigned, fork, sign))
    else unaimed
}

// How many unsigned approaches can read a sign, and then for how many paces it's read in all.
fn worth(plan: Plan, unsigned: [Approach], fork: NodeId, sign: Sign) -> (Int, Int) {
  readings = readings_into(plan, fork, sign, :front)
  (
    unsigned.count(approach => readings.any(reading => reading.has_everyone_on(approach))),
    readings.sum(reading => reading.spots.size),
  )
}

// A building is dragged from corner to corner, and anything else along its length.
pub fn dragged_area(ground: Ground, from: Peg, to: Peg) -> Area {
  if ground != :building { return Area { ground, from, to, width: ground.usual_width } }
  if from == to {
    return Area {
      ground,
      from: from.shifted(-7, 0),
      to: to.shifted(7, 0),
      width: ground.usual_width,
    }
  }

  (across, down) = ((to.x - from.x).abs(), (to.y - from.y).abs())
  (x, y) = ((from.x + to.x) / 2, (from.y + to.y) / 2)
  width = min(across, down).clamp(min_width, max_width)
  if across >= down {
    return Area { ground, from: Peg { ..from, y }, to: Peg { ..to, y }, width }
  }

  Area { ground, from: Peg { ..from, x }, to: Peg { ..to, x }, width }
}
