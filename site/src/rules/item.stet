// The things in a plan that can be picked, moved and removed.
import ./geometry { Spot }
import ./junctions { attach, knit, merge, sweep }
import ./network { Link, Network, NodeId }
import ./plan { Plan, SignId }

pub type Item = node(NodeId) | path(Link) | sign(SignId) | area(Size)

pub fn Item.is_in(self, plan: Plan) -> Bool {
  match self {
    :node(node) => plan.network.nodes.has(node)
    :path(link) => plan.network.paths.has(link)
    :sign(id) => plan.signs.has(id)
    :area(position) => position < plan.areas.size
  }
}

pub fn node_near(network: Network, spot: Spot, slack: F64) -> NodeId? {
  nearest = try network.nodes.keys().min_by(node => network.spot(node).distance_to(spot))
  if network.spot(nearest).distance_to(spot) <= slack { nearest } else { none }
}

pub fn path_near(network: Network, spot: Spot, slack: F64) -> Link? {
  nearest =
    try network.paths.keys().min_by(link => network.segment(link.low, link.high).distance_to(spot))
  if network.segment(nearest.low, nearest.high).distance_to(spot) <= slack { nearest } else { none }
}

// What's within `slack` meters of a spot. Small things come before the large ones under them.
pub fn item_at(plan: Plan, spot: Spot, slack: F64) -> Item? {
  points = plan.signs.map((id, sign) => (Item.sign(id), sign.at.spot().distance_to(spot)))
    + plan.network.nodes.map((node, peg) => (Item.node(node), peg.spot().distance_to(spot)))
  if points.min_by(point => point.1) is some((item, distance)) and distance <= slack { return item }
  if path_near(plan.network, spot, max(slack * 0.6, 1.5)) is some(link) { return :path(link) }
  :area(try plan.areas.find_last_where(area => area.covers(spot)))
}

pub fn Item.remove_from(self, edit plan: Plan) {
  match self {
    :node(node) => plan.network.remove_node(node)
    :path(link) => plan.network.remove_path(link)
    :sign(id) => plan.signs.retain((other, _) => other != id)
    :area(position) => _ = plan.areas.remove(position)
  }

  sweep(edit plan.network)
  knit(edit plan.network)
}

// A path has no position of its own. It follows its ends.
pub fn Item.shift(self, edit plan: Plan, east: Int, south: Int) {
  match self {
    :node(node) => shift_node(edit plan.network, node, east, south)
    :path(_) => {}
    :sign(id) => plan.signs[id].at = plan.signs[id].at.shifted(east, south)
    :area(position) => {
      edit area = plan.areas[position]
      (area.from, area.to) = (area.from.shifted(east, south), area.to.shifted(east, south))
    }
  }
}

// Nodes that are closer than a path is wide would look joined, so they become one.
const merging_distance = 2.0

fn shift_node(edit network: Network, node: NodeId, east: Int, south: Int) {
  peg = network.nodes[node].shifted(east, south)
  others = network.nodes.keys().filter(other => other != node)
  nearest = others.min_by(other => network.spot(other).distance_to(peg.spot()))
  has_merged = nearest is some(into)
    and network.spot(into).distance_to(peg.spot()) <= merging_distance
    and merge(edit network, node, into)
  if not has_merged {
    network.move_node(node, peg)
    _ = attach(edit network, node)
  }

  knit(edit network)
  sweep(edit network)
}
