// The things in a plan that can be picked, moved and removed.
import ./drawing { drop_node }
import ./geometry { Spot }
import ./junctions { knit, sweep }
import ./nearness { path_within, picks_path }
import ./network { Link, NodeId }
import ./plan { Plan, SignId }

pub type Item = node(NodeId) | path(Link) | sign(SignId) | area(Size)

pub fn Item.is_in(self, plan: Plan) -> Bool {
  match self {
    :node(node) => plan.network.nodes.has(node)
    :path(link) => plan.network.paths.has(link)
    :sign(id) => plan.signs.has(id)
    :area(position) => position < plan.areas.size
  }
}

// A path is easier to hit than a point, so it gets only this share of the slack.
const path_share = 0.6

// What's within `slack` meters of a spot. Small things come before the large ones under them.
pub fn item_at(plan: Plan, spot: Spot, slack: F64) -> Item? {
  points = plan.signs.map((id, sign) => (Item.sign(id), sign.at.spot().distance_to(spot)))
    + plan.network.nodes.map((node, peg) => (Item.node(node), peg.spot().distance_to(spot)))
  if points.min_by(point => point.1) is some((item, distance)) and distance <= slack { return item }
  if path_within(plan.network, spot, max(slack * path_share, picks_path)) is some(link) {
    return :path(link)
  }

  :area(try plan.areas.find_last_where(area => area.covers(spot)))
}

pub fn Item.remove_from(self, edit plan: Plan) {
  match self {
    :node(node) => plan.network.remove_node(node)
    :path(link) => plan.network.remove_path(link)
    :sign(id) => plan.signs.retain((other, _) => other != id)
    :area(position) => _ = plan.areas.remove(position)
  }

  sweep(edit plan.network)
  knit(edit plan.network)
}

// A path has no position of its own. It follows its ends.
pub fn Item.shift(self, edit plan: Plan, east: Int, south: Int) {
  match self {
    :node(node) => {
      peg = plan.network.nodes[node].shifted(east, south)
      drop_node(edit plan.network, node, peg)
    }
    :path(_) => {}
    :sign(id) => plan.signs[id].at = plan.signs[id].at.shifted(east, south)
    :area(position) => {
      edit area = plan.areas[position]
      (area.from, area.to) = (area.from.shifted(east, south), area.to.shifted(east, south))
    }
  }
}
