// What counts as near on the map, from the least to the most. All are in meters.
import ./geometry { Spot }
import ./network { Link, Network, NodeId }

// A point that's this near a path's middle is on it. That's just over the 0.71 m by which rounding
// to a peg can move a point.
pub const on_path = 0.75

// The same for a line and a point that may both have been rounded.
pub const on_rounded_line = 2.0 * on_path

// A click that's this near a path's middle picks it at any zoom. That's a little past its edge.
pub const picks_path = 1.5

// A point that's dropped this near another joins it. That's a little under a path's width, so the
// two would have overlapped.
pub const joins_point = 2.0

// Every path is drawn this wide, so two whose middles come nearer than this touch.
pub const path_width = 2.4

// The nearest of some nodes to a spot, if it's within `meters`.
pub fn node_within(network: Network, nodes: [NodeId], spot: Spot, meters: F64) -> NodeId? {
  nearest = try nodes.min_by(node => network.spot(node).distance_to(spot))
  if network.spot(nearest).distance_to(spot) <= meters { nearest } else { none }
}

// The nearest of some paths to a spot, and how far off its middle is.
pub fn nearest_path(network: Network, links: [Link], spot: Spot) -> (Link, F64)? {
  nearest = try links.min_by(link => network.line_of(link).distance_to(spot))
  (nearest, network.line_of(nearest).distance_to(spot))
}

// The nearest of all the paths to a spot, if it's within `meters`.
pub fn path_within(network: Network, spot: Spot, meters: F64) -> Link? {
  (nearest, distance) = try nearest_path(network, network.paths.keys(), spot)
  if distance <= meters { nearest } else { none }
}
