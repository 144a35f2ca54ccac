// A path that's drawn along another follows it. Its ends are rounded to pegs, so as a straight line
// of its own it would lie just beside the other, with a fork at each end.
import ./geometry { Peg, Segment, Spot, angle_between }
import ./junctions { knit, overlay, split }
import ./nearness { on_path, on_rounded_line, path_width }
import ./network { Link, Network, NodeId, Surface }

// A path that's more degrees than this from a line crosses it, and doesn't run along it.
const max_skew = 30

// The pegs that divide a line into the parts that lie along paths and those that don't.
pub fn stops_on(network: Network, from: Peg, to: Peg) -> List<Peg> {
  line = Segment { from: from.spot(), to: to.spot() }
  if way_under(network, line) is not none { return [from, to] }
  var stops = List<Peg>()
  for link, _ in network.paths {
    path = network.line_of(link)
    if max_skew < angle_between(path.bearing(), line.bearing()) < 180 - max_skew { continue }
    passed = [path.from, path.to].filter(spot => passes(line, spot))
    ends_on_it = [line.from, line.to].count(spot => path.distance_to(spot) <= on_path)
    if passed.size + ends_on_it < 2 { continue }
    for spot in passed { stops.push_unique(spot.peg()) }
  }

  [from] + stops.sorted_by(peg => peg.spot().distance_to(line.from)) + [to]
}

// Whether a spot is on a line, between its ends.
fn passes(line: Segment, spot: Spot) -> Bool {
  line.distance_to(spot) <= on_rounded_line
    and max(spot.distance_to(line.from), spot.distance_to(line.to)) < line.length()
}

// Lays a surface on the way that's under a line, and returns whether there is one.
pub fn trace_way(edit network: Network, from: Peg, to: Peg, surface: Surface) -> Bool {
  var way = way_under(network, Segment { from: from.spot(), to: to.spot() }) else return false
  last = way.size - 1
  way[0] = cut(edit network, way[0], way[1], from)
  way[last] = cut(edit network, way[last], way[last - 1], to)
  for i in 1..way.size { overlay(edit network, way[i - 1], way[i], surface, false) }
  true
}

// The nodes of the way whose first path has a line's start on it, whose last has its end, and whose
// other nodes all touch it. If there are several, it's the one with the fewest paths.
fn way_under(network: Network, line: Segment) -> List<NodeId>? {
  var ways = Deque<List<NodeId>>(), passed = Set<NodeId>()
  for link, _ in network.paths {
    path = network.line_of(link)
    if path.distance_to(line.from) > on_path { continue }
    (forward, backward): (List<NodeId>, List<NodeId>) =
      ([link.low, link.high], [link.high, link.low])
    if path.distance_to(line.to) <= on_path {
      return if angle_between(path.bearing(), line.bearing()) <= 90 { forward } else { backward }
    }

    ways.push_back(forward)
    ways.push_back(backward)
  }

  while ways.pop_front() is some(way) {
    (before, at) = (way[way.size - 2], way[way.size - 1])
    if network.segment(before, at).distance_to(line.to) <= on_path { return way }
    if line.distance_to(network.spot(at)) >= path_width or not passed.add(at) { continue }
    for next in network.neighbors(at) {
      if not way.has(next) { ways.push_back(way + [next]) }
    }
  }

  none
}

// Returns a node on the path from `outer` to `inner`, other than `inner`. It's at `peg`, unless
// that would join the path to another, as it can beside a fork. Then it's as near as it can be.
fn cut(edit network: Network, outer: NodeId, inner: NodeId, peg: Peg) -> NodeId {
  path = network.segment(outer, inner)
  steps = path.length().ceil().to_int_clamped()
  pegs = [peg] + List.filled_by(steps, step => path.at(F64(step) / F64(steps)).peg())
  for each in pegs.sorted_by(other => other.spot().distance_to(peg.spot())) {
    if each == network.nodes[outer] { break }
    if network.node_at(each) is not none { continue }
    var with_node = copy network
    node = with_node.add_node(each)
    split(edit with_node, Link(outer, inner), node)
    var knitted = copy with_node
    knit(edit knitted)
    if knitted != with_node { continue }
    network = with_node
    return node
  }

  outer
}
