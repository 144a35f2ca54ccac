// Paths that meet on the ground have to meet in the network too, or a fork would go unchecked.
import ./geometry { Peg, Segment }
import ./nearness { nearest_path, on_path, path_width }
import ./network { Link, Network, NodeId, Surface }

// Joins the paths that cross, and each loose end to any path that it touches.
pub fn knit(edit network: Network) {
  add_junctions(edit network)

  // Moving one end can loosen another, so this is given more than enough turns, but not endless
  // ones.
  for _ in 0..network.nodes.size * 2 {
    if not attach_an_end(edit network) { return }
    add_junctions(edit network)
  }
}

fn attach_an_end(edit network: Network) -> Bool {
  for node in network.nodes.keys() {
    if network.neighbors(node).size <= 1 and attach(edit network, node) { return true }
  }

  false
}

// The nearest path that a node touches. Those that it already leads to don't count, or a short side
// path would be folded into the one that it leaves.
fn path_touched(network: Network, node: NodeId) -> Segment? {
  (spot, joined) = (network.spot(node), network.neighbors(node) + joined_nearby(network, node))
  others = network.paths.keys().filter(link => not joined.any(other => link.touches(other)))
  (nearest, distance) = try nearest_path(network, others, spot)
  if distance < path_width { network.line_of(nearest) } else { none }
}

// The nodes that can be walked to from this one without going a path's width away from it.
fn joined_nearby(network: Network, node: NodeId) -> List<NodeId> {
  var found: List<NodeId> = [node], done = 0
  while done < found.size {
    for other in network.neighbors(found[done]) {
      if network.segment(node, other).length() < path_width { found.push_unique(other) }
    }

    done += 1
  }

  found
}

// Moves a node onto the middle of a path that it touches, and returns whether it did.
pub fn attach(edit network: Network, node: NodeId) -> Bool {
  path = path_touched(network, node) else return false
  peg = path.nearest_to(network.spot(node)).peg()
  if network.node_at(peg) is some(other) {
    return other != node and merge(edit network, node, other)
  }

  network.move_node(node, peg)
  true
}

// Puts a junction wherever two paths cross, or a node lies on a path. Rounding to a peg bends a
// path a little, which can make new crossings. The rounds end because each split leaves shorter
// paths.
fn add_junctions(edit network: Network) {
  loop {
    for peg in crossings(network) { _ = network.add_node(peg) }
    if not split_at_nodes(edit network) { return }
    while split_at_nodes(edit network) {}
  }
}

fn crossings(network: Network) -> List<Peg> {
  paths = network.paths.keys().map(link => network.line_of(link))
  var pegs = List<Peg>()
  for i, path in paths {
    pegs += paths[..i].filter_map(other => path.crossing(other)?.peg())
  }

  pegs
}

// Returns whether any path was split.
fn split_at_nodes(edit network: Network) -> Bool {
  var has_split = false
  for link in network.paths.keys() {
    node = node_on(network, link) else continue
    split(edit network, link, node)
    has_split = true
  }

  has_split
}

fn node_on(network: Network, link: Link) -> NodeId? {
  path = network.line_of(link)
  for node, peg in network.nodes {
    spot = peg.spot()
    if path.distance_to(spot) > on_path { continue }
    if max(spot.distance_to(path.from), spot.distance_to(path.to)) < path.length() { return node }
  }

  none
}

pub fn split(edit network: Network, link: Link, node: NodeId) {
  (surface, is_marked) = (network.paths[link], network.marked.has(link))
  network.remove_path(link)
  overlay(edit network, link.low, node, surface, is_marked)
  overlay(edit network, node, link.high, surface, is_marked)
}

// Where two paths become one, it keeps any stairs, so that it's never wrongly taken as step-free.
// It keeps any mark too.
pub fn overlay(edit network: Network, a: NodeId, b: NodeId, surface: Surface, is_marked: Bool) {
  if network.surface(a, b) != :stairs { network.join(a, b, surface) }
  if is_marked { network.set_marked(Link(a, b), true) }
}

// Gives a node's paths and its place to another node. Two places are never merged, and nor are
// the two ends of a flight of stairs, which would make it step-free.
pub fn merge(edit network: Network, node: NodeId, into: NodeId) -> Bool {
  if network.places.has(node) and network.places.has(into) { return false }
  if network.surface(node, into) == :stairs { return false }
  if network.is_marked(node, into) { pass_mark_on(edit network, node, into) }
  for other in network.neighbors(node) {
    is_marked = network.is_marked(node, other)
    overlay(edit network, into, other, network.paths[Link(node, other)], is_marked)
  }

  place = copy network.places.get(node)
  network.remove_node(node)
  if place is some(kept) { _ = network.set_place(into, kept) }
  true
}

// Merging the ends of a path makes it one with the path beyond a bend, so that takes its mark. A
// dead end that's pulled back only gets shorter.
fn pass_mark_on(edit network: Network, node: NodeId, into: NodeId) {
  bend = if network.neighbors(node).size <= 2 { node } else { into }
  [a, b] = network.neighbors(bend) else return
  for end in [a, b] { network.set_marked(Link(bend, end), true) }
}

// Removes the nodes that have neither a path nor a place.
pub fn sweep(edit network: Network) {
  for node in network.nodes.keys() {
    if network.neighbors(node).is_empty() and not network.places.has(node) {
      network.remove_node(node)
    }
  }
}
