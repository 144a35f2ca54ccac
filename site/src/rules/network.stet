// The paths of a site: straight links between nodes, some of which are places.
import json { Json }
import ./geometry { Bearing, Peg, Segment, Spot, turned }
import ./place { Place, is_same_name }

pub type NodeId = Int

// A walker doesn't notice a bend that's less than this many meters from a fork.
pub const jog_length = 3.0

pub type Surface = level | stairs

// The two ends of a path. They're kept in order, so that two nodes can't be joined twice.
pub data Link { low: NodeId, high: NodeId }

pub fn Link.new(a: NodeId, b: NodeId) -> Link { Link { low: min(a, b), high: max(a, b) } }

pub fn Link.touches(self, node: NodeId) -> Bool { @low == node or @high == node }

pub type Network {
  pub readonly nodes: Map<NodeId, Peg> = Map(),
  pub readonly paths: Map<Link, Surface> = Map(),
  pub readonly places: Map<NodeId, Place> = Map(),
  // The paths that visitors are kept off.
  pub readonly marked: Set<Link> = Set(),
}
  claim every link, _ in @paths {
    link.low < link.high and @nodes.has(link.low) and @nodes.has(link.high)
  }
  claim every node, _ in @places { @nodes.has(node) }
  // A mark that outlived its path would fall on the next one between nodes with those numbers.
  claim every link in @marked { @paths.has(link) }
  // Two places with one name would read as one destination that's on a sign twice.
  // allow(slow-guard): a site has a few dozen places at most.
  claim every a, first in @places {
    every b, second in @places { a == b or not is_same_name(first.name, second.name) }
  }

pub Network is Json

pub fn Network.new() -> Network { Network {} }

pub fn Network.spot(self, node: NodeId) -> Spot { @nodes[node].spot() }

pub fn Network.segment(self, from: NodeId, to: NodeId) -> Segment {
  Segment { from: @spot(from), to: @spot(to) }
}

// The middle of a path, from one end to the other.
pub fn Network.line_of(self, link: Link) -> Segment { @segment(link.low, link.high) }

// The way that a path looks to go from a fork, which is toward its first point beyond any jog.
pub fn Network.heading_out(self, fork: NodeId, exit: NodeId) -> Bearing {
  // No leg is shorter than a meter, so a jog has two at most.
  @segment(fork, @beyond_jog(fork, exit, 0.0, 2)).bearing()
}

fn Network.beyond_jog(self, from: NodeId, at: NodeId, passed: F64, legs_left: Size) -> NodeId {
  require @nodes.has(from) and @nodes.has(at)
  claim @nodes.has(result)
  claim never panics except ["deep recursion"]
  claim terminates
  decreases legs_left

  meters = passed + @segment(from, at).length()
  if meters >= jog_length or legs_left == 0 { return at }
  @beyond_jog(at, @only_way_on(from, at) else return at, meters, legs_left - 1)
}

// Which way is "straight on" for someone who comes to a fork from its neighbor.
pub fn Network.heading_in(self, from: NodeId, fork: NodeId) -> Bearing {
  turned(@heading_out(fork, from), 180)
}

// This is none if no path joins the two.
pub fn Network.surface(self, a: NodeId, b: NodeId) -> Surface? {
  claim if result is not none { @nodes.has(a) and @nodes.has(b) }

  @paths.get(Link(a, b))
}

pub fn Network.is_marked(self, a: NodeId, b: NodeId) -> Bool { @marked.has(Link(a, b)) }

pub fn Network.neighbors(self, node: NodeId) -> List<NodeId> {
  claim every other: NodeId { result.has(other) == (@surface(node, other) is not none) }

  var found = List<NodeId>()
  for link, _ in @paths {
    invariant every other: NodeId {
      found.has(other) == (@paths.has(Link(node, other)) and not _rest.has(Link(node, other)))
    }

    if link.low == node { found.push(link.high) }
    if link.high == node { found.push(link.low) }
  }

  found
}

// A walker at `node` has at least two paths to choose from, apart from the one they came by.
pub spec fn Network.has_choice(self, from: NodeId?, node: NodeId) -> Bool {
  any a in @neighbors(node) {
    any b in @neighbors(node) { a != b and a != from and b != from }
  }
}

// Where a walker at `node` goes next, if there's just one path apart from the one they came by.
pub fn Network.only_way_on(self, from: NodeId?, node: NodeId) -> NodeId? {
  claim if result is some(next) {
    every other: NodeId {
      (other == next) == (other != from and @surface(node, other) is not none)
    }
  }

  claim (result is none)
    == (@has_choice(from, node) or every other in @neighbors(node) { other == from })

  neighbors = @neighbors(node)
  way = try neighbors.first_where(other => other != from)
  if neighbors.all(other => other == from or other == way) { way } else { none }
}

// Whether anyone has a choice here. Two paths are enough at a place, since trips start there.
pub fn Network.is_fork(self, node: NodeId) -> Bool {
  claim if @places.has(node) and @has_choice(none, node) { result }
  claim every from in @neighbors(node) {
    if @has_choice(from, node) { result }
  }

  @neighbors(node).size >= if @places.has(node) { 2 } else { 3 }
}

pub fn Network.forks(self) -> List<NodeId> { @nodes.keys().filter(node => @is_fork(node)) }

pub fn Network.node_at(self, peg: Peg) -> NodeId? {
  @nodes.keys().first_where(node => @nodes[node] == peg)
}

// Returns the node that's on this peg, which is a new one unless one was there already.
pub fn Network.add_node(edit self, peg: Peg) -> NodeId {
  if @node_at(peg) is some(existing) { return existing }
  var node = @nodes.size + 1
  while @nodes.has(node) { node += 1 }
  @nodes[node] = peg
  node
}

// A node stays where it is if the peg is taken, since a path with no length has no direction.
pub fn Network.move_node(edit self, node: NodeId, peg: Peg) {
  if @nodes.has(node) and @node_at(peg) is none { @nodes[node] = peg }
}

pub fn Network.remove_node(edit self, node: NodeId) {
  @marked.retain(link => not link.touches(node))
  @paths.retain((link, _) => not link.touches(node))
  @places.retain((other, _) => other != node)
  @nodes.retain((other, _) => other != node)
}

// Adds a path, or changes the surface of the one that's there, which keeps any mark.
pub fn Network.join(edit self, a: NodeId, b: NodeId, surface: Surface) {
  if a != b and @nodes.has(a) and @nodes.has(b) { @paths[Link(a, b)] = surface }
}

pub fn Network.set_marked(edit self, link: Link, is_marked: Bool) {
  if is_marked and @paths.has(link) { @marked.add(link) } else { @marked.swap_remove(link) }
}

pub fn Network.remove_path(edit self, link: Link) {
  @marked.swap_remove(link)
  @paths.retain((other, _) => other != link)
}

pub fn Network.place_named(self, name: Str) -> NodeId? {
  @places.keys().first_where(node => is_same_name(@places[node].name, name))
}

// Returns false, and changes nothing, if another place has the name.
pub fn Network.set_place(edit self, node: NodeId, place: Place) -> Bool {
  claim if result { @places.get(node) == place } else { identical(self, old self) }

  if not @nodes.has(node) or (@place_named(place.name) else node) != node { return false }
  @places[node] = place
  true
}

pub fn Network.remove_place(edit self, node: NodeId) { @places.retain((other, _) => other != node) }
