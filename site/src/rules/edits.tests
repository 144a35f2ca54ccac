// Ways for a test to find its way about a site, and to change it.
import ./drawing { make_place }
import ./geometry { Bearing, Peg }
import ./item { Item }
import ./network { Link, Network, NodeId }
import ./place { Name, Place, SigningRange }
import ./plan { Plan }
import ./sign { Sign }

pub fn node_named(network: Network, name: Str) -> NodeId {
  network.place_named(name) else panic("it's a place")
}

pub fn node_on(network: Network, x: Int, y: Int) -> NodeId {
  network.node_at(Peg { x, y }) else panic("there's a node on that peg")
}

// The pegs at the two ends of a path.
pub type Ends = (Peg, Peg)

pub fn link_at(network: Network, ends: Ends) -> Link {
  (a, b) = (node_on(network, ends.0.x, ends.0.y), node_on(network, ends.1.x, ends.1.y))
  if network.surface(a, b) is none { panic("they're joined") }
  Link(a, b)
}

pub fn with_marks(take plan: Plan, paths: [Ends]) -> Plan {
  for ends in paths {
    link = link_at(plan.network, ends)
    plan.network.set_marked(link, true)
  }

  plan
}

pub fn post(x: Int, y: Int, facing: Bearing) -> Sign { Sign { at: Peg { x, y }, facing } }

pub fn with_signs(network: Network, signs: [Sign]) -> Plan {
  var plan = Plan { network }
  for sign in signs { _ = plan.add_sign(sign) }
  plan
}

pub fn make_main(edit plan: Plan, name: Str) {
  node = node_named(plan.network, name)
  _ = plan.network.set_place(node, Place { ..plan.network.places[node], is_main: true })
}

pub fn give_range(edit plan: Plan, name: Str, range: SigningRange) {
  node = node_named(plan.network, name)
  _ = plan.network.set_place(node, Place { ..plan.network.places[node], range })
}

pub fn add_place(edit network: Network, name: Name, x: Int, y: Int, is_step_free: Bool = false) {
  node = make_place(edit network, Peg { x, y })
  _ = network.set_place(node, Place { name, is_step_free })
}

// Adds a straight path from a node to each of some new places.
pub fn add_arms(edit network: Network, from: NodeId, arms: [(Name, Int, Int)]) {
  for (name, x, y) in arms {
    end = network.add_node(Peg { x, y })
    network.join(from, end, :level)
    _ = network.set_place(end, Place { name })
  }
}

// Makes the path between two nodes go by way of a peg.
pub fn bend(edit network: Network, a: NodeId, b: NodeId, peg: Peg) {
  surface = network.surface(a, b) else panic("they're joined")
  corner = network.add_node(peg)
  network.remove_path(Link(a, b))
  for end in [a, b] { network.join(end, corner, surface) }
}

pub fn drag_node(edit plan: Plan, from: Peg, to: Peg) {
  node = node_on(plan.network, from.x, from.y)
  Item.node(node).shift(edit plan, to.x - from.x, to.y - from.y)
}
