// The way to one goal from everywhere: the one with the least marked path, and then the shortest.
// Each node has a single next step, and every sign takes its arrows from those, so two signs can't
// disagree.
import ./network { Network, NodeId }

// A node's next step. `steps` counts the paths that are left to the goal, including this one.
// `marked` is the length of the marked ones among them, in nanometers.
pub data Hop { to: NodeId, steps: Int, meters: F64, marked: Int = 0 }

pub type Routes { pub readonly goal: NodeId, pub readonly hops: Map<NodeId, Hop> }
  claim not @hops.has(@goal)
  // Each hop ends one step nearer the goal, which leaves no room for a circle.
  claim every _, hop in @hops {
    hop.steps >= 1 and steps_left(@goal, @hops, hop.to) == hop.steps - 1
  }
  // The distance that a sign shows never grows on the way.
  claim every _, hop in @hops { is_no_further(@hops, hop) }

spec fn is_no_further(hops: Map<NodeId, Hop>, hop: Hop) -> Bool {
  hop.meters >= 0.0 and if hops.get(hop.to) is some(next) { next.meters <= hop.meters }
}

fn steps_left(goal: NodeId, hops: Map<NodeId, Hop>, node: NodeId) -> Int? {
  if node == goal { 0 } else { hops.get(node)?.steps }
}

pub fn Routes.steps_from(self, node: NodeId) -> Int? { steps_left(@goal, @hops, node) }

pub fn Routes.next(self, node: NodeId) -> NodeId? { @hops.get(node)?.to }

// Whether the route from one node goes through another.
pub fn Routes.passes(self, from: NodeId, node: NodeId) -> Bool {
  claim terminates
  decreases @hops.get(from)?.steps else 0

  next = @next(from) else return false
  next == node or @passes(next, node)
}

// The distance to the nearest meter, from a node that has a hop.
pub fn Routes.meters_from(self, node: NodeId) -> Int { (@hops[node].meters + 0.5).to_int_clamped() }

pub proof fn is_nearer_at_next(routes: Routes, from: NodeId) {
  claim if routes.next(from) is some(next) and next != routes.goal {
    routes.hops.has(next) and routes.meters_from(next) <= routes.meters_from(from)
  }
}

pub fn can_walk(network: Network, from: NodeId, to: NodeId, avoids_stairs: Bool) -> Bool {
  surface = network.surface(from, to) else return false
  surface == :level or not avoids_stairs
}

// Each node of `walk` is joined to the next by a path that the walker can take.
pub spec fn is_walk(network: Network, walk: [NodeId], avoids_stairs: Bool) -> Bool {
  walk.size >= 1
    and every i in 1..walk.size { can_walk(network, walk[i - 1], walk[i], avoids_stairs) }
}

// Whoever can walk to a node that has a route has one too.
pub spec fn misses_no_way(network: Network, routes: Routes, avoids_stairs: Bool) -> Bool {
  every from: NodeId {
    every to: NodeId {
      if can_walk(network, from, to, avoids_stairs) and (to == routes.goal or routes.hops.has(to)) {
        from == routes.goal or routes.hops.has(from)
      }
    }
  }
}

// So there's a route from wherever the goal can be walked to.
pub proof fn has_route(network: Network, routes: Routes, avoids_stairs: Bool, walk: [NodeId]) {
  require misses_no_way(network, routes, avoids_stairs)
  require is_walk(network, walk, avoids_stairs) and walk[walk.size - 1] == routes.goal
  claim walk[0] == routes.goal or routes.hops.has(walk[0])

  if walk.size > 1 { has_route(network, routes, avoids_stairs, walk[1..]) }
}

// How many nanometers of marked path a step takes.
pub fn marked_length(network: Network, from: NodeId, to: NodeId) -> Int {
  claim result >= 0 and (result > 0) == network.is_marked(from, to)

  if network.is_marked(from, to) { network.nodes[from].nanometers_to(network.nodes[to]) } else { 0 }
}

// How much marked path is on the route from a node.
pub spec fn marked_left(hops: Map<NodeId, Hop>, node: NodeId) -> Int {
  hops.get(node)?.marked else 0
}

pub spec fn is_unmarked(network: Network, walk: [NodeId]) -> Bool {
  every i in 1..walk.size { not network.is_marked(walk[i - 1], walk[i]) }
}

// How much marked path is on a walk.
pub spec fn marked_along(network: Network, walk: [NodeId]) -> Int {
  claim result >= 0 and (result == 0) == is_unmarked(network, walk)

  if walk.size < 2 { return 0 }
  marked_length(network, walk[0], walk[1]) + marked_along(network, walk[1..])
}

spec fn counts_marks(network: Network, hops: Map<NodeId, Hop>, from: NodeId, hop: Hop) -> Bool {
  hop.marked >= 0 and hop.marked == marked_left(hops, hop.to) + marked_length(network, from, hop.to)
}

// Each hop has the marked path that's really left, and no other step would leave less.
pub spec fn spares_marked_paths(network: Network, routes: Routes, avoids_stairs: Bool) -> Bool {
  opaque

  (every from, hop in routes.hops { counts_marks(network, routes.hops, from, hop) })
    and every from, hop in routes.hops {
      every to: NodeId {
        if can_walk(network, from, to, avoids_stairs)
            and (to == routes.goal or routes.hops.has(to)) {
          hop.marked <= marked_left(routes.hops, to) + marked_length(network, from, to)
        }
      }
    }
}

// So no walk to the goal has less marked path than the route from its start.
pub proof fn no_walk_has_less(
  network: Network,
  routes: Routes,
  avoids_stairs: Bool,
  walk: [NodeId],
) {
  require misses_no_way(network, routes, avoids_stairs)
  require spares_marked_paths(network, routes, avoids_stairs)
  require is_walk(network, walk, avoids_stairs) and walk[walk.size - 1] == routes.goal
  claim marked_left(routes.hops, walk[0]) <= marked_along(network, walk)

  if walk.size > 1 {
    has_route(network, routes, avoids_stairs, walk[1..])
    no_walk_has_less(network, routes, avoids_stairs, walk[1..])
  }
}

// And a walk that keeps to the route has no more.
pub proof fn route_has_no_more(
  network: Network,
  routes: Routes,
  avoids_stairs: Bool,
  walk: [NodeId],
) {
  require spares_marked_paths(network, routes, avoids_stairs)
  require walk.size >= 1 and every i in 1..walk.size { routes.next(walk[i - 1]) == walk[i] }
  claim marked_along(network, walk) <= marked_left(routes.hops, walk[0])

  if walk.size > 1 { route_has_no_more(network, routes, avoids_stairs, walk[1..]) }
}

data Offer { from: NodeId, hop: Hop }

// This is Dijkstra's search, outward from the goal.
pub fn routes_to(network: Network, goal: NodeId, avoids_stairs: Bool) -> Routes {
  claim result.goal == goal
  claim every from, hop in result.hops { can_walk(network, from, hop.to, avoids_stairs) }
  claim misses_no_way(network, result, avoids_stairs)
  claim spares_marked_paths(network, result, avoids_stairs)

  var hops = Map<NodeId, Hop>()
  var offers = offers_toward(network, goal, 0, 0.0, 0, avoids_stairs)
  while offers.min_by(offer => (offer.hop.marked, offer.hop.meters)) is some(best) {
    invariant not hops.has(goal)
    invariant every from, hop in hops { leads_on(network, goal, hops, from, hop, avoids_stairs) }
    invariant every offer in offers {
      offer.from != goal
        and not hops.has(offer.from)
        and leads_on(network, goal, hops, offer.from, offer.hop, avoids_stairs)
    }

    invariant every from, hop in hops { counts_marks(network, hops, from, hop) }
    invariant every offer in offers { counts_marks(network, hops, offer.from, offer.hop) }
    invariant every _, hop in hops {
      every offer in offers { hop.marked <= offer.hop.marked }
    }

    invariant every start, hop in hops {
      every end: NodeId {
        if can_walk(network, start, end, avoids_stairs) and (end == goal or hops.has(end)) {
          hop.marked <= marked_left(hops, end) + marked_length(network, start, end)
        }
      }
    }

    invariant every start: NodeId {
      every end: NodeId {
        if can_walk(network, start, end, avoids_stairs) and (end == goal or hops.has(end)) {
          start == goal
            or hops.has(start)
            or any offer in offers { offer.from == start and offer.hop.to == end }
        }
      }
    }

    Offer { from, hop } = best
    hops[from] = hop

    // The routes are settled in order of their marked path, so no later offer can have less.
    prove every _, settled in hops { settled.marked <= hop.marked }
    prove every offer in offers { hop.marked <= offer.hop.marked }
    prove every offer in offers {
      leads_on(network, goal, hops, offer.from, offer.hop, avoids_stairs)
        and counts_marks(network, hops, offer.from, offer.hop)
    }

    offers += offers_toward(network, from, hop.steps, hop.meters, hop.marked, avoids_stairs)
    prove every offer in offers {
      leads_on(network, goal, hops, offer.from, offer.hop, avoids_stairs)
    }

    // The new offers have at least as much as the hop that they lead to.
    prove every offer in offers { hop.marked <= offer.hop.marked }
    offers.retain(offer => offer.from != goal and not hops.has(offer.from))
  }

  Routes { goal, hops }
}

// The ways into a node that's `steps` and `meters` from the goal, with `marked` still to cross.
fn offers_toward(
  network: Network,
  to: NodeId,
  steps: Int,
  meters: F64,
  marked: Int,
  avoids_stairs: Bool,
) -> List<Offer> {
  proved require meters >= 0.0
  claim every offer in result {
    offer.hop.to == to
      and offer.hop.steps == steps + 1
      and offer.hop.meters >= meters
      and offer.hop.marked == marked + marked_length(network, offer.from, to)
      and can_walk(network, offer.from, to, avoids_stairs)
  }

  claim every from: NodeId {
    if can_walk(network, from, to, avoids_stairs) {
      any offer in result { offer.from == from }
    }
  }

  network.neighbors(to).filter(from => can_walk(network, from, to, avoids_stairs)).map(from => {
    hop = Hop {
      to,
      steps: steps + 1,
      meters: meters_with_step(network, from, to, meters),
      marked: marked + marked_length(network, from, to),
    }

    Offer { from, hop }
  })
}

fn meters_with_step(network: Network, from: NodeId, to: NodeId, meters: F64) -> F64 {
  proved require meters >= 0.0
  claim result >= meters

  meters + network.segment(from, to).length()
}

spec fn leads_on(
  network: Network,
  goal: NodeId,
  hops: Map<NodeId, Hop>,
  from: NodeId,
  hop: Hop,
  avoids_stairs: Bool,
) -> Bool {
  can_walk(network, from, hop.to, avoids_stairs)
    and hop.steps >= 1
    and steps_left(goal, hops, hop.to) == hop.steps - 1
    and is_no_further(hops, hop)
}
