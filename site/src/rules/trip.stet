// Walks a visitor from each place to every other, and notes what they find at each fork.
import ./approach { Approach }
import ./arrow { Arrow }
import ./board { Line, is_named_on, is_unbroken }
import ./cause { Cause, cause_at }
import ./network { Link, Network, NodeId }
import ./routes { Routes, has_route, is_nearer_at_next, is_walk, misses_no_way, routes_to }
import ./sign { Walker }
import ./signage { Signage }
import ./trail { is_in_range }

pub type Verdict =
  | signed(board: Size, arrow: Arrow)
  | left_off(Cause)
  | nothing_to_read
  // The place is signed only nearer to it, so this fork isn't judged.
  | out_of_range

pub fn Verdict.is_guess(self) -> Bool { self is not :signed(_, _) and self != :out_of_range }

// Something is wrong at this very fork, and it isn't just waiting for a later one.
pub spec fn Verdict.is_fault(self) -> Bool { @is_guess() and self is not :left_off(:held(_)) }

// `step` is the fork's position among the trip's nodes.
pub data Decision { step: Size, approach: Approach, verdict: Verdict }

// `nodes` is empty if no path leads there.
pub data Trip {
  from: NodeId,
  to: NodeId,
  nodes: List<NodeId> = [],
  decisions: List<Decision> = [],
  meters: F64 = 0.0,
  lacks_step_free_way: Bool = false,
}

pub fn Trip.guesses(self) -> Int {
  claim (result == 0)
    == every decision in @decisions { decision.verdict is :signed(_, _) | :out_of_range }

  @decisions.count(decision => decision.verdict.is_guess())
}

pub fn Trip.is_signed(self) -> Bool { not @nodes.is_empty() and @guesses() == 0 }

pub fn Trip.is_signed_only_near_the_end(self) -> Bool {
  @is_signed() and @decisions.any(decision => decision.verdict == :out_of_range)
}

// Whether it takes a path, in either direction.
pub fn Trip.goes_along(self, link: Link) -> Bool {
  for i in 1..@nodes.size {
    if Link(@nodes[i - 1], @nodes[i]) == link { return true }
  }

  false
}

// How a walker comes to the node at position `step`.
pub spec fn approach_at(nodes: [NodeId], step: Int) -> Approach {
  require 0 <= step < nodes.size

  Approach { from: if step == 0 { none } else { nodes[step - 1] }, at: nodes[step] }
}

// The trip goes from its start to its end, the way that the signs would. It has no nodes only if
// there's no way at all.
pub spec fn is_walked(signage: Signage, trip: Trip) -> Bool {
  opaque

  nodes = trip.nodes
  if nodes.is_empty() {
    return every walk: List<NodeId> {
      if is_walk(signage.network, walk, false) {
        walk[0] != trip.from or walk[walk.size - 1] != trip.to
      }
    }
  }

  nodes[0] == trip.from
    and nodes[nodes.size - 1] == trip.to
    and is_walk(signage.network, nodes, false)
    and keeps_to_route(signage, trip.to, nodes)
}

pub spec fn keeps_to_route(signage: Signage, place: NodeId, nodes: [NodeId]) -> Bool {
  signage.routes.has(place) and every i in 1..nodes.size {
    if signage.routes[place].next(nodes[i - 1]) is some(next) { nodes[i] == next }
  }
}

// There's a decision wherever the walker hasn't just one way on, and nowhere else. It's signed just
// when a face that signs the way in names the place, and it's excused just when it's out of the
// place's range.
pub spec fn is_judged(signage: Signage, trip: Trip) -> Bool {
  (every step in 0..trip.nodes.size - 1 {
    if is_decision(signage.network, approach_at(trip.nodes, step)) {
      any decision in trip.decisions { decision.step == step }
    }
  })
    and (every decision in trip.decisions {
      decision.step < trip.nodes.size - 1
        and decision.approach == approach_at(trip.nodes, decision.step)
        and is_decision(signage.network, decision.approach)
        and (decision.verdict is :signed(_, _))
          == is_named_on(signage.boards, trip.to, decision.approach)
        and (decision.verdict == :out_of_range)
          == not is_in_range(signage.network, signage.routes[trip.to], decision.approach.at)
    })
}

pub spec fn is_decision(network: Network, approach: Approach) -> Bool {
  network.only_way_on(approach.from, approach.at) is none
}

pub spec fn has_fault(decisions: [Decision]) -> Bool {
  any decision in decisions { decision.verdict.is_fault() }
}

// An arrow is held back only for a fork on the same trip, so a trip with a guess has a fault.
pub spec fn is_explained(trip: Trip) -> Bool {
  has_fault(trip.decisions) or every decision in trip.decisions { not decision.verdict.is_guess() }
}

pub spec fn is_true_trip(signage: Signage, trip: Trip) -> Bool {
  opaque

  is_walked(signage, trip) and is_judged(signage, trip) and is_explained(trip)
}

pub spec fn has_trip(trips: [Trip], from: NodeId, to: NodeId) -> Bool {
  any trip in trips { trip.from == from and trip.to == to }
}

pub fn all_trips(signage: Signage) -> List<Trip> {
  claim every trip in result { is_true_trip(signage, trip) }
  claim every to, _ in signage.network.places {
    every from, _ in signage.network.places { from == to or has_trip(result, from, to) }
  }

  var trips = List<Trip>()
  for to, _ in signage.routes {
    invariant every done, _ in signage.routes {
      every from, _ in signage.routes {
        _rest.has(done) or from == done or has_trip(trips, from, done)
      }
    }

    trips += trips_to(signage, to)
  }

  trips
}

fn trips_to(signage: Signage, to: NodeId) -> List<Trip> {
  proved require signage.routes.has(to)
  claim every trip in result { is_true_trip(signage, trip) }
  claim every from, _ in signage.routes { from == to or has_trip(result, from, to) }

  any_way = routes_to(signage.network, to, false)
  var trips = List<Trip>()
  for from, _ in signage.routes {
    if from != to { trips.push(walk(signage, any_way, from)) }
  }

  trips
}

// Someone with no step-free way takes the best one with stairs, until they come to where a
// step-free way begins. So the forks on the rest of their trip are still checked.
fn walk(signage: Signage, any_way: Routes, from: NodeId) -> Trip {
  proved require from != any_way.goal and signage.routes.has(any_way.goal)
  proved require misses_no_way(signage.network, any_way, false)
  proved require every node, hop in any_way.hops {
    signage.network.surface(node, hop.to) is not none
  }

  claim result.from == from and result.to == any_way.goal
  claim is_walked(signage, result)
  claim is_judged(signage, result)
  claim is_explained(result)

  (network, to) = (signage.network, any_way.goal)
  if any_way.next(from) is none {
    prove every way: List<NodeId> {
      if is_walk(network, way, false) and way[way.size - 1] == to { way[0] != from }
    } by {
      has_route(network, any_way, false, way)
    }

    return Trip { from, to }
  }

  signed_way = signage.routes[to]
  var trip = Trip { from, to, nodes: [from], lacks_step_free_way: signed_way.next(from) is none }
  var approach = Approach { from: none, at: from }
  while approach.at != to {
    invariant trip.from == from and trip.to == to and trip.nodes.size >= 1 and trip.nodes[0] == from
    invariant approach == approach_at(trip.nodes, trip.nodes.size - 1)
    invariant is_walk(network, trip.nodes, false) and keeps_to_route(signage, to, trip.nodes)
    invariant is_judged(signage, trip)

    // Once an arrow has been held back, the fork that it's waiting for is still ahead.
    invariant is_explained(trip)
      or (approach.from is some(last)
        and signed_way.next(last) == approach.at
        and is_in_range(network, signed_way, last)
        and not is_unbroken(network, signed_way, signage.boards, last))

    if network.only_way_on(approach.from, approach.at) is none {
      verdict = judge(signage, approach, to)
      trip.decisions.push(Decision { step: trip.nodes.size - 1, approach, verdict })
    }

    proof is_nearer_at_next(signed_way, approach.from else approach.at)
    next = signed_way.next(approach.at) else (any_way.next(approach.at) else panic("it leads on"))
    trip.meters += network.segment(approach.at, next).length()
    trip.nodes.push(next)
    approach = Approach { from: approach.at, at: next }
  }

  trip
}

fn judge(signage: Signage, approach: Approach, place: NodeId) -> Verdict {
  // A decision counts as signed just when a face that signs the way in names the place.
  claim (result is :signed(_, _)) == is_named_on(signage.boards, place, approach)
  claim if result is :signed(board, arrow) {
    board < signage.boards.size
      and signage.boards[board].face.signs_way_in(approach)
      and signage.boards[board].lines.has(Line { place, arrow })
  }

  claim (result == :out_of_range)
    == not is_in_range(signage.network, signage.routes[place], approach.at)

  claim if result is :left_off(:held(until)) {
    until != place and signage.trail_end(signage.routes[place], approach.at) == until
  }

  claim if signage.has_draft(signage.routes[place], approach) returns false {
    result.is_fault() or result == :out_of_range
  }

  for i, board in signage.boards {
    if not board.face.signs_way_in(approach) { continue }
    if board.lines.first_where(line => line.place == place) is some(line) {
      return :signed(i, line.arrow)
    }
  }

  routes = signage.routes[place]
  if not is_in_range(signage.network, routes, approach.at) { return :out_of_range }
  :left_off(cause_at(signage, routes, approach) else return :nothing_to_read)
}

// How far along a trip its node at position `step` is.
pub fn Trip.meters_to(self, network: Network, step: Int) -> F64 {
  var meters = 0.0
  for i in 0..step { meters += network.segment(@nodes[i], @nodes[i + 1]).length() }
  meters
}

pub fn Trip.walker_at(self, network: Network, meters: F64) -> Walker? {
  var left = meters
  for i in 1..@nodes.size {
    leg = network.segment(@nodes[i - 1], @nodes[i])
    if left <= leg.length() or i == @nodes.size - 1 {
      return Walker { at: leg.at(min(left / max(leg.length(), 1.0), 1.0)), heading: leg.bearing() }
    }

    left -= leg.length()
  }

  none
}
