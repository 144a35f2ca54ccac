// Walks a visitor from each place to every other, and notes what they find at each fork.
import ./arrow { Arrow }
import ./face { Approach }
import ./network { Network, NodeId }
import ./plan { SignId }
import ./routes { Routes, routes_to }
import ./sign { Walker }
import ./signage { Signage }
import ./trail { has_draft, misled_fork, trail_end }

pub type Verdict =
  | signed(board: Size, arrow: Arrow)
  // There's a face for the arrow, which is held back until a later fork is signed.
  | held(until: NodeId)
  | nothing_to_read
  | no_clear_arrow(SignId)
  // The sign is also read before another fork, where the arrow could send people astray.
  | misleading(sign: SignId, fork: NodeId)
  // The place is step-free, and every way from here has stairs, so it mustn't be signed.
  | only_by_stairs

// `step` is the fork's position among the trip's nodes.
pub data Decision { step: Size, approach: Approach, verdict: Verdict }

// `nodes` is empty if no path leads there.
pub data Trip {
  from: NodeId,
  to: NodeId,
  nodes: List<NodeId> = [],
  decisions: List<Decision> = [],
  meters: F64 = 0.0,
  lacks_step_free_way: Bool = false,
}

pub fn Trip.guesses(self) -> Int {
  @decisions.count(decision => decision.verdict is not :signed(_, _))
}

pub fn Trip.is_signed(self) -> Bool { not @nodes.is_empty() and @guesses() == 0 }

pub fn all_trips(signage: Signage) -> List<Trip> {
  var trips = List<Trip>()
  for to, _ in signage.routes {
    any_way = routes_to(signage.network, to, false)
    for from, _ in signage.routes {
      if from != to { trips.push(walk(signage, any_way, from)) }
    }
  }

  trips
}

// Someone with no step-free way takes the shortest one, until they come to where a step-free way
// begins. So the forks on the rest of their trip are still checked.
fn walk(signage: Signage, any_way: Routes, from: NodeId) -> Trip {
  (network, to) = (signage.network, any_way.goal)
  if any_way.next(from) is none { return Trip { from, to } }
  signed_way = signage.routes[to]
  var trip = Trip { from, to, nodes: [from], lacks_step_free_way: signed_way.next(from) is none }
  var approach = Approach { from: none, at: from }
  while any_way.next(approach.at) is some(shortest) {
    if network.only_way_on(approach.from, approach.at) is none {
      verdict = judge(signage, approach, to)
      trip.decisions.push(Decision { step: trip.nodes.size - 1, approach, verdict })
    }

    next = signed_way.next(approach.at) else shortest
    trip.meters += network.segment(approach.at, next).length()
    trip.nodes.push(next)
    approach = Approach { from: approach.at, at: next }
  }

  trip
}

fn judge(signage: Signage, approach: Approach, place: NodeId) -> Verdict {
  // A decision counts as signed just when a face that can be read on the way in names the place.
  claim (result is :signed(_, _)) == any board in signage.boards {
    board.face.is_read_on(approach) and any line in board.lines { line.place == place }
  }

  for i, board in signage.boards {
    if not board.face.is_read_on(approach) { continue }
    if board.lines.first_where(line => line.place == place) is some(line) {
      return :signed(i, line.arrow)
    }
  }

  why_unsigned(signage, approach, signage.routes[place])
}

fn why_unsigned(signage: Signage, approach: Approach, routes: Routes) -> Verdict {
  claim result is not :signed(_, _)

  if routes.next(approach.at) is none { return :only_by_stairs }
  face = signage.faces.first_where(each => each.is_read_on(approach)) else return :nothing_to_read
  if not has_draft(signage.network, routes, signage.faces, approach) {
    fork = misled_fork(signage.network, routes, face) else return :no_clear_arrow(face.sign)
    return :misleading(face.sign, fork)
  }

  :held(trail_end(signage.network, routes, signage.faces, approach.at) else panic("it has a route"))
}

// How far along a trip its node at position `step` is.
pub fn Trip.meters_to(self, network: Network, step: Int) -> F64 {
  var meters = 0.0
  for i in 0..step { meters += network.segment(@nodes[i], @nodes[i + 1]).length() }
  meters
}

pub fn Trip.walker_at(self, network: Network, meters: F64) -> Walker? {
  var left = meters
  for i in 1..@nodes.size {
    leg = network.segment(@nodes[i - 1], @nodes[i])
    if left <= leg.length() or i == @nodes.size - 1 {
      return Walker { at: leg.at(min(left / max(leg.length(), 1.0), 1.0)), heading: leg.bearing() }
    }

    left -= leg.length()
  }

  none
}
