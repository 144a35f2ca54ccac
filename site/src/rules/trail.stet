// The trail of arrows to one destination: where it has choices, and the arrow that each face would
// have for it. board.stet decides which of those are painted.
import ./approach { Approach }
import ./arrow { Arrow, arrow_toward, follow, points_to_a_path, sends_readers }
import ./face { Face, Reading }
import ./network { Network, NodeId }
import ./routes { Routes, is_nearer_at_next }

// Whether the goal is to be signed at a fork. With a range, that takes a route that's short enough.
pub fn is_in_range(network: Network, routes: Routes, fork: NodeId) -> Bool {
  range = network.places.get(routes.goal)?.range else return true
  routes.hops.has(fork) and routes.meters_from(fork) <= range
}

// The arrow for the goal that's right at a face's own fork. A face that is only read by people who
// are walking away from the goal has none, and nor has one that's out of its range.
fn own_arrow(network: Network, routes: Routes, face: Face) -> Arrow? {
  if not is_in_range(network, routes, face.fork) { return none }
  next = try routes.next(face.fork)
  if face.readings.all(reading => reading.approach.from == next) { return none }
  arrow_toward(network, face, next)
}

// The goal is step-free, and these readers would have to take stairs to get from the sign to the
// fork.
fn is_barred(network: Network, routes: Routes, reading: Reading) -> Bool {
  reading.has_stairs_past_sign and network.places.get(routes.goal)?.is_step_free == true
}

// Whether stairs between a face and its own fork keep the goal's arrow off it.
pub fn is_barred_by_stairs(network: Network, routes: Routes, face: Face) -> Bool {
  face.readings.any(reading => is_barred(network, routes, reading))
    and own_arrow(network, routes, face) is not none
}

// Where someone who leaves `from` for the goal next has to choose, or else arrives.
pub fn next_stop(network: Network, routes: Routes, from: NodeId) -> Approach? {
  claim (result is none) == (routes.next(from) is none)
  claim if result is some(stop) and stop.at != routes.goal {
    routes.hops.has(stop.at)
      and routes.hops[stop.at].steps < routes.hops[from].steps
      and routes.meters_from(stop.at) <= routes.meters_from(from)
  }

  claim terminates
  decreases routes.hops.get(from)?.steps else 0

  at = try routes.next(from)
  proof is_nearer_at_next(routes, from)
  if at == routes.goal or network.only_way_on(from, at) is none { return Approach { from, at } }
  next_stop(network, routes, at)
}

// Whether the trail from another fork is sure to be unbroken if the face's own is.
pub fn shares_trail(network: Network, routes: Routes, face: Face, other: NodeId) -> Bool {
  stop = next_stop(network, routes, other) else return false
  stop.at == routes.goal or face.signs_way_in(stop) or routes.passes(face.fork, other)
}

// Whether it would do harm to obey an arrow at a fork that it wasn't meant for.
pub fn misleads(
  network: Network,
  routes: Routes,
  face: Face,
  arrow: Arrow,
  stray: Reading,
) -> Bool {
  at = stray.approach.at
  at != routes.goal and stray.headings.any(heading => {
    if not points_to_a_path(network, at, heading, arrow) { return false }
    taken = follow(network, at, heading, arrow) else return true
    routes.next(at) != taken
      or is_barred(network, routes, stray)
      or not shares_trail(network, routes, face, at)
  })
}

// The other fork, if there is one, that keeps the goal's arrow off a face.
pub fn misled_fork(network: Network, routes: Routes, face: Face) -> NodeId? {
  arrow = try own_arrow(network, routes, face)
  stray = try face.stray_readings.first_where(each => misleads(network, routes, face, arrow, each))
  stray.approach.at
}

// The arrow that a face would have for the goal, if the rest of the trail were signed.
pub fn draft_arrow(network: Network, routes: Routes, face: Face) -> Arrow? {
  claim result is none or is_in_range(network, routes, face.fork)
  claim if result is some(arrow) {
    routes.next(face.fork) is some(next) and sends_readers(network, face, arrow, next)
  }

  claim if result is some(arrow) {
    every stray in face.stray_readings { not misleads(network, routes, face, arrow, stray) }
  }

  if is_barred_by_stairs(network, routes, face) { return none }
  arrow = try own_arrow(network, routes, face)
  if face.stray_readings.any(stray => misleads(network, routes, face, arrow, stray)) { return none }
  arrow
}

// Whether a face signs a way in, and has a draft of the goal's arrow.
pub fn is_drafted_on(network: Network, routes: Routes, face: Face, approach: Approach) -> Bool {
  face.signs_way_in(approach) and draft_arrow(network, routes, face) is not none
}
