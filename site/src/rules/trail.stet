// The trail of arrows to one destination. A face names the destination only if the trail goes on
// unbroken from there, so nobody who has begun to follow it is left at a fork with no arrow.
import ./arrow { Arrow, arrow_toward, follow }
import ./face { Approach, Face }
import ./network { Network, NodeId }
import ./routes { Routes }

// The arrow that a face would have for the goal, if the rest of the trail were signed. A face that
// is only read by people who are walking away from the goal has none.
pub fn draft_arrow(network: Network, routes: Routes, face: Face) -> Arrow? {
  claim if result is some(arrow) {
    routes.next(face.fork) is some(next) and every reading in face.readings {
      follow(network, face.fork, reading.heading, arrow) == next
    }
  }

  next = try routes.next(face.fork)
  if face.readings.all(reading => reading.from == next) { return none }
  arrow_toward(network, face, next)
}

pub fn has_draft(network: Network, routes: Routes, faces: [Face], approach: Approach) -> Bool {
  faces.any(face => face.is_read_on(approach) and draft_arrow(network, routes, face) is not none)
}

// How far someone who leaves `from` for the goal gets without guessing. That's the goal itself if
// the trail is unbroken, and none if there's no route.
pub fn trail_end(network: Network, routes: Routes, faces: [Face], from: NodeId) -> NodeId? {
  claim terminates
  decreases routes.hops.get(from)?.steps else 0

  at = try routes.next(from)
  if at == routes.goal { return at }
  has_choice = network.only_way_on(from, at) is none
  if has_choice and not has_draft(network, routes, faces, Approach { from, at }) { return at }
  trail_end(network, routes, faces, at)
}

// The arrow that's really painted.
pub fn final_arrow(network: Network, routes: Routes, faces: [Face], face: Face) -> Arrow? {
  arrow = try draft_arrow(network, routes, face)
  if trail_end(network, routes, faces, face.fork) == routes.goal { arrow } else { none }
}
