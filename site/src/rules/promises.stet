// What a visitor can count on. The visitor here knows nothing of routes: they obey any face that
// they can read, and otherwise keep going where there's only one way on.
import ./arrow { follow }
import ./face { Approach }
import ./network { NodeId }
import ./signage { Signage }
import ./trail { draft_arrow, final_arrow, trail_end }

// A face that can be read on the way from `from` into `at` has an arrow for `place`, toward `to`.
pub spec fn is_pointed(
  signage: Signage,
  place: NodeId,
  from: NodeId?,
  at: NodeId,
  to: NodeId,
) -> Bool {
  any board in signage.boards {
    board.face.fork == at and any line in board.lines {
      line.place == place and any reading in board.face.readings {
        reading.approach.from == from
          and follow(signage.network, at, reading.heading, line.arrow) == to
      }
    }
  }
}

pub spec fn goes_on(signage: Signage, place: NodeId, from: NodeId, at: NodeId, to: NodeId) -> Bool {
  at != place
    and (is_pointed(signage, place, from, at, to) or signage.network.only_way_on(from, at) == to)
}

// `walk` is the nodes that a visitor has passed since they first obeyed an arrow for `place`.
pub spec fn follows_arrows(signage: Signage, place: NodeId, from: NodeId?, walk: [NodeId]) -> Bool {
  walk.size >= 2
    and is_pointed(signage, place, from, walk[0], walk[1])
    and every i in 2..walk.size { goes_on(signage, place, walk[i - 2], walk[i - 1], walk[i]) }
}

pub spec fn is_walkable(signage: Signage, place: NodeId, from: NodeId, to: NodeId) -> Bool {
  signage.network.surface(from, to) is some(surface)
    and signage.network.places.get(place) is some(goal)
    and not (surface == :stairs and goal.is_step_free)
}

pub proof fn arrows_lead_there(signage: Signage, place: NodeId, from: NodeId?, walk: [NodeId]) {
  require follows_arrows(signage, place, from, walk)

  // They never come back to where they've been, so no walk is longer than the site has nodes.
  claim every later in 0..walk.size {
    every earlier in 0..later { walk[earlier] != walk[later] }
  }

  // Until they've arrived, they always know which way to go next.
  claim walk[walk.size - 1] == place or any next: NodeId {
    goes_on(signage, place, walk[walk.size - 2], walk[walk.size - 1], next)
  }

  // They keep to the paths, and meet no stairs on the way to a step-free place.
  claim every i in 1..walk.size { is_walkable(signage, place, walk[i - 1], walk[i]) }

  prove every i in 1..walk.size {
    is_on_trail(signage, place, walk[i - 1], walk[i])
      and steps(signage, place, walk[i]) == steps(signage, place, walk[0]) - i
  } by {
    stays_on_trail(signage, place, from, walk, i)
  }

  prove every i in 1..walk.size { is_walkable(signage, place, walk[i - 1], walk[i]) } by {
    trail_is_walkable(signage, place, walk[i - 1], walk[i])
  }

  trail_goes_on(signage, place, walk[walk.size - 2], walk[walk.size - 1])
}

// No face names a place twice.
pub proof fn named_once(signage: Signage, place: NodeId) {
  claim every board in signage.boards { board.lines.count(line => line.place == place) <= 1 }
}

// The rest is the proof: an arrow puts a visitor on an unbroken trail, and no step leaves it.

spec fn steps(signage: Signage, place: NodeId, node: NodeId) -> Int {
  signage.routes.get(place)?.steps_from(node) else 0
}

spec fn is_on_trail(signage: Signage, place: NodeId, from: NodeId, at: NodeId) -> Bool {
  signage.routes.has(place)
    and signage.routes[place].next(from) == at
    and trail_end(signage.network, signage.routes[place], signage.faces, from) == place
}

proof fn arrow_joins_trail(signage: Signage, place: NodeId, from: NodeId?, at: NodeId, to: NodeId) {
  claim if is_pointed(signage, place, from, at, to) { is_on_trail(signage, place, at, to) }
}

proof fn step_keeps_to_trail(
  signage: Signage,
  place: NodeId,
  from: NodeId,
  at: NodeId,
  to: NodeId,
) {
  require is_on_trail(signage, place, from, at) and goes_on(signage, place, from, at, to)
  claim is_on_trail(signage, place, at, to)

  arrow_joins_trail(signage, place, from, at, to)
}

proof fn stays_on_trail(signage: Signage, place: NodeId, from: NodeId?, walk: [NodeId], i: Int) {
  require follows_arrows(signage, place, from, walk) and 1 <= i < walk.size
  claim is_on_trail(signage, place, walk[i - 1], walk[i])
  claim steps(signage, place, walk[i]) == steps(signage, place, walk[0]) - i

  if i == 1 {
    arrow_joins_trail(signage, place, from, walk[0], walk[1])
  } else {
    stays_on_trail(signage, place, from, walk, i - 1)
    step_keeps_to_trail(signage, place, walk[i - 2], walk[i - 1], walk[i])
  }
}

proof fn trail_goes_on(signage: Signage, place: NodeId, from: NodeId, at: NodeId) {
  require is_on_trail(signage, place, from, at)
  claim at == place
    or (signage.routes[place].next(at) is some(next) and goes_on(signage, place, from, at, next))

  (network, routes, faces) = (signage.network, signage.routes[place], signage.faces)
  approach = Approach { from, at }
  if faces.find_where(
    face => face.is_read_on(approach) and draft_arrow(network, routes, face) is not none
  ) is some(i) {
    prove final_arrow(network, routes, faces, faces[i]) is not none
    prove any line in signage.boards[i].lines { line.place == place }
  }
}

proof fn trail_is_walkable(signage: Signage, place: NodeId, from: NodeId, at: NodeId) {
  require is_on_trail(signage, place, from, at)
  claim is_walkable(signage, place, from, at)
}
