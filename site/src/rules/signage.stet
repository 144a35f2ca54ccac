// The wording of every face in a plan.
import ./arrow { Arrow }
import ./face { Approach, Face, all_faces, has_every_side, is_face_of, is_never_read_from_behind }
import ./network { Network, NodeId }
import ./plan { Plan }
import ./routes { Routes, can_walk, misses_no_way, routes_to }
import ./trail { draft_arrow, final_arrow, has_draft, is_barred_by_stairs, misled_fork, trail_end }

// One line on a face.
pub data Line { place: NodeId, arrow: Arrow }

// A face, with what's written on it.
pub data Board { face: Face, lines: List<Line> }

pub type Signage {
  pub readonly network: Network,
  pub readonly routes: Map<NodeId, Routes>,
  pub readonly faces: List<Face>,
  pub readonly boards: List<Board>,
}
  claim every place, routes in @routes { is_route_to(@network, place, routes) }
  claim every place, _ in @network.places { @routes.has(place) }
  claim @boards.size == @faces.size
  claim every i in 0..@boards.size {
    identical(@boards[i].face, @faces[i])
      and is_wording(@network, @routes, @faces, @faces[i], @boards[i].lines)
  }

pub spec fn is_route_to(network: Network, place: NodeId, routes: Routes) -> Bool {
  routes.goal == place
    and network.places.has(place)
    and misses_no_way(network, routes, network.places[place].is_step_free)
    and every from, hop in routes.hops {
      can_walk(network, from, hop.to, network.places[place].is_step_free)
    }
}

// The lines are the face's final arrows, once each.
pub spec fn is_wording(
  network: Network,
  routes: Map<NodeId, Routes>,
  faces: [Face],
  face: Face,
  lines: [Line],
) -> Bool {
  (every line in lines {
    routes.has(line.place) and final_arrow(network, routes[line.place], faces, face) == line.arrow
  })
    and (every place, toward in routes {
      if final_arrow(network, toward, faces, face) is some(arrow) {
        lines.has(Line { place, arrow })
      }
    })
    and (every place: NodeId { lines.count(line => line.place == place) <= 1 })
}

// The faces are those of the plan's signs, and each lists just the walkers who can read it.
pub spec fn is_signage_of(plan: Plan, signage: Signage) -> Bool {
  identical(signage.network, plan.network)
    and (every face in signage.faces {
      plan.signs.get(face.sign) is some(sign) and is_face_of(plan, sign, face)
    })
    and (every id, sign in plan.signs { has_every_side(plan.network, id, sign, signage.faces) })
}

pub fn Signage.new(plan: Plan) -> Signage {
  claim is_signage_of(plan, result)
  claim every face in result.faces {
    plan.signs.get(face.sign) is some(sign) and is_never_read_from_behind(face, sign)
  }

  routes = routes_to_places(plan.network)
  faces = all_faces(plan)
  boards = faces.map(face => Board { face, lines: wording(plan.network, routes, faces, face) })
  Signage { network: plan.network, routes, faces, boards }
}

fn routes_to_places(network: Network) -> Map<NodeId, Routes> {
  claim every place, routes in result { is_route_to(network, place, routes) }
  claim every place, _ in network.places { result.has(place) }

  var all = Map<NodeId, Routes>()
  for node, place in network.places { all[node] = routes_to(network, node, place.is_step_free) }
  all
}

fn wording(network: Network, routes: Map<NodeId, Routes>, faces: [Face], face: Face) -> List<Line> {
  claim is_wording(network, routes, faces, face, result)

  var lines = List<Line>()
  for place, toward in routes {
    invariant every line in lines {
      routes.has(line.place) and final_arrow(network, routes[line.place], faces, face) == line.arrow
    }

    invariant every other: NodeId {
      lines.count(line => line.place == other) <= if _rest.has(other) { 0 } else { 1 }
    }

    if final_arrow(network, toward, faces, face) is some(arrow) {
      lines.push(Line { place, arrow })
    }
  }

  // Lines that share an arrow stay together, with the nearest place first.
  lines.sort_by(line => (Int(line.arrow), routes[line.place].meters_from(face.fork)))
  lines
}

// A face that is read on an approach to its own fork names the place.
pub spec fn is_named_on(signage: Signage, place: NodeId, approach: Approach) -> Bool {
  any board in signage.boards {
    board.face.is_read_on(approach) and any line in board.lines { line.place == place }
  }
}

// A drafted arrow is painted once the rest of its trail is signed.
pub proof fn draft_is_painted(signage: Signage, place: NodeId, approach: Approach) {
  require signage.routes.has(place)
  require has_draft(signage.network, signage.routes[place], signage.faces, approach)
  require trail_end(signage.network, signage.routes[place], signage.faces, approach.at) == place
  claim is_named_on(signage, place, approach)

  (network, routes, faces) = (signage.network, signage.routes[place], signage.faces)
  if faces.find_where(
    face => face.is_read_on(approach) and draft_arrow(network, routes, face) is not none
  ) is some(i) {
    prove final_arrow(network, routes, faces, faces[i]) is not none
    prove any line in signage.boards[i].lines { line.place == place }
  }
}

// The places that are being held back from a face, under the fork that each is waiting for.
pub fn Signage.held_back(self, face: Face) -> Map<NodeId, List<NodeId>> {
  var held = Map<NodeId, List<NodeId>>()
  for place, toward in @routes {
    if draft_arrow(@network, toward, face) is none { continue }
    end = trail_end(@network, toward, @faces, face.fork) else continue
    if end != place { held.get_or_insert(end, []).push(place) }
  }

  held
}

// The places that are left off a face, under the other fork at which their arrows could mislead.
pub fn Signage.misleading(self, face: Face) -> Map<NodeId, List<NodeId>> {
  var left_off = Map<NodeId, List<NodeId>>()
  for place, toward in @routes {
    fork = misled_fork(@network, toward, face) else continue
    left_off.get_or_insert(fork, []).push(place)
  }

  left_off
}

// The step-free places that are left off a face because stairs lie between it and its fork.
pub fn Signage.barred_by_stairs(self, face: Face) -> List<NodeId> {
  @routes.keys().filter(place => is_barred_by_stairs(@network, @routes[place], face))
}

pub fn Signage.meters(self, board: Board, line: Line) -> Int {
  @routes[line.place].meters_from(board.face.fork)
}
