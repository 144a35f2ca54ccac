// The wording of every face in a plan.
import ./board { Board, Line, is_unbroken, is_wording, write_lines }
import ./face { Face, all_faces, has_every_side, is_face_of, is_never_read_from_behind }
import ./network { Network, NodeId }
import ./plan { Plan }
import ./routes { Routes, can_walk, misses_no_way, routes_to, spares_marked_paths }
import ./trail { has_draft, next_stop }

pub type Signage {
  pub readonly network: Network,
  pub readonly routes: Map<NodeId, Routes>,
  pub readonly faces: List<Face>,
  pub readonly boards: List<Board>,
}
  claim every place, routes in @routes { is_route_to(@network, place, routes) }
  claim every place, _ in @network.places { @routes.has(place) }
  claim @boards.size == @faces.size
  claim every i in 0..@boards.size {
    identical(@boards[i].face, @faces[i]) and is_wording(@network, @routes, @boards, @boards[i])
  }

pub spec fn is_route_to(network: Network, place: NodeId, routes: Routes) -> Bool {
  routes.goal == place
    and network.places.has(place)
    and misses_no_way(network, routes, network.places[place].is_step_free)
    and spares_marked_paths(network, routes, network.places[place].is_step_free)
    and every from, hop in routes.hops {
      can_walk(network, from, hop.to, network.places[place].is_step_free)
    }
}

// The faces are those of the plan's signs, with their limits, and each lists just the walkers who
// can read it.
pub spec fn is_signage_of(plan: Plan, signage: Signage) -> Bool {
  identical(signage.network, plan.network)
    and (every face in signage.faces {
      plan.signs.get(face.sign) is some(sign) and is_face_of(plan, sign, face)
    })
    and (every id, sign in plan.signs { has_every_side(plan.network, id, sign, signage.faces) })
    and (every board in signage.boards { board.limit == plan.limit_of(board.face.sign) })
}

pub fn Signage.new(plan: Plan) -> Signage {
  claim is_signage_of(plan, result)
  claim every face in result.faces {
    plan.signs.get(face.sign) is some(sign) and is_never_read_from_behind(face, sign)
  }

  routes = routes_to_places(plan.network)
  faces = all_faces(plan)
  var boards = faces.map(face => Board { face, limit: plan.limit_of(face.sign) })
  write_lines(plan.network, routes, edit boards)
  Signage { network: plan.network, routes, faces, boards }
}

fn routes_to_places(network: Network) -> Map<NodeId, Routes> {
  claim every place, routes in result { is_route_to(network, place, routes) }
  claim every place, _ in network.places { result.has(place) }

  var all = Map<NodeId, Routes>()
  for node, place in network.places { all[node] = routes_to(network, node, place.is_step_free) }
  all
}

// How far someone who leaves `from` for a place gets before a fork that's at fault. That's the
// place itself if the trail is unbroken, and none if there's no route.
pub fn Signage.trail_end(self, routes: Routes, from: NodeId) -> NodeId? {
  claim (result == routes.goal) == is_unbroken(@network, routes, @boards, from)
  claim terminates
  decreases routes.hops.get(from)?.steps else 0

  if is_unbroken(@network, routes, @boards, from) { return routes.goal }
  stop = try next_stop(@network, routes, from)
  is_held = has_draft(@network, routes, @faces, stop)
    and not is_unbroken(@network, routes, @boards, stop.at)
  if is_held { @trail_end(routes, stop.at) } else { stop.at }
}

pub fn Signage.meters(self, board: Board, line: Line) -> Int {
  @routes[line.place].meters_from(board.face.fork)
}
