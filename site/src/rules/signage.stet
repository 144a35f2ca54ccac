// The wording of every face in a plan.
import ./approach { Approach }
import ./board { Board, Line, is_unbroken, is_wording, write_lines }
import ./face { all_faces, has_every_side, is_face_of, is_never_read_from_behind }
import ./network { Network, NodeId }
import ./plan { Plan }
import ./routes { Routes, can_walk, misses_no_way, routes_to, spares_marked_paths }
import ./trail { is_drafted_on, next_stop }

pub type Signage {
  pub readonly network: Network,
  pub readonly routes: Map<NodeId, Routes>,
  pub readonly boards: List<Board>,
}
  claim every place, routes in @routes { is_route_to(@network, place, routes) }
  claim every place, _ in @network.places { @routes.has(place) }
  claim every board in @boards { is_wording(@network, @routes, @boards, board) }

pub spec fn is_route_to(network: Network, place: NodeId, routes: Routes) -> Bool {
  routes.goal == place
    and network.places.has(place)
    and misses_no_way(network, routes, network.places[place].is_step_free)
    and spares_marked_paths(network, routes, network.places[place].is_step_free)
    and every from, hop in routes.hops {
      can_walk(network, from, hop.to, network.places[place].is_step_free)
    }
}

// The faces are those of the plan's signs, with their limits, and each lists just the walkers who
// can read it.
pub spec fn is_signage_of(plan: Plan, signage: Signage) -> Bool {
  identical(signage.network, plan.network)
    and (every board in signage.boards {
      plan.signs.get(board.face.sign) is some(sign)
        and is_face_of(plan, sign, board.face)
        and board.limit == plan.limit_of(board.face.sign)
    })
    and (every id, sign in plan.signs {
      has_every_side(plan.network, id, sign, signage.boards.map(board => board.face))
    })
}

pub fn Signage.new(plan: Plan) -> Signage {
  claim is_signage_of(plan, result)
  claim every board in result.boards {
    plan.signs.get(board.face.sign) is some(sign) and is_never_read_from_behind(board.face, sign)
  }

  routes = routes_to_places(plan.network)
  var boards = all_faces(plan).map(face => Board { face, limit: plan.limit_of(face.sign) })
  write_lines(plan.network, routes, edit boards)
  Signage { network: plan.network, routes, boards }
}

fn routes_to_places(network: Network) -> Map<NodeId, Routes> {
  claim every place, routes in result { is_route_to(network, place, routes) }
  claim every place, _ in network.places { result.has(place) }

  var all = Map<NodeId, Routes>()
  for node, place in network.places { all[node] = routes_to(network, node, place.is_step_free) }
  all
}

// Whether any face that signs a way in has a draft of the goal's arrow.
pub fn Signage.has_draft(self, routes: Routes, approach: Approach) -> Bool {
  @boards.any(board => is_drafted_on(@network, routes, board.face, approach))
}

// How far someone who leaves `from` for a place gets before a fork that's at fault. That's the
// place itself if the trail is unbroken, and none if there's no route.
pub fn Signage.trail_end(self, routes: Routes, from: NodeId) -> NodeId? {
  claim (result == routes.goal) == is_unbroken(@network, routes, @boards, from)
  claim terminates
  decreases routes.hops.get(from)?.steps else 0

  if is_unbroken(@network, routes, @boards, from) { return routes.goal }
  stop = try next_stop(@network, routes, from)
  is_held = @has_draft(routes, stop) and not is_unbroken(@network, routes, @boards, stop.at)
  if is_held { @trail_end(routes, stop.at) } else { stop.at }
}

pub fn Signage.meters(self, board: Board, line: Line) -> Int {
  @routes[line.place].meters_from(board.face.fork)
}
