// Why a place is left off. The notes under a face, the walks and the unsigned decisions all get
// their causes from here, and words.stet puts them into words.
import ./approach { Approach }
import ./board { Board, wanted_arrow }
import ./face { Face }
import ./network { Network, NodeId }
import ./plan { SignId }
import ./routes { Routes }
import ./signage { Signage }
import ./trail { draft_arrow, is_barred_by_stairs, is_drafted_on, misled_fork }

pub type Cause =
  // The sign would name the place, but for its limit.
  | no_room(SignId)
  // There's a face for the arrow, which is held back until a later fork is signed.
  | held(until: NodeId)
  // The sign is also read before another fork, where the arrow could send people astray.
  | misleading(sign: SignId, fork: NodeId)
  // The place is step-free, and there are stairs between the sign and its fork.
  | before_stairs(SignId)
  // No arrow would mean the same path to all of the sign's readers.
  | no_clear_arrow(SignId)
  // The place is step-free, and every way from the fork has stairs, so it mustn't be signed.
  | only_by_stairs

// The sign that's to blame, if one is.
pub fn Cause.sign(self) -> SignId? {
  match self {
    :no_room(id) | :misleading(id, _) | :before_stairs(id) | :no_clear_arrow(id) => id
    :held(_) | :only_by_stairs => none
  }
}

// Why a face has no line for the goal, though it has a draft of the arrow.
fn why_not_painted(signage: Signage, routes: Routes, face: Face) -> Cause {
  end = signage.trail_end(routes, face.fork) else panic("it has a route")
  if end == routes.goal { :no_room(face.sign) } else { :held(end) }
}

// What rules out an arrow that would be right at the face's own fork. The weightiest comes first.
fn why_not_drafted(network: Network, routes: Routes, face: Face) -> List<Cause> {
  claim every cause in result { cause is :before_stairs(_) | :misleading(_, _) }

  var causes = List<Cause>()
  if is_barred_by_stairs(network, routes, face) { causes.push(:before_stairs(face.sign)) }
  if misled_fork(network, routes, face) is some(fork) { causes.push(:misleading(face.sign, fork)) }
  causes
}

// The face would name the goal, but for its limit.
pub spec fn wants_room(signage: Signage, routes: Routes, board: Board) -> Bool {
  not board.names(routes.goal)
    and wanted_arrow(signage.network, routes, signage.boards, board.face) is not none
}

// Every cause that keeps the goal off a face. There's none if it has no arrow that way to begin
// with.
fn causes_on(signage: Signage, routes: Routes, board: Board) -> List<Cause> {
  claim (any cause in result { cause is :no_room(_) }) == wants_room(signage, routes, board)

  if board.names(routes.goal) { return [] }
  if draft_arrow(signage.network, routes, board.face) is none {
    return why_not_drafted(signage.network, routes, board.face)
  }

  [why_not_painted(signage, routes, board.face)]
}

// The places that are left off a face, under each of their causes.
pub fn left_off(signage: Signage, board: Board) -> Map<Cause, List<NodeId>> {
  claim every cause, places in result {
    if cause is :no_room(_) {
      every place in places {
        signage.routes.has(place) and wants_room(signage, signage.routes[place], board)
      }
    }
  }

  var found = Map<Cause, List<NodeId>>()
  for place, routes in signage.routes {
    for cause in causes_on(signage, routes, board) { found.get_or_insert(cause, []).push(place) }
  }

  found
}

// The one cause to give walkers who find no arrow for the goal, or none if no face signs their way
// in.
pub fn cause_at(signage: Signage, routes: Routes, approach: Approach) -> Cause? {
  claim if result is some(:held(_)) {
    any board in signage.boards { is_drafted_on(signage.network, routes, board.face, approach) }
  }

  if routes.next(approach.at) is none { return :only_by_stairs }
  (network, boards) = (signage.network, signage.boards)
  if boards.first_where(board => is_drafted_on(network, routes, board.face, approach))
      is some(drafted) {
    return why_not_painted(signage, routes, drafted.face)
  }

  first = try boards.first_where(board => board.face.signs_way_in(approach))
  why_not_drafted(network, routes, first.face).first() else :no_clear_arrow(first.face.sign)
}
