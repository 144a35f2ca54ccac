// What a visitor can count on. The visitor here knows nothing of routes, or of which fork a sign
// was meant for. They obey any face that they can read, and otherwise keep going where there's only
// one way on.
import extra/text_order
import ./approach { Approach }
import ./arrow { Arrow, follow, may_take, sends_readers }
import ./board { Line, has_no_room, is_named_on, is_unbroken, rank_at, wanted_arrow }
import ./cause { wants_room }
import ./face { Face, is_face_of, is_listed, is_true_reading }
import ./geometry { Bearing }
import ./legibility {
  anyone_can_read, could_be_for, everyone_can_read, heading_on, is_way_in, may_head,
}
import ./network { Network, NodeId }
import ./plan { Plan }
import ./routes { Routes, is_unmarked, is_walk, marked_along, no_walk_has_less, route_has_no_more }
import ./signage { Signage, is_signage_of }
import ./survey { Survey, is_survey_of }
import ./trip { Trip, approach_at, is_decision, is_judged, is_true_trip, is_walked, keeps_to_route }
import ./trail { draft_arrow, is_in_range, misleads, next_stop, shares_trail }

part proofs/promises

// A walker can read a face on the way into a fork, and could take it to be for that fork.
pub spec fn reads(plan: Plan, face: Face, approach: Approach) -> Bool {
  plan.signs.get(face.sign) is some(sign)
    and is_way_in(plan.network, approach)
    and could_be_for(plan.network, sign, approach.at)
    and anyone_can_read(plan, sign, face.side, approach)
}

// They read the face, and this arrow on it may send them to `to`.
pub spec fn obeys(plan: Plan, face: Face, arrow: Arrow, approach: Approach, to: NodeId) -> Bool {
  opaque

  reads(plan, face, approach) and any heading: Bearing {
    may_head(plan, plan.signs[face.sign], face.side, approach, heading)
      and may_take(plan.network, approach.at, heading, arrow, to)
  }
}

// A face that can be read on an approach has an arrow for `place`, toward `to`.
pub spec fn is_pointed(
  plan: Plan,
  signage: Signage,
  place: NodeId,
  approach: Approach,
  to: NodeId,
) -> Bool {
  approach.at != place and any board in signage.boards {
    any line in board.lines {
      line.place == place and obeys(plan, board.face, line.arrow, approach, to)
    }
  }
}

// The same, on a face that's read even by someone who set out from the last place on the way in.
pub spec fn is_pointed_for_everyone(
  plan: Plan,
  signage: Signage,
  place: NodeId,
  approach: Approach,
  to: NodeId,
) -> Bool {
  approach.at != place and any board in signage.boards {
    any line in board.lines {
      line.place == place
        and obeys(plan, board.face, line.arrow, approach, to)
        and everyone_can_read(plan, plan.signs[board.face.sign], board.face.side, approach)
    }
  }
}

// Everyone who comes this way has `to` as their only way on, or reads an arrow to it.
pub spec fn everyone_is_led_to(
  plan: Plan,
  signage: Signage,
  place: NodeId,
  from: NodeId,
  at: NodeId,
  to: NodeId,
) -> Bool {
  is_pointed_for_everyone(plan, signage, place, Approach { from, at }, to)
    or plan.network.only_way_on(from, at) == to
}

// Someone who hasn't yet arrived may go on to `to`, if only by an arrow that others don't read.
pub spec fn anyone_may_go_to(
  plan: Plan,
  signage: Signage,
  place: NodeId,
  from: NodeId,
  at: NodeId,
  to: NodeId,
) -> Bool {
  at != place
    and (is_pointed(plan, signage, place, Approach { from, at }, to)
      or plan.network.only_way_on(from, at) == to)
}

// `walk` is the nodes that a visitor has passed since they first obeyed an arrow for `place`.
pub spec fn follows_arrows(
  plan: Plan,
  signage: Signage,
  place: NodeId,
  from: NodeId?,
  walk: [NodeId],
) -> Bool {
  walk.size >= 2
    and is_pointed(plan, signage, place, Approach { from, at: walk[0] }, walk[1])
    and every i in 2..walk.size {
      anyone_may_go_to(plan, signage, place, walk[i - 2], walk[i - 1], walk[i])
    }
}

pub spec fn is_walkable(plan: Plan, place: NodeId, from: NodeId, to: NodeId) -> Bool {
  plan.network.surface(from, to) is some(surface)
    and plan.network.places.get(place) is some(goal)
    and not (surface == :stairs and goal.is_step_free)
}

pub proof fn arrows_lead_there(
  plan: Plan,
  signage: Signage,
  place: NodeId,
  from: NodeId?,
  walk: [NodeId],
) {
  require is_signage_of(plan, signage) and follows_arrows(plan, signage, place, from, walk)

  // They never come back to where they've been, so no walk is longer than the site has nodes.
  claim every later in 0..walk.size {
    every earlier in 0..later { walk[earlier] != walk[later] }
  }

  // Until they've arrived, they always know which way to go next.
  claim walk[walk.size - 1] == place or any next: NodeId {
    everyone_is_led_to(plan, signage, place, walk[walk.size - 2], walk[walk.size - 1], next)
  }

  // They keep to the paths, and meet no stairs on the way to a step-free place.
  claim every i in 1..walk.size { is_walkable(plan, place, walk[i - 1], walk[i]) }

  prove every i in 1..walk.size {
    is_on_trail(signage, place, walk[i - 1], walk[i])
      and steps(signage, place, walk[i]) == steps(signage, place, walk[0]) - i
  } by {
    stays_on_trail(plan, signage, place, from, walk, i)
  }

  prove every i in 1..walk.size { is_walkable(plan, place, walk[i - 1], walk[i]) } by {
    trail_is_walkable(plan, signage, place, walk[i - 1], walk[i])
  }

  trail_goes_on(plan, signage, place, walk[walk.size - 2], walk[walk.size - 1])
}

// `way` is any way by which the place may be signed, from where the visitor first obeyed an arrow.
pub proof fn arrows_keep_off_marked_paths(
  plan: Plan,
  signage: Signage,
  place: NodeId,
  from: NodeId?,
  walk: [NodeId],
  way: [NodeId],
) {
  require is_signage_of(plan, signage) and follows_arrows(plan, signage, place, from, walk)
  require plan.network.places.get(place) is some(goal)
    and is_walk(plan.network, way, goal.is_step_free)
  require way[0] == walk[0] and way[way.size - 1] == place

  // The arrows take them along no more marked path than that way would.
  claim marked_along(plan.network, walk) <= marked_along(plan.network, way)

  // They never set foot on a marked path if that way has none.
  claim if is_unmarked(plan.network, way) { is_unmarked(plan.network, walk) }

  prove every i in 1..walk.size { is_on_trail(signage, place, walk[i - 1], walk[i]) } by {
    stays_on_trail(plan, signage, place, from, walk, i)
  }

  (routes, is_step_free) = (signage.routes[place], plan.network.places[place].is_step_free)
  route_has_no_more(plan.network, routes, is_step_free, walk)
  no_walk_has_less(plan.network, routes, is_step_free, way)
}

// At a face's own fork, each arrow means just one path, and it's the same for every reader.
pub proof fn arrows_are_clear(
  plan: Plan,
  signage: Signage,
  board: Int,
  line: Int,
  approach: Approach,
) {
  require is_signage_of(plan, signage)
  require 0 <= board < signage.boards.size and 0 <= line < signage.boards[board].lines.size

  spec face = signage.boards[board].face
  spec written = signage.boards[board].lines[line]

  require approach.at == face.fork and reads(plan, face, approach)

  claim signage.routes[written.place].next(face.fork) is some(next) and every to: NodeId {
    obeys(plan, face, written.arrow, approach, to) == (to == next)
  }

  own_fork_is_clear(plan, signage.routes[written.place], face, written.arrow, approach)
}

// When the list of unsigned decisions is empty, nobody is left guessing at a fork. Between any two
// places that `way` shows to be joined, there's a trip on which each choice that's in range has an
// arrow that the walker can read.
pub proof fn nobody_guesses(plan: Plan, survey: Survey, way: [NodeId]) {
  require is_survey_of(plan, survey) and survey.gaps.is_empty()
  require is_walk(plan.network, way, false)

  spec from = way[0]
  spec to = way[way.size - 1]

  require from != to and plan.network.places.has(from) and plan.network.places.has(to)

  claim any trip in survey.trips { is_guided(plan, survey.signage, from, to, trip.nodes) }

  if survey.trips.first_where(each => each.from == from and each.to == to) is some(trip) {
    signed_trip_is_guided(plan, survey.signage, trip, way)
  }
}

// `nodes` lead from one place to the other, and an arrow points to the next wherever there's a
// choice within the place's range.
pub spec fn is_guided(
  plan: Plan,
  signage: Signage,
  from: NodeId,
  to: NodeId,
  nodes: [NodeId],
) -> Bool {
  is_walk(plan.network, nodes, false)
    and nodes[0] == from
    and nodes[nodes.size - 1] == to
    and every step in 0..nodes.size - 1 {
      if plan.network.has_choice(approach_at(nodes, step).from, nodes[step])
          and is_in_range(plan.network, signage.routes[to], nodes[step]) {
        is_pointed_for_everyone(plan, signage, to, approach_at(nodes, step), nodes[step + 1])
      }
    }
}

// No face names a place twice.
pub proof fn named_once(signage: Signage, place: NodeId) {
  claim every board in signage.boards { board.lines.count(line => line.place == place) <= 1 }
}

// At a fork, main places come first, then the nearest, then the first name in the alphabet.
pub spec fn comes_before(signage: Signage, fork: NodeId, first: NodeId, second: NodeId) -> Bool {
  (a, b) = (signage.network.places[first], signage.network.places[second])
  (to_a, to_b) = (signage.routes[first].meters_from(fork), signage.routes[second].meters_from(fork))
  if a.is_main != b.is_main { return a.is_main }
  if to_a != to_b { return to_a < to_b }
  text_order.sort_key(a.name) < text_order.sort_key(b.name)
}

// No face has more lines than its limit. A place is left off for want of room only if the face has
// no free line, and names no place that comes after it.
pub proof fn faces_are_short(plan: Plan, signage: Signage, position: Int) {
  require is_signage_of(plan, signage) and 0 <= position < signage.boards.size

  spec board = signage.boards[position]
  spec limit = plan.signs[board.face.sign].own_limit else plan.line_limit

  claim if limit is :at_most(count) { board.lines.size <= count }
  claim every place, routes in signage.routes {
    if wants_room(signage, routes, board) {
      limit is :at_most(count) and board.lines.size == count and every line in board.lines {
        not comes_before(signage, board.face.fork, place, line.place)
      }
    }
  }

  prove every place, _ in signage.routes {
    if has_no_room(signage.network, signage.routes, board, place) {
      every line in board.lines {
        not comes_before(signage, board.face.fork, place, line.place)
      }
    }
  }
}

// No line shows more meters than its place's range.
pub proof fn named_within_range(signage: Signage, position: Int) {
  require 0 <= position < signage.boards.size
  claim every line in signage.boards[position].lines {
    if signage.network.places[line.place].range is some(range) {
      signage.meters(signage.boards[position], line) <= range
    }
  }
}
