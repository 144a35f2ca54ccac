// The proof of the promises: an arrow puts a visitor on an unbroken trail, and no step leaves it.
part of promises

spec fn steps(signage: Signage, place: NodeId, node: NodeId) -> Int {
  signage.routes.get(place)?.steps_from(node) else 0
}

// They're on the route, and they'll arrive or read another arrow before they have to choose.
spec fn is_on_trail(signage: Signage, place: NodeId, from: NodeId, at: NodeId) -> Bool {
  signage.routes.has(place)
    and signage.routes[place].next(from) == at
    and is_unbroken(signage.network, signage.routes[place], signage.boards, from)
}

spec fn is_drafted(plan: Plan, routes: Routes, face: Face, arrow: Arrow) -> Bool {
  plan.signs.get(face.sign) is some(sign)
    and is_face_of(plan, sign, face)
    and draft_arrow(plan.network, routes, face) == arrow
}

proof fn own_fork_is_clear(
  plan: Plan,
  routes: Routes,
  face: Face,
  arrow: Arrow,
  approach: Approach,
) {
  require is_drafted(plan, routes, face, arrow)
  require approach.at == face.fork and reads(plan, face, approach)
  claim routes.next(face.fork) is some(next) and obeys(plan, face, arrow, approach, next)
  claim routes.next(face.fork) is some(next)
    and every to: NodeId { obeys(plan, face, arrow, approach, to) == (to == next) }

  prove is_listed(face.readings, approach)

  if face.readings.first_where(each => each.approach == approach) is some(reading) {
    prove is_true_reading(plan, plan.signs[face.sign], face.side, reading)
    prove every heading: Bearing {
      reading.headings.has(heading)
        == may_head(plan, plan.signs[face.sign], face.side, approach, heading)
    }

    prove reading.headings.has(heading_on(plan.network, approach, plan.signs[face.sign]))
    prove every heading in reading.headings {
      follow(plan.network, face.fork, heading, arrow) == routes.next(face.fork)
    }

    prove every heading in reading.headings {
      every to: NodeId {
        may_take(plan.network, face.fork, heading, arrow, to) == (routes.next(face.fork) == to)
      }
    }
  }
}

proof fn other_fork_is_safe(
  plan: Plan,
  routes: Routes,
  face: Face,
  arrow: Arrow,
  approach: Approach,
  to: NodeId,
) {
  require is_drafted(plan, routes, face, arrow)
  require approach.at != face.fork
    and approach.at != routes.goal
    and obeys(plan, face, arrow, approach, to)
  claim routes.next(approach.at) == to and shares_trail(plan.network, routes, face, approach.at)

  prove is_listed(face.stray_readings, approach)

  if face.stray_readings.first_where(each => each.approach == approach) is some(stray) {
    prove is_true_reading(plan, plan.signs[face.sign], face.side, stray)
  }
}

proof fn trail_from_later_node(signage: Signage, place: NodeId, from: NodeId, later: NodeId) {
  require signage.routes.has(place)
  require is_unbroken(signage.network, signage.routes[place], signage.boards, from)
  require signage.routes[place].passes(from, later) and later != place
  claim is_unbroken(signage.network, signage.routes[place], signage.boards, later)
  decreases steps(signage, place, from)

  if signage.routes[place].next(from) is some(next) and next != later {
    trail_from_later_node(signage, place, next, later)
  }
}

proof fn line_joins_trail(
  plan: Plan,
  signage: Signage,
  board: Int,
  line: Line,
  approach: Approach,
  to: NodeId,
) {
  require is_signage_of(plan, signage) and 0 <= board < signage.boards.size
  require signage.boards[board].lines.has(line)
  require approach.at != line.place
    and obeys(plan, signage.boards[board].face, line.arrow, approach, to)
  claim is_on_trail(signage, line.place, approach.at, to)

  (network, routes, face) =
    (signage.network, signage.routes[line.place], signage.boards[board].face)
  prove wanted_arrow(network, routes, signage.boards, face) == line.arrow
  if approach.at == face.fork {
    own_fork_is_clear(plan, routes, face, line.arrow, approach)
  } else {
    other_fork_is_safe(plan, routes, face, line.arrow, approach, to)
    if next_stop(network, routes, approach.at) is some(stop)
        and stop.at != line.place
        and not face.signs_way_in(stop) {
      // The other fork is further along this face's own trail, so it's unbroken from there too.
      trail_from_later_node(signage, line.place, face.fork, approach.at)
    }
  }
}

proof fn arrow_joins_trail(
  plan: Plan,
  signage: Signage,
  place: NodeId,
  approach: Approach,
  to: NodeId,
) {
  require is_signage_of(plan, signage)
  claim if is_pointed(plan, signage, place, approach, to) {
    is_on_trail(signage, place, approach.at, to)
  }

  prove every i, board in signage.boards {
    every line in board.lines {
      if approach.at != place
          and line.place == place
          and obeys(plan, board.face, line.arrow, approach, to) {
        is_on_trail(signage, place, approach.at, to)
      }
    }
  } by {
    line_joins_trail(plan, signage, i, line, approach, to)
  }
}

proof fn step_keeps_to_trail(
  plan: Plan,
  signage: Signage,
  place: NodeId,
  from: NodeId,
  at: NodeId,
  to: NodeId,
) {
  require is_signage_of(plan, signage)
  require is_on_trail(signage, place, from, at)
    and anyone_may_go_to(plan, signage, place, from, at, to)
  claim is_on_trail(signage, place, at, to)

  arrow_joins_trail(plan, signage, place, Approach { from, at }, to)
}

proof fn stays_on_trail(
  plan: Plan,
  signage: Signage,
  place: NodeId,
  from: NodeId?,
  walk: [NodeId],
  i: Int,
) {
  require is_signage_of(plan, signage)
  require follows_arrows(plan, signage, place, from, walk) and 1 <= i < walk.size
  claim is_on_trail(signage, place, walk[i - 1], walk[i])
  claim steps(signage, place, walk[i]) == steps(signage, place, walk[0]) - i

  if i == 1 {
    arrow_joins_trail(plan, signage, place, Approach { from, at: walk[0] }, walk[1])
  } else {
    stays_on_trail(plan, signage, place, from, walk, i - 1)
    step_keeps_to_trail(plan, signage, place, walk[i - 2], walk[i - 1], walk[i])
  }
}

proof fn named_place_is_pointed(plan: Plan, signage: Signage, place: NodeId, approach: Approach) {
  require is_signage_of(plan, signage) and is_named_on(signage.boards, place, approach)
  claim signage.routes.get(place)?.next(approach.at) is some(next)
    and is_pointed_for_everyone(plan, signage, place, approach, next)

  if signage.boards.find_where(
    board => board.face.signs_way_in(approach) and board.lines.any(line => line.place == place)
  ) is some(i) and signage.boards[i].lines.first_where(line => line.place == place) is some(line) {
    (routes, face) = (signage.routes[place], signage.boards[i].face)
    prove wanted_arrow(signage.network, routes, signage.boards, face) == line.arrow
    prove is_face_of(plan, plan.signs[face.sign], face)
    prove reads(plan, face, approach)
    prove everyone_can_read(plan, plan.signs[face.sign], face.side, approach)
    own_fork_is_clear(plan, routes, face, line.arrow, approach)
    prove routes.next(approach.at) is some(next)
      and obeys(plan, signage.boards[i].face, line.arrow, approach, next)
  }
}

proof fn trail_goes_on(plan: Plan, signage: Signage, place: NodeId, from: NodeId, at: NodeId) {
  require is_signage_of(plan, signage) and is_on_trail(signage, place, from, at)
  claim at == place
    or (signage.routes[place].next(at) is some(next)
      and everyone_is_led_to(plan, signage, place, from, at, next))

  if at != place and signage.network.only_way_on(from, at) is none {
    named_place_is_pointed(plan, signage, place, Approach { from, at })
  }
}

proof fn trail_is_walkable(plan: Plan, signage: Signage, place: NodeId, from: NodeId, at: NodeId) {
  require is_signage_of(plan, signage) and is_on_trail(signage, place, from, at)
  claim is_walkable(plan, place, from, at)
}

proof fn signed_step_is_pointed(plan: Plan, signage: Signage, trip: Trip, step: Int) {
  require is_signage_of(plan, signage) and is_judged(signage, trip) and trip.guesses() == 0
  require keeps_to_route(signage, trip.to, trip.nodes) and 0 <= step < trip.nodes.size - 1

  spec approach = approach_at(trip.nodes, step)

  require plan.network.has_choice(approach.from, approach.at)
  require is_in_range(plan.network, signage.routes[trip.to], approach.at)

  claim is_pointed_for_everyone(plan, signage, trip.to, approach, trip.nodes[step + 1])

  named_place_is_pointed(plan, signage, trip.to, approach)
}

proof fn signed_trip_is_guided(plan: Plan, signage: Signage, trip: Trip, way: [NodeId]) {
  require is_signage_of(plan, signage) and is_true_trip(signage, trip) and trip.guesses() == 0
  require is_walk(plan.network, way, false) and way[0] == trip.from and way[way.size - 1] == trip.to
  claim is_guided(plan, signage, trip.from, trip.to, trip.nodes)

  prove every step in 0..trip.nodes.size - 1 {
    if plan.network.has_choice(approach_at(trip.nodes, step).from, trip.nodes[step])
        and is_in_range(plan.network, signage.routes[trip.to], trip.nodes[step]) {
      is_pointed_for_everyone(
        plan,
        signage,
        trip.to,
        approach_at(trip.nodes, step),
        trip.nodes[step + 1],
      )
    }
  } by {
    signed_step_is_pointed(plan, signage, trip, step)
  }
}
