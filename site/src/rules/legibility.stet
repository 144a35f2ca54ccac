// README.md's rule for who can read a face, with its own numbers. The code is proved to follow it.
import ./approach { Approach, Since, chances_to_look }
import ./area { Area }
import ./geometry { Bearing, Segment, angle_between }
import ./network { Network, NodeId }
import ./plan { Plan }
import ./sign { Side, Sign, Walker }

pub spec fn reach_of(sign: Sign) -> F64 { F64(300 * sign.letter_mm) / 1000.0 }

// A face is within 45° of square on, within 45° of the walker's heading, in reach, and not hidden.
pub spec fn is_legible(sign: Sign, side: Side, walker: Walker, areas: [Area]) -> Bool {
  opaque

  post = sign.at.spot()
  angle_between(sign.facing_of(side), post.bearing_to(walker.at)) <= 45
    and angle_between(walker.heading, walker.at.bearing_to(post)) <= 45
    and walker.at.distance_to(post) <= reach_of(sign)
    and every area in areas { not area.hides(Segment { from: walker.at, to: post }) }
}

// Someone can come to a node along any of its paths, or set out from it if it's a place.
pub spec fn is_way_in(network: Network, approach: Approach) -> Bool {
  match approach.from {
    some(from) => network.surface(approach.at, from) is not none
    none => network.places.has(approach.at)
  }
}

// Which way "straight on" is at a fork. Someone who's setting out has turned to look at the sign.
pub spec fn heading_on(network: Network, approach: Approach, sign: Sign) -> Bearing {
  match approach.from {
    some(from) => network.heading_in(from, approach.at)
    none => network.spot(approach.at).bearing_to(sign.at.spot())
  }
}

// A walker keeps in mind what they've read since their last choice. If they're only coming to pass
// a place, that doesn't go back past the place before.
pub spec fn remembered_since(network: Network, approach: Approach) -> Since {
  only_passes = approach.from is some(from)
    and network.places.has(approach.at)
    and network.only_way_on(from, approach.at) is not none
  if only_passes { :last_place } else { :last_choice }
}

// A reader may take "straight on" to be that way, or the way that they're going as they read.
pub spec fn may_head(
  plan: Plan,
  sign: Sign,
  side: Side,
  approach: Approach,
  heading: Bearing,
) -> Bool {
  opaque

  since = remembered_since(plan.network, approach)
  heading == heading_on(plan.network, approach, sign)
    or any walker in chances_to_look(plan.network, approach, sign, since) {
      walker.heading == heading and is_legible(sign, side, walker, plan.areas)
    }
}

// One straight part of an approach, which ends `passed` meters before the fork.
pub data Leg { start: NodeId, end: NodeId, passed: F64 }

// The walker who's `pace` meters before a fork, if they're on this leg or an earlier one. An
// approach goes back to their last choice, or the place that they set out from, or to where it's
// more than 45° off its final heading, apart from a jog in its last 3 m.
pub spec fn walker_on(
  network: Network,
  since: Since,
  final_heading: Bearing,
  leg: Leg,
  pace: Int,
  legs_left: Int,
) -> Walker? {
  decreases legs_left

  if legs_left <= 0 or network.surface(leg.end, leg.start) is none { return none }
  path = network.segment(leg.start, leg.end)
  passed = leg.passed + path.length()
  is_round_a_bend = passed >= 3.0 and angle_between(path.bearing(), final_heading) > 45
  if path.length() == 0.0 or is_round_a_bend { return none }
  if 1 <= pace <= passed.to_int_clamped(0, 72) {
    return Walker {
      at: path.at(1.0 - (F64(pace) - leg.passed) / path.length()),
      heading: path.bearing(),
    }
  }

  if since == :last_place and network.places.has(leg.start) { return none }
  start = try network.only_way_on(leg.end, leg.start)
  walker_on(
    network,
    since,
    final_heading,
    Leg { start, end: leg.start, passed },
    pace,
    legs_left - 1,
  )
}

pub spec fn walker_before(
  network: Network,
  since: Since,
  from: NodeId,
  fork: NodeId,
  pace: Int,
) -> Walker? {
  walker_on(
    network,
    since,
    network.heading_in(from, fork),
    Leg { start: from, end: fork, passed: 0.0 },
    pace,
    72,
  )
}

// There's a walker at each whole meter of an approach, up to 72 m, or one who stands at the fork.
pub spec fn are_walkers_on(
  network: Network,
  approach: Approach,
  sign: Sign,
  since: Since,
  walkers: [Walker],
) -> Bool {
  match approach.from {
    some(from) => walkers.size <= 72 and every pace in 1..=72 {
      identical(walkers.get(pace - 1), walker_before(network, since, from, approach.at, pace))
    }
    none => if network.nodes[approach.at] == sign.at {
      walkers.is_empty()
    } else {
      walkers.size == 1 and identical(walkers[0], Walker {
        at: network.spot(approach.at),
        heading: heading_on(network, approach, sign),
      })
    }
  }
}

// It takes three paces to read a face, or one look for someone who's standing still.
spec fn can_read(plan: Plan, sign: Sign, side: Side, approach: Approach, since: Since) -> Bool {
  opaque

  if not is_way_in(plan.network, approach) { return false }
  walkers = chances_to_look(plan.network, approach, sign, since)
  needed = if approach.from is none { 1 } else { 3 }
  walkers.count(walker => is_legible(sign, side, walker, plan.areas)) >= needed
}

// Someone who comes this way can read the face, if only before a place that they pass.
pub spec fn anyone_can_read(plan: Plan, sign: Sign, side: Side, approach: Approach) -> Bool {
  can_read(plan, sign, side, approach, remembered_since(plan.network, approach))
}

// Even someone who sets out from the last place on the way can read it.
pub spec fn everyone_can_read(plan: Plan, sign: Sign, side: Side, approach: Approach) -> Bool {
  can_read(plan, sign, side, approach, :last_place)
}

pub spec fn is_fork_within(network: Network, sign: Sign, node: NodeId, meters: F64) -> Bool {
  network.nodes.has(node)
    and network.is_fork(node)
    and network.spot(node).distance_to(sign.at.spot()) <= meters
}

// A walker could take a sign to be for any fork that's within 12 m of it, or its letters' reach.
pub spec fn could_be_for(network: Network, sign: Sign, node: NodeId) -> Bool {
  is_fork_within(network, sign, node, 12.0) or is_fork_within(network, sign, node, reach_of(sign))
}
