// The ways into a fork, paced out a meter at a time.
import ./geometry { angle_between }
import ./legibility { Leg, are_walkers_on, is_way_in, remembered_since, walker_before, walker_on }
import ./network { Network, NodeId, jog_length }
import ./sign { Sign, Walker }

// Nothing can be read from further back than this.
const max_paces = 72

// An arrow that was read before a sharper bend than this would point the wrong way at the fork.
const max_bend = 45

// Coming to the node `at` along the path from `from`, which is none for a trip that starts there.
pub data Approach { from: NodeId?, at: NodeId }

// How far back an approach goes. Someone who passes a place with two paths has no choice there, and
// keeps in mind what they've read. Someone who sets out from it has read nothing.
pub type Since = last_choice | last_place

// The furthest back that anyone on an approach has read. What's read before a place is kept for a
// choice, and not for the next place that's only passed.
pub fn furthest_back(network: Network, approach: Approach) -> Since {
  claim result == remembered_since(network, approach)

  from = approach.from else return :last_choice
  is_passing =
    network.places.has(approach.at) and network.only_way_on(from, approach.at) is not none
  if is_passing { :last_place } else { :last_choice }
}

pub fn approaches_to(network: Network, fork: NodeId) -> List<Approach> {
  claim every approach: Approach {
    result.has(approach) == (approach.at == fork and is_way_in(network, approach))
  }

  var approaches = network.neighbors(fork).map(from => Approach { from, at: fork })
  if network.places.has(fork) { approaches.push(Approach { from: none, at: fork }) }
  approaches
}

// A walker at each pace before the node `to`, nearest first. They stop at any sharp bend.
fn paces_before(network: Network, from: NodeId, to: NodeId, since: Since) -> List<Walker> {
  require network.surface(to, from) is not none
  claim result.size <= 72
  claim every i, walker in result {
    identical(walker_before(network, since, from, to, i + 1), some(walker))
  }

  claim every pace in result.size + 1..=72 { walker_before(network, since, from, to, pace) is none }

  final_heading = network.heading_in(from, to)
  var paces = List<Walker>(), start = from, end = to, passed = 0.0

  // No leg is shorter than a pace.
  for legs in 0..max_paces {
    invariant paces.size <= 72 and network.surface(end, start) is not none
    invariant every i, walker in paces {
      identical(walker_before(network, since, from, to, i + 1), some(walker))
    }

    invariant every pace in paces.size + 1..=72 {
      identical(
        walker_before(network, since, from, to, pace),
        walker_on(network, since, final_heading, Leg { start, end, passed }, pace, 72 - legs),
      )
    }

    leg = network.segment(start, end)
    (heading, length) = (leg.bearing(), leg.length())
    is_round_a_bend =
      passed + length >= jog_length and angle_between(heading, final_heading) > max_bend
    if length == 0.0 or is_round_a_bend { return paces }
    last = (passed + length).to_int_clamped(0, max_paces)
    while paces.size < last {
      paces.push(Walker { at: leg.at(1.0 - (F64(paces.size + 1) - passed) / length), heading })
    }

    if paces.size == max_paces or (since == :last_place and network.places.has(start)) {
      return paces
    }

    (start, end, passed) =
      (network.only_way_on(end, start) else return paces, start, passed + length)
  }

  paces
}

// Each chance to look at a sign on an approach. Someone who's setting out turns to look at it.
pub fn chances_to_look(
  network: Network,
  approach: Approach,
  sign: Sign,
  since: Since,
) -> List<Walker> {
  claim if is_way_in(network, approach) { are_walkers_on(network, approach, sign, since, result) }

  if approach.from is some(from) { return paces_before(network, from, approach.at, since) }
  if network.nodes[approach.at] == sign.at { return [] }
  at = network.spot(approach.at)
  [Walker { at, heading: at.bearing_to(sign.at.spot()) }]
}

// Whether there are stairs between a fork and the spot that's nearest to a sign, on the last
// `meters` of the way in. A post that's level with their end has them behind it.
pub fn has_stairs_past(network: Network, approach: Approach, sign: Sign, meters: Size) -> Bool {
  var start = approach.from else return false, end = approach.at, passed = 0.0
  post = sign.at.spot()
  var nearest = network.spot(end).distance_to(post), has_met_stairs = false, has_stairs = false
  loop {
    leg = network.segment(end, start)
    if network.surface(start, end) == :stairs { has_met_stairs = true }
    if leg.distance_to(post) < nearest {
      (nearest, has_stairs) = (leg.distance_to(post), has_met_stairs)
    }

    passed += leg.length()
    if passed >= F64(meters) { return has_stairs }
    (start, end) = (network.only_way_on(end, start) else return has_stairs, start)
  }
}
