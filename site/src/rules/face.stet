// Which fork each sign serves, and which of the walkers who come to a fork can read it.
import ./geometry { Bearing, Spot, angle_between }
import ./network { Network, NodeId }
import ./plan { Plan, SignId }
import ./sign { Side, Sign, Walker, is_in_front }

// A sign serves the nearest fork, if that's within this many meters.
pub const max_setback = 12.0

// A pace is a meter, and it takes this many to read a sign without stopping.
pub const paces_to_read = 3

// Nothing can be read from further back than this.
const max_paces = 72

// An arrow that was read before a sharper bend than this would point the wrong way at the fork.
const max_bend = 45

// Coming to the node `at` along the path from `from`, which is none for a trip that starts there.
pub data Approach { from: NodeId?, at: NodeId }

// The walkers on one approach can read a face from `spots`, and take "ahead" to mean `heading`.
pub data Reading { approach: Approach, heading: Bearing, spots: List<Spot> }

// `readings` are on the way into the fork that the face serves. `stray_readings` are on the way
// into other forks, where a walker could take the face to be for that one.
pub data Face {
  sign: SignId,
  side: Side,
  fork: NodeId,
  readings: List<Reading>,
  stray_readings: List<Reading> = [],
}

pub fn Face.is_read_on(self, approach: Approach) -> Bool {
  @fork == approach.at and @readings.any(reading => reading.approach == approach)
}

fn forks_within(network: Network, post: Spot, meters: F64) -> List<NodeId> {
  near = network.nodes.keys().filter(node => network.spot(node).distance_to(post) <= meters)
  near.filter(node => network.is_fork(node))
}

pub fn fork_served(network: Network, sign: Sign) -> NodeId? {
  post = sign.at.spot()
  forks_within(network, post, max_setback).min_by(node => network.spot(node).distance_to(post))
}

// A walker at each pace before the node `to`, nearest first, back to the last fork or sharp bend.
fn paces_before(network: Network, from: NodeId, to: NodeId) -> List<Walker> {
  final_heading = network.bearing(from, to)
  var paces = List<Walker>(), start = from, end = to, behind = 1.0
  loop {
    leg = network.segment(start, end)
    (heading, length) = (leg.bearing(), leg.length())
    if length == 0.0 or angle_between(heading, final_heading) > max_bend { return paces }
    while behind <= length and paces.size < max_paces {
      paces.push(Walker { at: leg.at(1.0 - behind / length), heading })
      behind += 1.0
    }

    if paces.size >= max_paces or network.is_fork(start) { return paces }
    behind -= length
    (start, end) = (network.only_way_on(end, start) else return paces, start)
  }
}

// Each chance to look at a sign on an approach. Someone who's setting out turns to look at it.
pub fn chances_to_look(network: Network, approach: Approach, sign: Sign) -> List<Walker> {
  if approach.from is some(from) { return paces_before(network, from, approach.at) }
  if network.nodes[approach.at] == sign.at { return [] }
  at = network.spot(approach.at)
  [Walker { at, heading: at.bearing_to(sign.at.spot()) }]
}

pub spec fn is_from_the_front(reading: Reading, sign: Sign, side: Side) -> Bool {
  reading.spots.size > 0 and every spot in reading.spots { is_in_front(sign, side, spot) }
}

fn reading_on(plan: Plan, approach: Approach, sign: Sign, side: Side) -> Reading? {
  claim if result is some(reading) { is_from_the_front(reading, sign, side) }

  walkers = chances_to_look(plan.network, approach, sign)
  readers = walkers.filter(walker => sign.sight(side, walker, plan.areas) == :readable)
  needed = if approach.from is none { 1 } else { paces_to_read }
  if readers.size < needed { return none }
  Reading { approach, heading: walkers[0].heading, spots: readers.map(reader => reader.at) }
}

fn approaches_to(network: Network, fork: NodeId) -> List<Approach> {
  var approaches = network.neighbors(fork).map(from => Approach { from, at: fork })
  if network.places.has(fork) { approaches.push(Approach { from: none, at: fork }) }
  approaches
}

fn readings_at(plan: Plan, forks: [NodeId], sign: Sign, side: Side) -> List<Reading> {
  approaches = forks.flat_map(fork => approaches_to(plan.network, fork))
  approaches.filter_map(approach => reading_on(plan, approach, sign, side))
}

// A sign that's seen from behind doesn't count: whoever reads a face is in front of it, and the
// back of a one-sided sign isn't a face at all.
pub spec fn is_never_read_from_behind(face: Face, sign: Sign) -> Bool {
  (face.side == :front or sign.is_two_sided)
    and every reading in face.readings { is_from_the_front(reading, sign, face.side) }
}

// A sign that serves no fork has no faces.
pub fn faces_of(plan: Plan, id: SignId, sign: Sign) -> List<Face> {
  claim every face in result { face.sign == id and is_never_read_from_behind(face, sign) }

  fork = fork_served(plan.network, sign) else return []
  near = forks_within(plan.network, sign.at.spot(), max(max_setback, sign.reach()))
  others = near.filter(node => node != fork)
  sign.sides().map(side => Face {
    sign: id,
    side,
    fork,
    readings: readings_at(plan, [fork], sign, side),
    stray_readings: readings_at(plan, others, sign, side),
  })
}

pub fn all_faces(plan: Plan) -> List<Face> {
  claim every face in result {
    plan.signs.get(face.sign) is some(sign) and is_never_read_from_behind(face, sign)
  }

  var faces = List<Face>()
  for id, sign in plan.signs { faces += faces_of(plan, id, sign) }
  faces
}
