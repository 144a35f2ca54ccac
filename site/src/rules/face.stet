// The faces of the signs, each with the walkers who can read it on the way into a fork.
import ./approach { Approach, approaches_to, chances_to_look, furthest_back, has_stairs_past }
import ./geometry { Bearing, Spot }
import ./legibility {
  anyone_can_read, could_be_for, everyone_can_read, heading_on, is_legible, is_way_in, may_head,
  remembered_since,
}
import ./nearby_forks { fork_served, forks_in_reach }
import ./network { Network, NodeId }
import ./plan { Plan, SignId }
import ./sign { Side, Sign, Walker, is_in_front }

// A pace is a meter, and it takes this many to read a sign without stopping.
pub const paces_to_read = 3

// The walkers on one approach can read a face from `spots`, and may take "ahead" to mean any of
// `headings`. There are several if the path bends between there and the fork. It's read by
// everyone if that includes those who set out from the last place on the way.
pub data Reading {
  approach: Approach,
  headings: List<Bearing>,
  spots: List<Spot>,
  is_read_by_everyone: Bool = true,
  has_stairs_past_sign: Bool = false,
}

pub fn Reading.has_everyone_on(self, approach: Approach) -> Bool {
  @approach == approach and @is_read_by_everyone
}

// `readings` are on the way into the fork that the face serves. `stray_readings` are on the way
// into other forks, where a walker could take the face to be for that one.
pub data Face {
  sign: SignId,
  side: Side,
  fork: NodeId,
  readings: List<Reading>,
  stray_readings: List<Reading> = [],
}

// A face signs a way into its own fork if everyone who comes that way reads it.
pub fn Face.signs_way_in(self, approach: Approach) -> Bool {
  claim result
    == (@fork == approach.at
      and any reading in @readings { reading.approach == approach and reading.is_read_by_everyone })

  @fork == approach.at and @readings.any(reading => reading.has_everyone_on(approach))
}

pub fn Face.signs_any_way_in(self) -> Bool { @readings.any(reading => reading.is_read_by_everyone) }

// A face that's read only before the last place on a way in has readers, and yet signs nothing.
pub fn Face.has_readers(self) -> Bool { not @readings.is_empty() }

pub spec fn is_from_the_front(reading: Reading, sign: Sign, side: Side) -> Bool {
  reading.spots.size > 0 and every spot in reading.spots { is_in_front(sign, side, spot) }
}

// The walkers can read the face, and the reading has their own headings and spots.
pub spec fn is_true_reading(plan: Plan, sign: Sign, side: Side, reading: Reading) -> Bool {
  opaque

  since = remembered_since(plan.network, reading.approach)
  walkers = chances_to_look(plan.network, reading.approach, sign, since)
  anyone_can_read(plan, sign, side, reading.approach)
    and reading.is_read_by_everyone == everyone_can_read(plan, sign, side, reading.approach)
    and reading.headings.has(heading_on(plan.network, reading.approach, sign))
    and (every heading: Bearing {
      reading.headings.has(heading) == may_head(plan, sign, side, reading.approach, heading)
    })
    and is_from_the_front(reading, sign, side)
    and every spot in reading.spots {
      any walker in walkers {
        identical(walker.at, spot) and is_legible(sign, side, walker, plan.areas)
      }
    }
}

fn headings_of(readers: [Walker], at_the_fork: Bearing) -> List<Bearing> {
  claim every heading: Bearing {
    result.has(heading)
      == (heading == at_the_fork or any reader in readers { reader.heading == heading })
  }

  var headings: List<Bearing> = [at_the_fork]
  for reader in readers { headings.push_unique(reader.heading) }

  headings
}

fn reading_on(plan: Plan, approach: Approach, sign: Sign, side: Side) -> Reading? {
  proved require is_way_in(plan.network, approach)
  claim (result is not none) == anyone_can_read(plan, sign, side, approach)
  claim if result is some(reading) {
    reading.approach == approach and is_true_reading(plan, sign, side, reading)
  }

  walkers = chances_to_look(plan.network, approach, sign, furthest_back(plan.network, approach))
  readers = walkers.filter(walker => sign.sight(side, walker, plan.areas) == :readable)
  needed = if approach.from is none { 1 } else { paces_to_read }
  if readers.size < needed { return none }
  at_the_fork = match approach.from {
    some(from) => plan.network.heading_in(from, approach.at)
    none => walkers[0].heading
  }

  headings = headings_of(readers, at_the_fork)
  prove every heading: Bearing {
    headings.has(heading) == may_head(plan, sign, side, approach, heading)
  }

  from_last_place = chances_to_look(plan.network, approach, sign, :last_place)
  late_looks = from_last_place.count(walker => sign.sight(side, walker, plan.areas) == :readable)
  Reading {
    approach,
    headings,
    spots: readers.map(reader => reader.at),
    is_read_by_everyone: late_looks >= needed,
    has_stairs_past_sign: has_stairs_past(plan.network, approach, sign, walkers.size),
  }
}

pub spec fn is_listed(readings: [Reading], approach: Approach) -> Bool {
  any reading in readings { reading.approach == approach }
}

// Who can read one side of a sign on the ways into a fork. The sign needn't be in the plan yet.
pub fn readings_into(plan: Plan, fork: NodeId, sign: Sign, side: Side) -> List<Reading> {
  claim every reading in result {
    reading.approach.at == fork and is_true_reading(plan, sign, side, reading)
  }

  claim every approach: Approach {
    if approach.at == fork and anyone_can_read(plan, sign, side, approach) {
      is_listed(result, approach)
    }
  }

  approaches = approaches_to(plan.network, fork)
  var readings = List<Reading>()
  for i, approach in approaches {
    invariant every done in approaches[..i] {
      if anyone_can_read(plan, sign, side, done) { is_listed(readings, done) }
    }

    if reading_on(plan, approach, sign, side) is some(reading) { readings.push(reading) }
  }

  readings
}

fn readings_at(plan: Plan, forks: [NodeId], sign: Sign, side: Side) -> List<Reading> {
  claim every reading in result {
    forks.has(reading.approach.at) and is_true_reading(plan, sign, side, reading)
  }

  claim every approach: Approach {
    if forks.has(approach.at) and anyone_can_read(plan, sign, side, approach) {
      is_listed(result, approach)
    }
  }

  var readings = List<Reading>()
  for fork in forks { readings += readings_into(plan, fork, sign, side) }

  readings
}

// A sign that's seen from behind doesn't count: whoever reads a face is in front of it, and the
// back of a one-sided sign isn't a face at all.
pub spec fn is_never_read_from_behind(face: Face, sign: Sign) -> Bool {
  (face.side == :front or sign.is_two_sided)
    and every reading in face.readings { is_from_the_front(reading, sign, face.side) }
}

// A face lists all those who can read it before a fork that it could be for, and nobody else.
pub spec fn lists_its_readers(plan: Plan, sign: Sign, face: Face) -> Bool {
  (every reading in face.readings {
    reading.approach.at == face.fork and is_true_reading(plan, sign, face.side, reading)
  })
    and (every stray in face.stray_readings { is_true_reading(plan, sign, face.side, stray) })
    and (every approach: Approach {
      if anyone_can_read(plan, sign, face.side, approach)
          and could_be_for(plan.network, sign, approach.at) {
        is_listed(
          if approach.at == face.fork { face.readings } else { face.stray_readings },
          approach,
        )
      }
    })
}

pub spec fn is_face_of(plan: Plan, sign: Sign, face: Face) -> Bool {
  opaque

  fork_served(plan.network, sign) == face.fork
    and is_never_read_from_behind(face, sign)
    and lists_its_readers(plan, sign, face)
}

// If a sign is within 12 m of a fork, each side that has writing is among the faces.
pub spec fn has_every_side(network: Network, id: SignId, sign: Sign, faces: [Face]) -> Bool {
  if fork_served(network, sign) is none { return true }
  (any face in faces { face.sign == id and face.side == :front })
    and (not sign.is_two_sided or any face in faces { face.sign == id and face.side == :back })
}

// A sign that serves no fork has no faces.
pub fn faces_of(plan: Plan, id: SignId, sign: Sign) -> List<Face> {
  claim every face in result { face.sign == id and is_face_of(plan, sign, face) }
  claim has_every_side(plan.network, id, sign, result)

  fork = fork_served(plan.network, sign) else return []
  others = forks_in_reach(plan.network, sign).filter(node => node != fork)
  prove every node: NodeId {
    if could_be_for(plan.network, sign, node) { node == fork or others.has(node) }
  }

  sign.sides().map(side => Face {
    sign: id,
    side,
    fork,
    readings: readings_into(plan, fork, sign, side),
    stray_readings: readings_at(plan, others, sign, side),
  })
}

pub fn all_faces(plan: Plan) -> List<Face> {
  claim every face in result {
    plan.signs.get(face.sign) is some(sign) and is_face_of(plan, sign, face)
  }

  claim every id, sign in plan.signs { has_every_side(plan.network, id, sign, result) }

  var faces = List<Face>()
  for id, sign in plan.signs { faces += faces_of(plan, id, sign) }

  faces
}
