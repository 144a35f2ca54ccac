// The eight arrows, which path a walker takes on seeing one, and which one to paint.
import ./face { Face }
import ./geometry { Bearing, angle_between, turned }
import ./network { Network, NodeId }

// They're in the order that a face lists them. `turn` is clockwise from the walker's heading.
pub table Arrow | turn: Int | label: Str    | glyph: Str {
  ahead         | 0         | "straight on" | "↑"
  bear_left     | -45       | "bear left"   | "↖"
  left          | -90       | "left"        | "←"
  sharp_left    | -135      | "sharp left"  | "↙"
  bear_right    | 45        | "bear right"  | "↗"
  right         | 90        | "right"       | "→"
  sharp_right   | 135       | "sharp right" | "↘"
  back          | 180       | "turn round"  | "↓"
}

// An arrow means a path that's within this many degrees of where it points.
const max_miss = 45

// Every other path has to be at least this many degrees further off.
const min_lead = 15

fn miss(network: Network, fork: NodeId, exit: NodeId, heading: Bearing, arrow: Arrow) -> Int {
  angle_between(turned(heading, arrow.turn), network.heading_out(fork, exit))
}

// How many degrees a path is from where an arrow points.
pub spec fn degrees_off(
  network: Network,
  fork: NodeId,
  heading: Bearing,
  arrow: Arrow,
  exit: NodeId,
) -> Int {
  if network.surface(fork, exit) is none { return 180 }
  angle_between(turned(heading, arrow.turn), network.heading_out(fork, exit))
}

// Someone who obeys an arrow may take any path that's within 45° of it, unless another is at least
// 15° nearer.
pub spec fn may_take(
  network: Network,
  fork: NodeId,
  heading: Bearing,
  arrow: Arrow,
  exit: NodeId,
) -> Bool {
  opaque

  network.surface(fork, exit) is not none
    and degrees_off(network, fork, heading, arrow, exit) <= 45
    and every other in network.neighbors(fork) {
      degrees_off(network, fork, heading, arrow, other) + 15
        > degrees_off(network, fork, heading, arrow, exit)
    }
}

// The node that a walker makes for on seeing an arrow, or none if it leaves them unsure.
pub fn follow(network: Network, fork: NodeId, heading: Bearing, arrow: Arrow) -> NodeId? {
  claim if result is some(exit) { may_take(network, fork, heading, arrow, exit) }
  claim if result is some(exit) {
    every other: NodeId {
      may_take(network, fork, heading, arrow, other) == (other == exit)
    }
  }

  exits = network.neighbors(fork)
  nearest = try exits.min_by(exit => miss(network, fork, exit, heading, arrow))
  least = miss(network, fork, nearest, heading, arrow)
  has_rival = exits.any(
    exit => exit != nearest and miss(network, fork, exit, heading, arrow) < least + min_lead
  )
  if least <= max_miss and not has_rival { nearest } else { none }
}

// Whether an arrow could be taken to mean any of a fork's paths.
pub fn points_to_a_path(network: Network, fork: NodeId, heading: Bearing, arrow: Arrow) -> Bool {
  claim every exit: NodeId {
    if may_take(network, fork, heading, arrow, exit) { result }
  }

  network.neighbors(fork).any(exit => miss(network, fork, exit, heading, arrow) <= max_miss)
}

// An arrow sends every reader of a face toward `exit`, whichever way they take to be ahead.
pub spec fn sends_readers(network: Network, face: Face, arrow: Arrow, exit: NodeId) -> Bool {
  every reading in face.readings {
    every heading in reading.headings { follow(network, face.fork, heading, arrow) == exit }
  }
}

// The truest of the arrows that do so, if any does.
pub fn arrow_toward(network: Network, face: Face, exit: NodeId) -> Arrow? {
  claim if result is some(arrow) { sends_readers(network, face, arrow, exit) }
  claim if result is none {
    every arrow: Arrow { not sends_readers(network, face, arrow, exit) }
  }

  clear = Arrow.all.filter(arrow => {
    face.readings.all(reading => {
      reading.headings.all(heading => follow(network, face.fork, heading, arrow) == exit)
    })
  })

  headings = face.readings.flat_map(reading => reading.headings)
  clear.min_by(arrow => headings.sum(heading => miss(network, face.fork, exit, heading, arrow)))
}
