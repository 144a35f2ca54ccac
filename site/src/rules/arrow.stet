// The eight arrows, which path a walker takes on seeing one, and which one to paint.
import ./face { Face }
import ./geometry { Bearing, angle_between, turned }
import ./network { Network, NodeId }

// They're in the order that a face lists them. `turn` is clockwise from the walker's heading.
pub table Arrow | turn: Int | label: Str    | glyph: Str {
  ahead         | 0         | "straight on" | "↑"
  bear_left     | -45       | "bear left"   | "↖"
  left          | -90       | "left"        | "←"
  sharp_left    | -135      | "sharp left"  | "↙"
  bear_right    | 45        | "bear right"  | "↗"
  right         | 90        | "right"       | "→"
  sharp_right   | 135       | "sharp right" | "↘"
  back          | 180       | "turn round"  | "↓"
}

// An arrow means a path that's within this many degrees of where it points.
const max_miss = 45

// Every other path has to be at least this many degrees further off.
const min_lead = 15

fn miss(network: Network, fork: NodeId, exit: NodeId, heading: Bearing, arrow: Arrow) -> Int {
  angle_between(turned(heading, arrow.turn), network.bearing(fork, exit))
}

// The node that a walker makes for on seeing an arrow, or none if it leaves them unsure.
pub fn follow(network: Network, fork: NodeId, heading: Bearing, arrow: Arrow) -> NodeId? {
  claim if result is some(exit) {
    network.surface(fork, exit) is not none
      and angle_between(turned(heading, arrow.turn), network.bearing(fork, exit)) <= 45
  }

  exits = network.neighbors(fork)
  nearest = try exits.min_by(exit => miss(network, fork, exit, heading, arrow))
  least = miss(network, fork, nearest, heading, arrow)
  rivals = exits.count(exit => miss(network, fork, exit, heading, arrow) < least + min_lead) - 1
  if least <= max_miss and rivals == 0 { nearest } else { none }
}

// Whether an arrow could be taken to mean any of a fork's paths.
pub fn points_to_a_path(network: Network, fork: NodeId, heading: Bearing, arrow: Arrow) -> Bool {
  network.neighbors(fork).any(exit => miss(network, fork, exit, heading, arrow) <= max_miss)
}

// The truest of the arrows that send every reader of a face toward `exit`, if any does.
pub fn arrow_toward(network: Network, face: Face, exit: NodeId) -> Arrow? {
  claim if result is some(arrow) {
    every reading in face.readings { follow(network, face.fork, reading.heading, arrow) == exit }
  }

  clear = Arrow.all.filter(arrow => {
    face.readings.all(reading => follow(network, face.fork, reading.heading, arrow) == exit)
  })

  clear.min_by(arrow => {
    face.readings.sum(reading => miss(network, face.fork, exit, reading.heading, arrow))
  })
}
