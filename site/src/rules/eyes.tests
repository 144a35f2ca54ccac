// What a visitor can read, worked out from README.md's rule alone. It uses vectors where the
// program uses bearings, and calls none of the program's geometry, so that one slip can't be in
// both.
import ./area { Area }
import ./geometry { Peg, Spot }
import ./network { NodeId }
import ./plan { Plan }
import ./sign { Side, Sign }

// The program rounds each bearing to a whole degree, so a case that's right on a limit can go
// either way. It has to count all that can surely be read, and only what perhaps can.
pub table Certainty | leeway: F64 {
  surely            | -1.0
  perhaps           | 1.0
}

pub data Vector { x: F64, y: F64 }

fn place_of(peg: Peg) -> Vector { Vector { x: F64(peg.x), y: F64(peg.y) } }

fn Vector.to(self, other: Vector) -> Vector { Vector { x: other.x - @x, y: other.y - @y } }

fn Vector.plus(self, step: Vector, times: F64) -> Vector {
  Vector { x: @x + step.x * times, y: @y + step.y * times }
}

fn Vector.dot(self, other: Vector) -> F64 { @x * other.x + @y * other.y }

fn Vector.length(self) -> F64 { @dot(self).sqrt() }

pub fn Vector.degrees_from(self, other: Vector) -> F64 {
  (@dot(other) / @length() / other.length()).clamp(-1.0, 1.0).acos().to_degrees()
}

pub fn Vector.turned_right(self, degrees: F64) -> Vector {
  (sin, cos) = (degrees.to_radians().sin(), degrees.to_radians().cos())
  Vector { x: @x * cos - @y * sin, y: @x * sin + @y * cos }
}

// North is up the page.
pub fn pointing(degrees: F64) -> Vector { Vector { x: 0.0, y: -1.0 }.turned_right(degrees) }

pub fn along(plan: Plan, from: NodeId, to: NodeId) -> Vector {
  place_of(plan.network.nodes[from]).to(place_of(plan.network.nodes[to]))
}

pub fn exits(plan: Plan, node: NodeId) -> List<NodeId> {
  links = plan.network.paths.keys().filter(link => link.low == node or link.high == node)
  links.map(link => link.low + link.high - node)
}

// Someone can come to a node along any of its paths, or set out from it if it's a place.
pub fn ways_in(plan: Plan, node: NodeId) -> List<NodeId?> {
  var ways: List<NodeId?> = exits(plan, node).map(exit => some(exit))
  if plan.network.places.has(node) { ways.push(none) }
  ways
}

pub fn is_fork(plan: Plan, node: NodeId) -> Bool { ways_in(plan, node).size >= 3 }

// Which way "straight on" is. Someone who's setting out has turned to look at the sign.
fn heading(plan: Plan, sign: Sign, from: NodeId?, at: NodeId) -> Vector {
  if from is some(node) { return along(plan, node, at) }
  place_of(plan.network.nodes[at]).to(place_of(sign.at))
}

// A reader may take "straight on" to be the way that they face as they read, or at the fork.
pub fn headings(
  plan: Plan,
  sign: Sign,
  side: Side,
  from: NodeId?,
  at: NodeId,
  certainty: Certainty,
) -> List<Vector> {
  var found: List<Vector> = [heading(plan, sign, from, at)]
  for (spot, toward) in paces(plan, from else return found, at, certainty) {
    if found.has(toward) or not can_see(plan, sign, side, spot, toward, certainty) { continue }
    found.push(toward)
  }

  found
}

// The spots from which a side of a sign is read on the way into a fork. There are none unless
// there are enough for it to count.
pub fn read_from(
  plan: Plan,
  sign: Sign,
  side: Side,
  from: NodeId?,
  at: NodeId,
  certainty: Certainty,
  sets_out: Bool = false,
) -> List<Spot> {
  stances = match from {
    some(node) => paces(plan, node, at, certainty, sets_out: sets_out)
    none => [(place_of(plan.network.nodes[at]), heading(plan, sign, none, at))]
  }

  seen = stances.filter(((spot, toward)) => can_see(plan, sign, side, spot, toward, certainty))
  if from is not none and seen.size < 3 { return [] }
  seen.map(((spot, _)) => Spot { x: spot.x, y: spot.y })
}

// Where a walker is, and which way they're going, at each whole meter since their last choice. One
// who `sets_out` does so from the last place on the way, and that's also as far back as it goes
// for one who's only coming to another place.
fn paces(
  plan: Plan,
  from: NodeId,
  at: NodeId,
  certainty: Certainty,
  sets_out: Bool = false,
) -> List<(Vector, Vector)> {
  var found = List<(Vector, Vector)>()
  for meters in 1..=72 {
    var start = from, end = at, left = F64(meters)
    while left > along(plan, start, end).length() {
      left -= along(plan, start, end).length()
      if exits(plan, start).size > 2 { return found }
      if (sets_out or exits(plan, at).size == 2) and plan.network.places.has(start) { return found }
      earlier = exits(plan, start).first_where(node => node != end) else return found
      (start, end) = (earlier, start)
      bend = along(plan, start, end).degrees_from(along(plan, from, at))
      if not is_within_45(bend, certainty) { return found }
    }

    leg = along(plan, start, end)
    found.push((place_of(plan.network.nodes[end]).plus(leg, -left / leg.length()), leg))
  }

  found
}

// Whether a walker is on stairs at any time after they pass a post. This goes back from the fork a
// fiftieth of a meter at a time, as far as the paces go.
pub fn meets_stairs_after(plan: Plan, sign: Sign, from: NodeId?, at: NodeId) -> Bool {
  var start = from else return false, end = at, steps = List<(F64, Bool)>()
  count = paces(plan, start, at, :surely).size * 50
  while steps.size < count {
    (leg, is_flight) = (along(plan, end, start), plan.network.surface(start, end) == :stairs)
    parts = (leg.length() * 50.0).ceil().to_int_clamped(1, 100_000)
    for part in 0..=parts {
      spot = place_of(plan.network.nodes[end]).plus(leg, F64(part) / F64(parts))
      steps.push((spot.to(place_of(sign.at)).length(), is_flight and part > 0))
    }

    (start, end) = (exits(plan, start).first_where(node => node != end) else break, start)
  }

  nearest = steps.map(step => step.0).min() else return false
  passing = steps.find_where(step => step.0 < nearest + 0.000001) else panic("one is the nearest")
  steps[..=passing].any(step => step.1)
}

pub fn is_within_45(degrees: F64, certainty: Certainty) -> Bool {
  degrees <= 45.0 + 1.01 * certainty.leeway
}

fn can_see(
  plan: Plan,
  sign: Sign,
  side: Side,
  spot: Vector,
  toward: Vector,
  certainty: Certainty,
) -> Bool {
  look = spot.to(place_of(sign.at))

  // Someone who's right at the post has no direction to look in.
  if look.length() < 0.001 { return certainty == :perhaps }
  square_on = pointing(F64(sign.facing) + if side == :front { 180.0 } else { 0.0 })
  is_within_45(look.degrees_from(square_on), certainty)
    and is_within_45(look.degrees_from(toward), certainty)
    and look.length() <= F64(sign.letter_mm) * 0.3 + 0.001 * certainty.leeway
    and not plan.areas.any(area => is_in_the_way(area, spot, look, certainty))
}

// This steps along the line of sight, a tenth of a meter at a time.
fn is_in_the_way(area: Area, spot: Vector, look: Vector, certainty: Certainty) -> Bool {
  if area.ground == :water { return false }
  steps = (look.length() * 10.0).ceil().to_int_clamped(1, 1000)
  for step in 0..=steps {
    if is_inside(area, spot.plus(look, F64(step) / F64(steps)), -0.1 * certainty.leeway) {
      return true
    }
  }

  false
}

// A building is a rectangle, and trees and rock have round ends. `margin` makes it that much
// larger.
fn is_inside(area: Area, spot: Vector, margin: F64) -> Bool {
  spine = place_of(area.from).to(place_of(area.to))
  ahead = if area.from == area.to { pointing(0.0) } else { spine }
  offset = place_of(area.from).to(spot)
  forward = offset.dot(ahead) / ahead.length()
  sideways = offset.dot(ahead.turned_right(90.0)).abs() / ahead.length()
  past_the_end = max(-forward, forward - spine.length())
  radius = F64(area.width) / 2.0 + margin
  if area.ground == :building { return past_the_end < margin and sideways < radius }
  Vector { x: max(past_the_end, 0.0), y: sideways }.length() < radius
}
