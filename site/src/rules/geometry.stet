// Positions and directions on the ground. Lengths are in meters, x runs east and y runs south.
import json { Json }

pub const max_coordinate = 2000

// No two pegs are this many meters apart.
const max_distance = 3 * max_coordinate

pub type Coordinate = Int where -max_coordinate <= it <= max_coordinate

// Whole degrees, clockwise from north.
pub type Bearing = Int where 0 <= it < 360

// Any position, such as that of a walker.
pub data Spot { x: F64, y: F64 }

// A position in whole meters. Everything in a plan stands on one.
pub data Peg { x: Coordinate, y: Coordinate }
pub Peg is Json

pub fn Peg.spot(self) -> Spot { Spot { x: F64(@x), y: F64(@y) } }

pub fn Peg.shifted(self, east: Int, south: Int) -> Peg {
  Spot { x: F64(@x + east), y: F64(@y + south) }.peg()
}

// A distance in whole nanometers, rounded up. A root such as √18 is taken as 3 × √2, so ways that
// are equally long add up to just the same number, however they're split. Floats wouldn't.
pub fn Peg.nanometers_to(self, other: Peg) -> Int {
  claim result >= 1
  claim never panics
  claim terminates

  (east, south) = (other.x - @x, other.y - @y)
  square = east * east + south * south
  var multiple = 1
  for factor in 2..=F64(square).sqrt().to_int_clamped(0, max_distance) {
    if square % (factor * factor) == 0 { multiple = factor }
  }

  root = F64(square / (multiple * multiple)).sqrt()
  multiple * ((root * 1e9).to_int_clamped(0, max_distance * 1_000_000_000) + 1)
}

// The nearest peg that's on the site.
pub fn Spot.peg(self) -> Peg {
  Peg {
    x: @x.round().to_int_clamped(-max_coordinate, max_coordinate),
    y: @y.round().to_int_clamped(-max_coordinate, max_coordinate),
  }
}

pub fn turned(bearing: Bearing, degrees: Int) -> Bearing { (bearing + degrees).floor_mod(360) }

// The smaller of the two angles between two bearings.
pub fn angle_between(a: Bearing, b: Bearing) -> Int {
  claim 0 <= result <= 180
  claim turned(a, result) == b or turned(b, result) == a

  difference = (a - b).abs()
  min(difference, 360 - difference)
}

pub fn Spot.distance_to(self, other: Spot) -> F64 {
  (east, south) = (other.x - @x, other.y - @y)
  (east * east + south * south).sqrt()
}

pub fn Spot.bearing_to(self, other: Spot) -> Bearing {
  degrees = (other.x - @x).atan2(@y - other.y).to_degrees()
  degrees.round().to_int_clamped(-180, 180).floor_mod(360)
}

pub fn Spot.moved(self, bearing: Bearing, meters: F64) -> Spot {
  radians = F64(bearing).to_radians()
  Spot { x: @x + meters * radians.sin(), y: @y - meters * radians.cos() }
}

pub data Segment { from: Spot, to: Spot }

pub fn Segment.length(self) -> F64 { @from.distance_to(@to) }

pub fn Segment.bearing(self) -> Bearing { @from.bearing_to(@to) }

// The spot that's this share of the way along, from 0 to 1.
pub fn Segment.at(self, share: F64) -> Spot {
  Spot { x: @from.x + (@to.x - @from.x) * share, y: @from.y + (@to.y - @from.y) * share }
}

pub fn Segment.nearest_to(self, spot: Spot) -> Spot {
  (east, south) = (@to.x - @from.x, @to.y - @from.y)
  squared_length = east * east + south * south
  if squared_length == 0.0 { return @from }
  share = ((spot.x - @from.x) * east + (spot.y - @from.y) * south) / squared_length
  @at(share.clamp(0.0, 1.0))
}

pub fn Segment.distance_to(self, spot: Spot) -> F64 { @nearest_to(spot).distance_to(spot) }

// This is positive on one side of the segment's line, negative on the other, and 0 on it.
fn Segment.side_of(self, spot: Spot) -> F64 {
  (@to.x - @from.x) * (spot.y - @from.y) - (@to.y - @from.y) * (spot.x - @from.x)
}

// Where two segments pass through each other. Those that only touch don't cross.
pub fn Segment.crossing(self, other: Segment) -> Spot? {
  (before, after) = (other.side_of(@from), other.side_of(@to))
  if before * after >= 0.0 or @side_of(other.from) * @side_of(other.to) >= 0.0 { return none }
  @at(before / (before - after))
}

// How close two segments come to each other.
pub fn Segment.gap_to(self, other: Segment) -> F64 {
  if @crossing(other) is not none { return 0.0 }
  min(
    min(@distance_to(other.from), @distance_to(other.to)),
    min(other.distance_to(@from), other.distance_to(@to)),
  )
}
