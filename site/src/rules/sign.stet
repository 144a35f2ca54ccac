// A signpost, and what it takes to read one of its faces.
import json { Json }
import ./area { Area }
import ./geometry { Bearing, Peg, Segment, Spot, angle_between, turned }
import ./legibility { is_legible }
import ./line_limit { LineLimit }

pub const min_letter_mm = 20
pub const max_letter_mm = 200

// This is the sign writer's rule of an inch of letter for each 25 feet.
const reach_per_letter_height = 300

// How far round from square on a face can be read, in degrees.
pub const max_slant = 45

// How far to either side of their heading a walker notices a sign, in degrees.
pub const max_glance = 45

pub type LetterHeight = Int where min_letter_mm <= it <= max_letter_mm

pub type Side = front | back

// `facing` is the way that the front looks, which is toward its readers. A sign with no
// `own_limit` follows the site's.
pub data Sign {
  at: Peg,
  facing: Bearing,
  letter_mm: LetterHeight = 50,
  is_two_sided: Bool = false,
  own_limit: LineLimit? = none,
}

pub Sign is Json

// The sides that have writing on them.
pub fn Sign.sides(self) -> List<Side> {
  claim every side: Side { result.has(side) == (side == :front or @is_two_sided) }

  if @is_two_sided { [:front, :back] } else { [:front] }
}

pub fn Sign.facing_of(self, side: Side) -> Bearing {
  claim angle_between(result, @facing) == if side == :front { 0 } else { 180 }

  if side == :front { @facing } else { turned(@facing, 180) }
}

// How far away the letters can be read, in meters.
pub fn Sign.reach(self) -> F64 { F64(@letter_mm * reach_per_letter_height) / 1000.0 }

pub data Walker { at: Spot, heading: Bearing }

pub fn Walker.has_ahead(self, spot: Spot) -> Bool {
  @at.distance_to(spot) > 0.001 and angle_between(@heading, @at.bearing_to(spot)) < 90
}

// What a walker makes of a face. Each case is nearer to being readable than the one before.
pub type Sight = behind | slanted | aside | too_small | hidden | readable

pub spec fn is_in_front(sign: Sign, side: Side, spot: Spot) -> Bool {
  angle_between(sign.facing_of(side), sign.at.spot().bearing_to(spot)) < 90
}

pub fn Sign.sight(self, side: Side, walker: Walker, areas: [Area]) -> Sight {
  claim (result == :behind) == not is_in_front(self, side, walker.at)
  claim (result == :readable) == is_legible(self, side, walker, areas)

  sight_line = Segment { from: walker.at, to: @at.spot() }
  slant = angle_between(@facing_of(side), @at.spot().bearing_to(walker.at))
  if slant >= 90 { return :behind }
  if slant > max_slant { return :slanted }
  if angle_between(walker.heading, sight_line.bearing()) > max_glance { return :aside }
  is_in_reach = sight_line.length() <= @reach()
  if not is_in_reach { return :too_small }
  if areas.any(area => area.hides(sight_line)) { :hidden } else { :readable }
}

// The outline of the ground from which a face can be read, by someone who's looking at it.
pub fn Sign.readable_ground(self, side: Side, areas: [Area]) -> List<Spot> {
  post = @at.spot()
  var outline: List<Spot> = [post]
  for slant in -max_slant..=max_slant {
    bearing = turned(@facing_of(side), slant)
    outline.push(post.moved(bearing, clear_distance(post, bearing, @reach(), areas)))
  }

  outline
}

// How far one can see along a bearing, up to a limit. It's found by halving.
fn clear_distance(from: Spot, bearing: Bearing, limit: F64, areas: [Area]) -> F64 {
  var seen = 0.0, unseen = limit
  for _ in 0..9 {
    middle = (seen + unseen) / 2.0
    sight_line = Segment { from, to: from.moved(bearing, middle) }
    if areas.any(area => area.hides(sight_line)) { unseen = middle } else { seen = middle }
  }

  seen
}
