// The places that visitors walk between. Each is a destination, and the start of the next trip.
import json { Json }
import unicode

pub const max_name_length = 40

// The bounds of a place's range, in meters.
pub const min_range = 10
pub const max_range = 2000

pub table Symbol | label: Str {
  landmark       | "Landmark"
  bus            | "Bus"
  car            | "Parking"
  waterfall      | "Waterfall"
  viewpoint      | "Viewpoint"
  cafe           | "Café"
  toilets        | "Toilets"
  info           | "Information"
  camp           | "Campsite"
}

pub type Name = Text where not it.is_blank() and it.char_count() <= max_name_length

pub type SigningRange = Int where min_range <= it <= max_range

// A main place gets a line before any other. One with a `range` is named only at forks that near.
pub data Place {
  name: Name,
  symbol: Symbol = :landmark,
  is_step_free: Bool = false,
  is_main: Bool = false,
  range: SigningRange? = none,
}

pub Place is Json

// Whether a visitor would take two names on a sign for the same place.
pub fn is_same_name(a: Str, b: Str) -> Bool { unicode.name_key(a) == unicode.name_key(b) }

expect is_same_name("Þórsmörk", "þÓRSMÖRK") and not is_same_name("Foss", "Fossar")
