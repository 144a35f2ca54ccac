// How many lines a face may have.
import json { Json }

pub const max_lines = 12

pub type LineCount = Int where 1 <= it <= max_lines

pub type LineLimit = unlimited | at_most(LineCount)
pub LineLimit is Json

// What an empty site and the example start with.
pub const usual_limit = LineLimit.at_most(6)
