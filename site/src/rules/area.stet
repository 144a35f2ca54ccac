// What lies between the paths. Each area is a strip along a line, so it can be turned any way.
import json { Json }
import ./geometry { Peg, Segment, Spot, turned }

pub table Ground | label: Str | blocks_view: Bool | usual_width: Width {
  building       | "Building" | true              | 10
  trees          | "Trees"    | true              | 10
  rock           | "Rock"     | true              | 14
  water          | "Water"    | false             | 10
}

pub const min_width = 2
pub const max_width = 60

pub type Width = Int where min_width <= it <= max_width

// A building has square ends, and the others have round ones.
pub data Area { ground: Ground, from: Peg, to: Peg, width: Width }
pub Area is Json

pub fn Area.spine(self) -> Segment { Segment { from: @from.spot(), to: @to.spot() } }

pub fn Area.radius(self) -> F64 { F64(@width) / 2.0 }

// A building's corners, in order round it.
pub fn Area.corners(self) -> List<Spot> {
  left = turned(@spine().bearing(), -90)
  (from, to, radius) = (@from.spot(), @to.spot(), @radius())
  [
    from.moved(left, radius),
    to.moved(left, radius),
    to.moved(left, -radius),
    from.moved(left, -radius),
  ]
}

pub fn Area.covers(self, spot: Spot) -> Bool {
  spine = @spine()
  if spine.distance_to(spot) >= @radius() { return false }
  @ground != :building or not @has_wall_across(Segment { from: spine.at(0.5), to: spot })
}

// A line that grazes a wall counts, or one could slip through a building from corner to corner.
fn Area.has_wall_across(self, line: Segment) -> Bool {
  corners = @corners()
  for i, corner in corners {
    if line.gap_to(Segment { from: corner, to: corners[(i + 1) % 4] }) < 0.001 { return true }
  }

  false
}

pub fn Area.hides(self, sight_line: Segment) -> Bool {
  if not @ground.blocks_view or @spine().gap_to(sight_line) >= @radius() { return false }
  @ground != :building or @covers(sight_line.from) or @has_wall_across(sight_line)
}
