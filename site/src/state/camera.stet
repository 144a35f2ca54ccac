// Which part of the site the map shows.
import extra/gestures { Motion, Placement }
import ../rules/geometry { Spot }
import ./document

// These are in pixels to the meter.
const min_scale = 0.1
const max_scale = 40.0
const max_fitted_scale = 9.0

// The room that's left round a plan for its labels and the toolbars, in pixels.
const side_margin = 60.0
const top_margin = 85.0

pub var width = 1000.0
pub var height = 700.0

// The map goes on fitting the plan to the window until someone moves it.
var is_fitted = true

pub var placement = Placement { scale: 4.0 }

// The length of a pixel on the ground, in meters.
pub live pixel = 1.0 / @placement.scale

pub fn spot_under(x: F64, y: F64) -> Spot {
  (east, south) = @placement.point_under(x, y)
  Spot { x: east, y: south }
}

pub fn follow(motion: Motion) {
  @placement.follow(motion, min_scale: min_scale, max_scale: max_scale)
  @is_fitted = false
}

pub fn zoom(scale: F64) { follow(Motion { x: @width / 2.0, y: @height / 2.0, scale }) }

pub fn resize(new_width: F64, new_height: F64) {
  if (new_width, new_height) == (@width, @height) or new_width < 1.0 { return }
  (@width, @height) = (new_width, new_height)
  if @is_fitted { fit() }
}

fn center_on(spot: Spot, scale: F64) {
  @placement = Placement {
    x: @width / 2.0 - spot.x * scale,
    y: @height / 2.0 - spot.y * scale,
    scale,
  }
}

pub fn fit() {
  @is_fitted = true
  spots = document.current.network.nodes.values().map(peg => peg.spot())
  first = spots.first() else return center_on(Spot { x: 0.0, y: 0.0 }, 5.0)
  var low = copy first, high = copy first
  for spot in spots {
    low = Spot { x: min(low.x, spot.x), y: min(low.y, spot.y) }
    high = Spot { x: max(high.x, spot.x), y: max(high.y, spot.y) }
  }

  across = (@width - 2.0 * side_margin) / max(high.x - low.x, 1.0)
  down = (@height - 2.0 * top_margin) / max(high.y - low.y, 1.0)
  middle = Spot { x: (low.x + high.x) / 2.0, y: (low.y + high.y) / 2.0 }
  center_on(middle, min(across, down).clamp(min_scale, max_fitted_scale))
}

pub fn middle() -> Spot { spot_under(@width / 2.0, @height / 2.0) }

// A spot that's nearly off the map counts as off it.
pub fn is_in_view(spot: Spot) -> Bool {
  (low, high) = (spot_under(30.0, 60.0), spot_under(@width - 30.0, @height - 60.0))
  low.x <= spot.x <= high.x and low.y <= spot.y <= high.y
}

pub fn bring_into_view(spot: Spot) {
  if not is_in_view(spot) { center_on(spot, @placement.scale) }
}
