// Small pieces that several views draw.
import icons { Icon }
import ../rules/geometry { Bearing, Segment, Spot, turned }
import ../rules/place { Symbol }
import ../state/camera

// A line on the ground that's `width` meters wide.
pub view Stroke(along: Segment, width: F64, ...line) {
  <line
    x1={along.from.x}
    y1={along.from.y}
    x2={along.to.x}
    y2={along.to.y}
    stroke-width={width}
    ...
  />
}

// Its children are drawn in pixels, so they keep their size as the map zooms. Far out they shrink a
// little, or the signs would bury their forks.
pub view Pin(at: Spot, children: view(), ...g) {
  live scale = camera.pixel * (camera.placement.scale / 4.0).clamp(0.65, 1.0)

  <g transform="translate({at.x} {at.y}) scale({@scale})" ...>children()</g>
}

fn drawing_of(symbol: Symbol) -> icons.Drawing {
  match symbol {
    :landmark => icons.flag
    :bus => icons.bus
    :car => icons.square_parking
    :waterfall => icons.waves
    :viewpoint => icons.binoculars
    :cafe => icons.coffee
    :toilets => icons.toilet
    :info => icons.info
    :camp => icons.tent
  }
}

pub view SymbolIcon(symbol: Symbol) { <Icon name={drawing_of(symbol)}/> }

pub view IconButton(label: Str, icon: icons.Drawing, ...button) {
  <button class="ghost icon" aria-label={label} data-tip={label} ...><Icon name={icon}/></button>
}

// A slice of a circle, which opens by `spread` degrees to either side of `toward`.
pub view Wedge(at: Spot, toward: Bearing, spread: Int, radius: F64, ...path) {
  (left, right) =
    (at.moved(turned(toward, -spread), radius), at.moved(turned(toward, spread), radius))
  <path d="M{at.x} {at.y}L{left.x} {left.y}A{radius} {radius} 0 0 1 {right.x} {right.y}Z" .../>
}

pub view Switch(label: Str, is_on: Bool, on.flip: Bool) {
  <label>
    <input type="checkbox" role="switch" checked={is_on} on.change={on.flip(checked)}/>{label}
  </label>
}
