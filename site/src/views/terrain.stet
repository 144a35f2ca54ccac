// The ground: rock, water, paths, buildings and trees.
import ../rules/area { Area }
import ../rules/geometry { Segment, Spot, turned }
import ../rules/nearness { path_width }
import ../rules/network { Network }
import ./shapes { Stroke }

// Each kind is drawn in layers, so that areas which overlap look like one.
pub view RockAndWater(areas: List<Area>) {
  live rocks = areas.filter(area => area.ground == :rock)
  live waters = areas.filter(area => area.ground == :water)

  <g transform="translate(0 2.2)"><Layer areas={@rocks} extra={1.0} class="scree"/></g>
  <Layer areas={@rocks} extra={0.0} class="rock"/>
  <Layer areas={@waters} extra={1.8} class="bank"/>
  <Layer areas={@waters} extra={0.0} class="water"/>
  <Layer areas={@waters} extra={-5.0} class="deep"/>
  for i, water in @waters key i {
    for j, rock in @rocks key j {
      if water.spine().crossing(rock.spine()) is some(at) {
        <Falls water={water} at={at} drop={rock.radius()}/>
      }
    }
  }
}

view Layer(areas: List<Area>, extra: F64, ...g) {
  <g ...>
    for i, area in areas key i {
      <Stroke along={area.spine()} width={max(F64(area.width) + extra, 0.0)}/>
    }
  </g>
}

// Water falls wherever it crosses rock, in the direction that it was drawn.
view Falls(water: Area, at: Spot, drop: F64) {
  <g
    class="falls"
    transform="translate({at.x} {at.y}) rotate({turned(water.spine().bearing(), 180)})"
  >
    <rect x={-water.radius()} y={-drop} width={water.width} height={drop * 2.0 + 1.0} rx="1"/>
    for i in 0..water.width {
      x = F64(i) + 0.5 - water.radius()
      <line x1={x} x2={x} y1={F64(i * 7 % 4) - drop} y2={drop}/>
      <circle cx={x * 1.1} cy={drop + 1.0 + F64(i * 5 % 3) * 0.7} r={1.2 + F64(i * 3 % 4) * 0.3}/>
    }
  </g>
}

pub view Paths(network: Network) {
  <g class="verge">
    for link, _ in network.paths {
      <Stroke along={network.line_of(link)} width={3.1}/>
    }
  </g>
  <g class="gravel">
    for link, _ in network.paths {
      <Stroke along={network.line_of(link)} width={path_width}/>
    }
  </g>
  <g class="kept-off">
    for link in network.marked.keys() key link {
      <Stroke along={network.line_of(link)} width={path_width}/>
    }
  </g>
  <g class="treads">
    for link, surface in network.paths {
      if surface == :stairs {
        <Stroke along={network.line_of(link)} width={3.1}/>
      }
    }
  </g>
}

pub view BuildingsAndTrees(areas: List<Area>) {
  for i, area in areas key i {
    if area.ground == :building { <Building area={area}/> }
    if area.ground == :trees { <Grove area={area}/> }
  }
}

view Building(area: Area) {
  spine = area.spine()
  (side, offset) = (turned(spine.bearing(), 90), area.radius() / 2.0)
  slope = Segment { from: spine.from.moved(side, offset), to: spine.to.moved(side, offset) }

  <Stroke along={spine} width={F64(area.width)} class="shadow" transform="translate(0.8 1.1)"/>
  <Stroke along={spine} width={F64(area.width)} class="roof"/>
  <Stroke along={slope} width={area.radius()} class="roof-shade"/>
}

view Grove(area: Area) {
  <Stroke along={area.spine()} width={F64(area.width)} class="undergrowth"/>
  for i, (spot, radius) in crowns(area) key i {
    <circle class="crown crown-{i * 7 % 3}" cx={spot.x} cy={spot.y} r={radius}/>
  }
}

// Scatters treetops evenly over a grove. The golden angle keeps them from falling into rows.
fn crowns(area: Area) -> List<(Spot, F64)> {
  (spine, radius) = (area.spine(), area.radius())
  count = (spine.length() / radius * 4.0).to_int_clamped(0, 150) + 7
  List.filled_by(count, i => {
    along = (F64(i - 2) / F64(count - 5)).clamp(0.0, 1.0)
    (spine.at(along).moved(i * 137 % 360, radius * 0.58), radius * (0.38 + F64(i % 4) * 0.04))
  })
}

pub view Patterns() {
  <defs>
    <pattern id="grid" width="10" height="10" patternUnits="userSpaceOnUse">
      <path d="M10 0H0V10"/>
    </pattern>
    <pattern id="basalt" width="6" height="3.464" patternUnits="userSpaceOnUse">
      <rect width="6" height="3.464"/>
      <path d="M0 1.732L1 0H3L4 1.732L3 3.464H1ZM4 1.732H6"/>
    </pattern>
  </defs>
}
