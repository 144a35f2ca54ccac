// What the map shows of the selection, and of what the next click would add.
import ../rules/face { readings_into }
import ../rules/geometry { Segment }
import ../rules/nearby_forks { fork_served }
import ../rules/nearness { path_width }
import ../rules/sign { Sign }
import ../state/camera
import ../state/crosshair
import ../state/document
import ../state/editor
import ../state/pointer
import ./markers { Signpost }
import ./shapes { Pin, Stroke }

pub view Selection() {
  plan = document.current
  item = editor.selected else return

  match item {
    :node(node) => <Pin at={plan.network.spot(node)} class="halo"><circle r="21"/></Pin>
    :path(link) => <Stroke along={plan.network.line_of(link)} width={4.5} class="glow"/>
    :sign(id) => {
      <Sightlines sign={plan.signs[id]}/>
      <Pin at={plan.signs[id].at.spot()} class="halo"><circle r="17"/></Pin>
    }
    :area(position) => {
      area = plan.areas[position]
      <Stroke
        along={area.spine()}
        width={F64(area.width) + 1.0}
        class="glow"
        class.square={area.ground == :building}
      />
    }
  }
}

pub view Handles() {
  for i, (_, at) in pointer.handles key i {
    if editor.selected is some(:sign(id)) and document.current.signs.get(id) is some(sign) {
      <Stroke
        along={Segment { from: sign.at.spot().moved(sign.facing, 15.0 * camera.pixel), to: at }}
        width={camera.pixel * 1.5}
        class="tether"
      />
    }
    <Pin at={at} class="handle"><circle r="6.5"/></Pin>
  }
}

pub view NextClick() {
  if editor.pen is some(pen) { <Pin at={pen.spot()} class="handle"><circle r="5"/></Pin> }

  spot = pointer.hover else return

  if editor.tool == :sign {
    sign = editor.sign_for(spot.peg())
    <Sightlines sign={sign}/>
    <g class="faint"><Signpost id={none} sign={sign}/></g>
  } else if editor.tool is :path | :stairs | :place {
    to = pointer.snapped(spot).spot()
    if editor.pen is some(pen) {
      <Stroke along={Segment { from: pen.spot(), to }} width={path_width} class="glow"/>
    }
    <Pin at={to} class="handle faint"><circle r="5"/></Pin>
  }
}

pub view Crosshair() {
  peg = crosshair.at else return

  <Pin at={peg.spot()} class="crosshair"><path d="M-22 0H-6M6 0H22M0 -22V-6M0 6V22"/></Pin>
}

// The ground from which a sign can be read, with a dot for each pace at which a walker reads it.
pub view Sightlines(sign: Sign) {
  for side in sign.sides() {
    outline = sign.readable_ground(side, document.current.areas)
    <polygon
      class="lit"
      points={outline.map(spot => "{spot.x.to_fixed(2)},{spot.y.to_fixed(2)}").join(" ")}
    />
  }

  fork = fork_served(document.current.network, sign) else return

  for side in sign.sides() {
    readings = readings_into(document.current, fork, sign, side)
    for i, spot in readings.flat_map(reading => reading.spots) key i {
      <circle class="pace" cx={spot.x} cy={spot.y} r="0.4"/>
    }
  }
}
