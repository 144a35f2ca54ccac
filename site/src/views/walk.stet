// One trip as the visitor meets it: its story in the panel, and its walker on the map.
import icons
import ../rules/sign { max_glance }
import ../rules/trip { Decision, Trip }
import ../rules/words { narrate, node_name }
import ../state/camera
import ../state/document
import ../state/tour
import ./boards { Painted }
import ./shapes { IconButton, Pin, Stroke, Wedge }

pub view WalkStory(trip: Trip) {
  live network = document.current.network

  <div class="detail-heading">
    <h2>"{node_name(@network, trip.from)} to {node_name(@network, trip.to)}"</h2>
    <IconButton label="End the walk" icon={icons.x} autofocus on.click={tour.stop()}/>
  </div>
  <div class="player">
    <IconButton
      label={if tour.is_playing { "Pause" } else { "Play" }}
      icon={if tour.is_playing { icons.pause } else { icons.play }}
      on.click={tour.play_or_pause()}
    />
    <input
      type="range"
      aria-label="Distance walked"
      min="0"
      max={trip.meters.ceil()}
      value={tour.walked.ceil()}
      on.input={tour.go_to(min(value, trip.meters))}
    />
    <span class="number">"{tour.walked.to_fixed(0)} of {trip.meters.to_fixed(0)} m"</span>
  </div>
  if trip.lacks_step_free_way {
    <p class="alert warning">"There's no step-free way, so this walk takes the stairs."</p>
  }
  if trip.decisions.is_empty() {
    <p class="muted">"There are no forks on the way, so this trip needs no signs."</p>
  }
  <ol class="story">
    for decision in trip.decisions key decision.step { <Stop trip={trip} decision={decision}/> }
  </ol>
}

view Stop(trip: Trip, decision: Decision) {
  live signage = document.findings.signage
  live meters = trip.meters_to(@signage.network, decision.step)
  live is_current = tour.decision == decision

  <li
    class.signed={decision.verdict is :signed(_, _)}
    class.held-up={decision.verdict is :left_off(:held(_))}
    class.out-of-range={decision.verdict == :out_of_range}
    class.current={@is_current}
  >
    <button class="link" on.click={tour.go_to(@meters)}>
      "{node_name(@signage.network, decision.approach.at)}, at {@meters.to_fixed(0)} m"
    </button>
    <p>{narrate(@signage, trip.to, decision.verdict)}</p>
    for i, board in @signage.boards key i {
      if @is_current and board.face.signs_way_in(decision.approach) {
        <Painted board={board} sought={trip.to}/>
      }
    }
  </li>
}

pub view WalkRoute(trip: Trip) {
  <g class="route">
    for i in 1..trip.nodes.size {
      <Stroke
        along={document.current.network.segment(trip.nodes[i - 1], trip.nodes[i])}
        width={camera.pixel * 5.0}
      />
    }
  </g>
}

pub view WalkerMarker() {
  walker = tour.walker else return

  <Wedge at={walker.at} toward={walker.heading} spread={max_glance} radius={16.0} class="gaze"/>
  <Pin at={walker.at} class="walker">
    <g transform="rotate({walker.heading})"><ellipse rx="11" ry="6.5"/><circle cy="-1.5" r="5"/></g>
  </Pin>
}
