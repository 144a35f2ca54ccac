// The trip that's being walked on the map.
import ../rules/gap { Gap }
import ../rules/network { NodeId }
import ../rules/trip { Decision, Trip }
import ./camera
import ./document

// The walker hurries between forks, and slows down to read. These are in meters a second.
const hurrying_speed = 20.0
const reading_speed = 5.0

// A fork's sign is shown over this many meters before it.
const reading_stretch = 12.0

var ends: (NodeId, NodeId)? = none

pub var walked = 0.0
pub var is_playing = false

pub live trip = document.findings.trips.first_where(
  each => @ends == (each.from, each.to) and not each.nodes.is_empty()
)

pub live walker = @trip?.walker_at(document.current.network, @walked)
pub live decision = if @trip is some(trip) { decision_ahead(trip, @walked) } else { none }

fn decision_ahead(route: Trip, meters: F64) -> Decision? {
  route.decisions.first_where(
    each => 0.0 <= route.meters_to(document.current.network, each.step) - meters <= reading_stretch
  )
}

// During a walk, the map shows only the gaps that this walker comes to. Otherwise it shows them
// all.
pub fn shows(gap: Gap) -> Bool { @trip.map(each => gap.is_met_on(each)) else true }

pub fn start(from: NodeId, to: NodeId) { (@ends, @walked, @is_playing) = ((from, to), 0.0, true) }

pub fn stop() { (@ends, @is_playing) = (none, false) }

pub fn go_to(meters: F64) {
  (@walked, @is_playing) = (meters, false)
  keep_in_view()
}

pub fn play_or_pause() {
  if @walked >= (@trip?.meters else 0.0) { @walked = 0.0 }
  @is_playing = not @is_playing
}

fn keep_in_view() {
  if @walker is some(walker) { camera.bring_into_view(walker.at) }
}

task walk {
  run while @is_playing

  // There may be a sign to read before setting out.
  if @walked == 0.0 and @decision is not none { await sleep(2s) }
  var last_frame = await Window.next_frame()
  while @is_playing {
    now = await Window.next_frame()
    seconds = min(now - last_frame, 100.0) / 1000.0
    last_frame = now
    length = @trip?.meters else 0.0
    speed = if @decision is none { hurrying_speed } else { reading_speed }
    @walked = min(@walked + speed * seconds, length)
    keep_in_view()
    @is_playing = @walked < length
  }
}
