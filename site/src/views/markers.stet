// What's shown on the ground: places, forks, signposts and the gaps between them.
import icons { Icon }
import ../rules/approach { Approach }
import ../rules/geometry { Segment, Spot }
import ../rules/network { Network }
import ../rules/place { Place }
import ../rules/plan { SignId }
import ../rules/sign { Sign }
import ../rules/words { fork_letters }
import ../state/camera
import ../state/document
import ./shapes { Pin, Stroke, SymbolIcon }

// How much of the path before a fork is colored to show a gap, in meters.
const gap_length = 14.0

// A marked path has a badge at its middle, which shows at any zoom and over trees.
pub view KeepOffBadges(network: Network) {
  for link in network.marked.keys() key link {
    <Pin at={network.line_of(link).at(0.5)} class="keep-off">
      <circle r="8"/><path d="M-3.5 -3.5L3.5 3.5M-3.5 3.5L3.5 -3.5"/>
    </Pin>
  }
}

pub view Nodes() {
  live letters = fork_letters(document.current.network)

  for node, peg in document.current.network.nodes {
    has_gap = document.findings.gaps.any(gap => gap.approach.at == node)
    if document.current.network.places.get(node) is some(place) {
      <PlaceMarker at={peg.spot()} place={place} has_gap={has_gap}/>
    } else if @letters.get(node) is some(letter) {
      <Pin at={peg.spot()} class="fork" class.has-gap={has_gap}>
        <circle r="9"/><text>{letter}</text>
      </Pin>
    } else {
      <Pin at={peg.spot()} class="bend"><circle r="2.5"/></Pin>
    }
  }
}

view PlaceMarker(at: Spot, place: Place, has_gap: Bool) {
  <Pin at={at} class="place" class.has-gap={has_gap}>
    <rect x="-13" y="-13" width="26" height="26" rx="7"/>
    <g transform="scale(0.7) translate(-12 -12)"><SymbolIcon symbol={place.symbol}/></g>
    <text y="-23">{place.name}</text>
    if place.is_main {
      <g class="main-place" transform="translate(-14 11) scale(0.7)">
        <circle r="11"/>
        <g transform="scale(0.6) translate(-12 -12)"><Icon name={icons.star}/></g>
      </g>
    }
    if place.is_step_free {
      <g class="step-free" transform="translate(14 11) scale(0.7)">
        <circle r="11"/>
        <g transform="scale(0.7) translate(-12 -12)"><Icon name={icons.accessibility}/></g>
      </g>
    }
  </Pin>
}

// The last stretch of an approach on which walkers are left guessing.
pub view GapMarker(approach: Approach) {
  from = approach.from else return
  back = document.current.network.segment(approach.at, from)
  start = back.from.moved(back.bearing(), min(gap_length, back.length() * 0.8))

  <Stroke
    along={Segment { from: start, to: back.from }}
    width={camera.pixel * 9.0}
    class="gap-run"
  />
  <Pin at={start} class="guess"><circle r="8"/><text>"?"</text></Pin>
}

// From above, a sign is a bar with a point on each side that has writing.
pub view Signpost(id: SignId?, sign: Sign, is_idle: Bool = false) {
  <Pin at={sign.at.spot()} class="signpost" class.idle={is_idle}>
    <g transform="rotate({sign.facing})">
      <path d="M-7 -5L0 -15L7 -5Z"/>
      if sign.is_two_sided { <path d="M-7 5L0 15L7 5Z"/> }
      <rect x="-12" y="-2.5" width="24" height="5" rx="1.5"/>
    </g>
    <circle r="7.5"/>
    if id is some(number) { <text>"{number}"</text> }
  </Pin>
}
