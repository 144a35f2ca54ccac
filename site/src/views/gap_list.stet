// The list of unsigned decisions, and the trips that no sign could help.
import icons { Icon }
import widgets/toasts
import ../rules/gap { Gap }
import ../rules/network { NodeId }
import ../rules/remedy { close_all_gaps, has_fix, remedy_for }
import ../rules/trip { Trip }
import ../rules/words { approach_name, explain, place_names, report }
import ../state/camera
import ../state/document
import ../state/editor
import ../state/files
import ../state/tour

fn fix(gap: Gap) {
  remedy = remedy_for(document.current, document.findings.signage, gap) else return toasts.show(
    "No sign was found that works here. Try spreading the paths, or clearing some room beside them."
  )

  toasts.show(report(document.current, remedy), kind: :success)
  camera.bring_into_view(document.current.network.spot(gap.approach.at))
  document.change(plan => _ = remedy.apply(edit plan))
}

fn walk_into(gap: Gap) {
  for trip in document.findings.trips {
    if gap.is_met_on(trip) {
      editor.select(none)
      return tour.start(trip.from, trip.to)
    }
  }
}

fn fix_all() {
  document.change(plan => close_all_gaps(edit plan))
  no_room = document.findings.gaps.count(gap => gap.has_no_room())
  left = document.findings.gaps.size - no_room
  if left > 0 {
    toasts.show("No sign was found for {left.with_noun("decision", "decisions")}.")
  }

  if no_room > 0 {
    toasts.show("{no_room.with_noun("decision is", "decisions are")} left for want of room.")
  }
}

pub view GapList() {
  live trips = document.findings.trips

  if @trips.is_empty() {
    <p class="empty">
      "Draw some paths and mark at least two places. Every trip between them is then checked here."
    </p>
  } else if document.findings.gaps.is_empty() {
    <p class="all-clear"><Icon name={icons.circle_check}/>"Nobody is left guessing at a fork."</p>
  } else {
    <div class="row">
      <h2>"Where visitors have to guess"</h2>
      <button class="primary small end" on.click={fix_all()}>
        <Icon name={icons.wand_sparkles}/>"Fix all"
      </button>
    </div>
    <ul class="gaps" tabindex="-1">
      for i, gap in document.findings.gaps key i { <GapCard gap={gap}/> }
    </ul>
    <button class="ghost small" on.click={files.download_gaps()}>
      <Icon name={icons.download}/>"Download this list"
    </button>
  }
  <Stranded trips={@trips.filter(trip => trip.nodes.is_empty())} lack="No path"/>
  <Stranded trips={@trips.filter(trip => trip.lacks_step_free_way)} lack="No step-free way"/>
}

pub view GapsAt(fork: NodeId) {
  <ul class="gaps">
    for i, gap in document.findings.gaps key i {
      if gap.approach.at == fork { <GapCard gap={gap}/> }
    }
  </ul>
}

view GapCard(gap: Gap) {
  live title = approach_name(document.current.network, gap.approach)

  <li>
    <h3>{@title}</h3>
    <p class="fault">{explain(document.current.network, gap.fault)}</p>
    <p class="muted lost">"No arrow for {place_names(document.current.network, gap.places)}"</p>
    if gap.fault is :left_off(:no_room(sign)) {
      <p class="muted advice">
        "You can give sign {sign} or the whole site more lines per face, change which places are Main, or give other places a shorter range."
      </p>
    }
    <div class="row">
      <span class="badge danger">{gap.trips.with_noun("trip", "trips")}</span>
      if gap.fault.sign() is some(sign) {
        <button class="ghost small" on.click={editor.show_sign(sign)}>
          <Icon name={icons.signpost}/>"Sign {sign}"
        </button>
      }
      <button class="ghost small" aria-label="Walk into {@title}" on.click={walk_into(gap)}>
        <Icon name={icons.footprints}/>"Walk it"
      </button>
      if has_fix(gap) {
        <button class="small" aria-label="Fix {@title}" on.click={fix(gap)}>"Fix"</button>
      }
    </div>
  </li>
}

view Stranded(trips: List<Trip>, lack: Str) {
  for node, place in document.current.network.places {
    starts = trips.filter(trip => trip.to == node).map(trip => trip.from)
    if starts.is_empty() { continue }
    <p class="alert warning">
      "{lack} to {place.name} from {place_names(document.current.network, starts)}."
    </p>
  }
}
