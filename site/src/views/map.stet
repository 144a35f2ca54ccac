// The site plan, layer by layer.
import page
import extra/gestures
import ../state/camera
import ../state/crosshair
import ../state/document
import ../state/editor
import ../state/pointer
import ../state/tour
import ./highlights { Crosshair, Handles, NextClick, Selection, Sightlines }
import ./markers { GapMarker, KeepOffBadges, Nodes, Signpost }
import ./terrain { BuildingsAndTrees, Paths, Patterns, RockAndWater }
import ./walk { WalkRoute, WalkerMarker }

pub view SiteMap() {
  task follow_size {
    camera.fit()
    await page.watch_rect("#map", found => if found is some(rect) {
      camera.resize(rect.width, rect.height)
    })
  }

  <svg
    id="map"
    viewBox="0 0 {camera.width} {camera.height}"
    role="application"
    aria-label="Site plan"
    tabindex="0"
    class.drawing={editor.tool != :select}
    class.can-grab={pointer.can_grab}
    on.keyup={if event.key == "Tab" { crosshair.show() }}
    on.keydown={
      if crosshair.press(event) {
        event.prevent_default()
        event.stop_propagation()
      }
    }
    on.blur={crosshair.hide()}
    on.pointerdown={
      crosshair.hide()
      pointer.press(event)
    }
    on.pointermove={pointer.move(event)}
    on.pointerup={pointer.lift(event)}
    on.pointercancel={pointer.cancel(event)}
    on.pointerleave={pointer.leave()}
    on.wheel.prevent={camera.follow(gestures.wheel(event, always_zooms: true))}
  >
    <Patterns/>
    <g
      id="site"
      transform="translate({camera.placement.x} {camera.placement.y}) scale({camera.placement.scale})"
    >
      <Layers/>
    </g>
  </svg>
}

// They're listed from the ground up.
view Layers() {
  <rect class="survey-grid" x="-2000" y="-2000" width="4000" height="4000"/>
  <RockAndWater areas={document.current.areas}/>
  <Paths network={document.current.network}/>
  <BuildingsAndTrees areas={document.current.areas}/>
  if editor.shows_sightlines and editor.selected is not some(:sign(_)) {
    <g class="all-sightlines">
      for _, sign in document.current.signs { <Sightlines sign={sign}/> }
    </g>
  }
  if tour.trip is some(trip) { <WalkRoute trip={trip}/> }
  for i, gap in document.findings.gaps key i {
    if tour.shows(gap) { <GapMarker approach={gap.approach}/> }
  }
  <Selection/>
  <KeepOffBadges network={document.current.network}/>
  <Nodes/>
  for id, sign in document.current.signs {
    <Signpost id={id} sign={sign} is_idle={not document.findings.has_readers(id)}/>
  }
  <WalkerMarker/>
  <Handles/>
  <NextClick/>
  <Crosshair/>
}
