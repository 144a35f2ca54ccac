/* Lengths on the ground are in meters, and those inside a marker are in pixels. */
#map {
  display: block;
  width: 100%;
  height: 100%;
  font-size: 16px;
  touch-action: none;
  user-select: none;
}

#map line { stroke-linecap: round }
#map text { text-anchor: middle; dominant-baseline: central; font-weight: 700 }

#grid path { fill: none; stroke: light-dark(#3d55231c, #ffffff10); stroke-width: 0.3 }
.survey-grid { fill: url(#grid) }
#basalt rect { fill: light-dark(#737b7c, #4a5153) }
#basalt path { fill: none; stroke: light-dark(#5b6365, #363c3e); stroke-width: 0.3 }
.rock { stroke: url(#basalt) }
.scree { stroke: light-dark(#434b4d, #1b2021) }
.bank { stroke: light-dark(#b4c6b4, #34484a) }
.water { stroke: light-dark(#8ccbdb, #2f6c82) }
.deep { stroke: light-dark(#74bdd3, #286076) }
.falls rect { fill: #c9ecf4 }
.falls line { stroke: #fff; stroke-width: 0.55; stroke-dasharray: 4 2 }
.falls circle { fill: #fff; opacity: 0.75 }
.verge { stroke: light-dark(#a59673, #1b211a) }
.gravel { stroke: light-dark(#fbf4e0, #a39b84) }
#map .kept-off line { stroke: light-dark(#cfaee0, #ab8bc2); stroke-linecap: butt }
#map .treads line { stroke: #5f5033; stroke-dasharray: 0.4 0.7; stroke-linecap: butt }
#map :is(.shadow, .roof, .roof-shade) { stroke-linecap: butt }
.shadow { stroke: #0003 }
.roof { stroke: #a8664c }
.roof-shade { stroke: #874d38 }
.undergrowth { stroke: light-dark(#4f7a45, #22391f) }
.crown { stroke: #2e532a66; stroke-width: 0.2 }
.crown-0 { fill: light-dark(#6f9d54, #3e6234) }
.crown-1 { fill: light-dark(#84ae5e, #4a7039) }
.crown-2 { fill: light-dark(#5f8e4d, #35562e) }

.bend circle { fill: light-dark(#a59673, #4d4839) }
.keep-off circle { fill: #63307f; stroke: #fff; stroke-width: 1.5 }
.keep-off path { stroke: #fff; stroke-width: 2; stroke-linecap: round }
.fork circle { fill: #fff; stroke: var(--signed-green); stroke-width: 2.5 }
.fork text { fill: var(--ink); font-size: 11px }
.place { color: #fff }
.place > rect { fill: var(--ink); stroke: #fff; stroke-width: 2 }
.has-gap > :is(circle, rect) { stroke: var(--gap-red); stroke-width: 3 }
.step-free > circle { fill: var(--access-blue); stroke: #fff; stroke-width: 2 }
.main-place > circle { fill: var(--sign-yellow); stroke: #fff; stroke-width: 2 }
.main-place svg { color: var(--ink); fill: var(--ink) }

.place > text {
  font-size: 13px;
  fill: light-dark(var(--ink), #fff);
  stroke: light-dark(#f3f6e8, #1b241b);
  stroke-width: 4;
  stroke-linejoin: round;
  paint-order: stroke;
}

.gap-run { stroke: var(--gap-red); opacity: 0.8 }
.guess circle { fill: var(--gap-red); stroke: #fff; stroke-width: 1.5 }
.guess text { fill: #fff; font-size: 11px }

.signpost :is(path, circle) {
  fill: var(--sign-yellow);
  stroke: var(--ink);
  stroke-width: 1.2;
  stroke-linejoin: round;
}

.signpost.idle :is(path, circle) { fill: #e4e2dc }
.signpost rect { fill: var(--ink) }
.signpost text { fill: var(--ink); font-size: 9px }

.route { stroke: var(--access-blue) }
.gaze { fill: #1763c62e; stroke: #1763c680; stroke-width: 0.2 }
.walker ellipse { fill: #f0701e; stroke: #fff; stroke-width: 2 }
.walker circle { fill: var(--ink) }

#map { outline: none }
#map.drawing { cursor: crosshair }
#map.can-grab { cursor: move }
.halo circle { fill: #1763c622; stroke: var(--access-blue); stroke-width: 2 }
.glow { stroke: var(--access-blue); opacity: 0.35 }
#map .glow.square { stroke-linecap: butt }
.tether { stroke: var(--access-blue) }
.handle circle { fill: #fff; stroke: var(--access-blue); stroke-width: 2.5 }
.crosshair path { stroke: var(--access-blue); stroke-width: 3; stroke-linecap: round }
.faint { opacity: 0.7 }
.lit { fill: #ffd83d66; stroke: #c9970a; stroke-width: 0.15; stroke-linejoin: round }
.all-sightlines .lit { opacity: 0.5 }
.pace { fill: var(--signed-green) }
