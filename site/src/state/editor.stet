// The tool in hand and the thing that's selected.
import ../rules/area { Ground }
import ../rules/drawing { aimed_sign, draw_path, make_place }
import ../rules/geometry { Peg }
import ../rules/item { Item }
import ../rules/network { Surface }
import ../rules/plan { SignId }
import ../rules/sign { Sign }
import ./camera
import ./document
import ./tour

pub table Tool | label: Str | key: Str | surface: Surface? | ground: Ground? {
  select       | "Select"   | "v"      | none              | none
  path         | "Path"     | "p"      | :level            | none
  stairs       | "Stairs"   | "t"      | :stairs           | none
  place        | "Place"    | "d"      | none              | none
  sign         | "Sign"     | "s"      | none              | none
  building     | "Building" | "b"      | none              | :building
  trees        | "Trees"    | "e"      | none              | :trees
  rock         | "Rock"     | "r"      | none              | :rock
  water        | "Water"    | "w"      | none              | :water
}

pub var tool = Tool.select

// Where the path that's being drawn has got to.
pub var pen: Peg? = none

pub var shows_sightlines = true

var chosen: Item? = none

pub live selected = if @chosen is some(item) and item.is_in(document.current) {
  @chosen
} else {
  none
}

pub fn toggle_sightlines() { @shows_sightlines = not @shows_sightlines }

pub fn pick_up(new_tool: Tool) { (@tool, @pen, @chosen) = (new_tool, none, none) }

pub fn select(item: Item?) { (@tool, @pen, @chosen) = (:select, none, item) }

pub fn show_sign(id: SignId) {
  select(:sign(id))
  camera.bring_into_view(document.current.signs[id].at.spot())
}

// Forgets what may have gone from the plan, so that nothing new is mistaken for it.
pub fn forget_missing() { (@pen, @chosen) = (none, @selected) }

// Leaves one thing at a time: the path, then the tool or the selection, then the walk.
pub fn back_out() {
  if @pen is not none {
    @pen = none
  } else if @tool != :select or @selected is not none {
    select(none)
  } else {
    tour.stop()
  }
}

pub fn extend_path(to: Peg, surface: Surface) {
  from = replace(edit @pen, to) else return
  document.change(plan => draw_path(edit plan.network, from, to, surface))
}

pub fn add_place(at: Peg) {
  var plan = copy document.current
  node = make_place(edit plan.network, at)
  document.commit(plan)
  select(:node(node))
}

// It isn't aimed at a gap that's for want of room, where it would only repeat the full face.
pub fn sign_for(at: Peg) -> Sign {
  gaps = document.findings.gaps.filter(gap => not gap.has_no_room())
  aimed_sign(document.current, gaps.map(gap => gap.approach), at)
}

pub fn add_sign(at: Peg) {
  var plan = copy document.current
  id = plan.add_sign(sign_for(at))
  document.commit(plan)
  select(:sign(id))
}

pub fn remove_selected() {
  item = copy @selected else return
  @chosen = none
  document.change(plan => item.remove_from(edit plan))
}

pub fn nudge(east: Int, south: Int) {
  item = copy @selected else return
  document.change(plan => item.shift(edit plan, east, south))
  forget_missing()
}
