// Turns presses on the map into taps, drags and pans.
import extra/gestures { Pointers }
import ../rules/drawing { snap }
import ../rules/geometry { Peg, Segment, Spot }
import ../rules/grip { Grip }
import ../rules/item { Item, item_at }
import ../rules/plan { Plan }
import ./camera
import ./document
import ./editor

// These are in pixels: how near a press has to be, and how far a sign's handle is from it.
const reach = 13.0
const handle_distance = 46.0

data Drag { grip: Grip, start: Spot, base: Plan }

var pointers = Pointers.new()
var drag: Drag? = none

// Where the mouse or the crosshair is, while it's over the map and no button is down.
pub var hover: Spot? = none

live slack = reach * camera.pixel

pub live handles: List<(Grip, Spot)> = match editor.selected {
  some(:sign(id)) => {
    sign = document.current.signs[id]
    [(:facing(id), sign.at.spot().moved(sign.facing, handle_distance * camera.pixel))]
  }
  some(:area(position)) => {
    spine = document.current.areas[position].spine()
    [(:area_end(position), spine.to), (:area_start(position), spine.from)]
  }
  else => []
}

pub live can_grab = editor.tool == :select and @hover is some(spot) and grip_at(spot) is not none

pub fn snapped(spot: Spot) -> Peg { snap(document.current.network, spot, @slack) }

// Dragging a path or unselected scenery pans the map, since they cover much of it.
fn grip_at(spot: Spot) -> Grip? {
  if editor.tool.surface is some(surface) { return :new_path(surface) }
  if editor.tool.ground is some(ground) { return :new_area(ground) }
  if editor.tool == :sign { return :new_sign }
  if editor.tool != :select { return none }
  if @handles.min_by(handle => handle.1.distance_to(spot)) is some((grip, at))
      and at.distance_to(spot) <= @slack {
    return grip
  }

  item = try item_at(document.current, spot, @slack)
  match item {
    :node(_) | :sign(_) => :whole(item)
    :area(_) if editor.selected == item => :whole(item)
    else => none
  }
}

pub fn press(event: PointerEvent) {
  if event.button > 1 { return }
  @pointers.press(event)
  put_back()

  // The middle button or a second finger moves the map, whatever the tool.
  if event.button == 1 or @pointers.count() > 1 { return }
  grab(camera.spot_under(event.x, event.y))
}

pub fn grab(start: Spot) {
  @drag = Drag { grip: grip_at(start) else return, start, base: document.committed }
}

pub fn move(event: PointerEvent) {
  spot = camera.spot_under(event.x, event.y)
  if @pointers.count() == 0 { @hover = spot }
  motion = @pointers.move(event) else return
  @hover = none
  if @drag is none { camera.follow(motion) } else { point_at(spot) }
}

pub fn point_at(spot: Spot) {
  @hover = if @drag is none { spot } else { none }
  held = copy @drag else return
  if held.grip is :whole(item) { editor.select(item) }
  _ = preview(held, spot)
}

// Shows where a drag has got to, unless the plan has changed under it, and returns what it adds.
fn preview(held: Drag, spot: Spot) -> Item? {
  if held.base != document.committed { return none }
  var plan = copy held.base
  added = held.grip.drag(edit plan, Segment { from: held.start, to: spot }, @slack)
  document.preview(plan)
  added
}

pub fn lift(event: PointerEvent) {
  spot = camera.spot_under(event.x, event.y)
  is_tap = @pointers.lift(event) and event.button == 0
  if is_tap { end_tap(spot) } else { _ = let_go(spot) }
}

pub fn click(spot: Spot) {
  grab(spot)
  end_tap(spot)
}

// A tap draws scenery as a drag does, in its usual size.
fn end_tap(spot: Spot) {
  if @drag?.grip is some(:new_area(_)) {
    _ = let_go(spot)
  } else {
    @drag = none
    tap(spot)
  }
}

// Ends the drag, and returns whether there was one.
pub fn let_go(spot: Spot) -> Bool {
  held = @drag.take() else return false
  if preview(held, spot) is some(added) { editor.select(added) }
  document.keep_preview()
  editor.forget_missing()
  true
}

fn tap(spot: Spot) {
  if editor.tool.surface is some(surface) {
    is_on_pen = editor.pen is some(pen) and pen.spot().distance_to(spot) <= @slack
    if is_on_pen { editor.back_out() } else { editor.extend_path(snapped(spot), surface) }
  }

  match editor.tool {
    :select => editor.select(item_at(document.current, spot, @slack))
    :place => editor.add_place(snapped(spot))
    :sign => editor.add_sign(spot.peg())
    else => {}
  }
}

pub fn cancel(event: PointerEvent) {
  @pointers.cancel(event)
  put_back()
}

pub fn leave() { @hover = none }

fn put_back() {
  document.drop_preview()
  @drag = none
}

// Puts back whatever was being dragged, and returns whether anything was. The rest of that gesture
// is ignored, or it would go on to pan the map or count as a click.
pub fn abandon_drag() -> Bool {
  if @drag is none { return false }
  put_back()
  @pointers = Pointers.new()
  true
}
