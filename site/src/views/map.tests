import json
import test_tabs { BrowserTab, css }
import ../driving {
  begin_drag, click_map, drag_map, faults, on_screen, open_plan, open_small_site, point, saved_plan,
  score, warnings,
}
import ../rules/drawing { dragged_area, draw_path }
import ../rules/edits { add_place, post, with_signs }
import ../rules/geometry { Peg }
import ../rules/network { Link, Network }
import ../rules/plan { Plan }
import ../rules/sites { cafe, gate_and_two_ways, large_park, middle, signed_example, three_ways }
import ../state/editor { Tool }

with test_tabs

test "a path that's drawn across another makes a fork" {
  tab = open_small_site()
  tab.click("Stairs")
  for (x, y) in [(-20, 25), (20, 25), (20, 25), (30, 30)] { click_map(tab, x, y) }
  tab.press("escape")
  expect tab.texts(css(".fork text")) == ["A", "B"] and tab.count(css(".treads line")) == 2
  tab.press("d")
  click_map(tab, 20, 25)
  expect tab.texts(css(".place text")).has("Place 4") and score(tab) == "0 of 12"
}

test "a new sign aims itself, or faces the way that it's dragged" {
  tab = open_small_site()
  tab.click("Sign")
  click_map(tab, 4, -4)
  expect score(tab) == "4 of 6"
  tab.click("Sign")
  drag_map(tab, (3, 4), (30, 4))
  expect saved_plan(tab).signs[3] == post(3, 4, 90)
}

// From here, a sign could be read for longest by those who come from the gate.
test "a new sign faces a way in that has no sign, and not one whose sign is full" {
  tab = open_plan(Plan { ..gate_and_two_ways(), line_limit: :at_most(1) })
  tab.click("Sign")
  click_map(tab, 2, 5)
  expect saved_plan(tab).signs[2].facing == 270
}

test "a sign that's turned round by its handle is seen from behind" {
  tab = open_small_site()
  click_map(tab, -4, 0)
  drag_map(tab, (-4, 5), (-4, -20))
  tab.press("escape")
  expect saved_plan(tab).signs[1].facing == 0 and faults(tab).has("Sign 1 is seen from behind.")
}

test "a building hides a sign until it's deleted" {
  tab = open_small_site()
  tab.click("Building")
  drag_map(tab, (-12, 1), (-1, 7))
  expect score(tab) == "0 of 6"
  tab.press("delete")
  expect score(tab) == "2 of 6"
}

test "the findings follow a drag, and Escape puts it back" {
  tab = open_small_site()
  begin_drag(tab, (-4, 0), (-30, 0))
  expect score(tab) == "0 of 6"
  tab.press("escape")
  origin = on_screen(tab, 0.0, 0.0)
  point(tab, -20, 10)
  tab.pointer_up()
  expect on_screen(tab, 0.0, 0.0) == origin
  expect score(tab) == "2 of 6" and tab.is_disabled("Undo")
}

test "a drag and a nudge are one step each" {
  tab = open_small_site()
  begin_drag(tab, (-4, 0), (-10, 0))
  point(tab, -20, 5)
  tab.pointer_up()
  tab.press("up")
  expect saved_plan(tab).signs[1] == post(-20, 4, 180)
  for _ in 0..2 { tab.press("ctrl+z") }
  expect saved_plan(tab).signs[1] == post(-4, 0, 180)
}

test "what's deleted during a drag stays deleted, here or in another tab" {
  tab = open_small_site()
  begin_drag(tab, (-4, 0), (-10, 0))
  tab.press("delete")
  tab.pointer_up()
  expect saved_plan(tab).signs.is_empty()
  tab.click("Undo")
  begin_drag(tab, (-4, 0), (-10, 0))
  tab.store(:local, "plan", json.encode(with_signs(three_ways(), [])))
  point(tab, -20, 0)
  tab.pointer_up()
  expect saved_plan(tab).signs.is_empty() and tab.count(css(".signpost")) == 0
}

test "dragging the grass pans the map, and changes nothing" {
  tab = open_small_site()
  (before, _) = on_screen(tab, 10.0, 0.0)
  drag_map(tab, (20, 20), (30, 20))
  expect on_screen(tab, 0.0, 0.0).0.is_near(before, 1.0) and tab.is_disabled("Undo")
  tab.click("Show the whole site")
  expect on_screen(tab, 10.0, 0.0).0 == before
}

test "the scale bar is as long as it says" {
  tab = open_small_site()
  expect tab.texts(css(".scale-bar")) == ["10 m"]
  ten_meters = on_screen(tab, 10.0, 0.0).0 - on_screen(tab, 0.0, 0.0).0
  expect tab.bounding_box(css(".scale-bar")).width.is_near(ten_meters, 0.5)
}

test "a second finger turns a drag into a pinch" {
  tab = open_small_site()
  (x, y) = on_screen(tab, -4.0, 0.0)
  tab.finger_down(css("#map"), x, y)
  tab.finger_move(css("#map"), x - 150.0, y)
  expect score(tab) == "0 of 6"
  tab.finger_down(css("#map"), x + 100.0, y, finger: 2)
  tab.finger_move(css("#map"), x + 300.0, y, finger: 2)
  tab.finger_up(finger: 2)
  tab.finger_up()
  expect score(tab) == "2 of 6" and tab.is_disabled("Undo")
  expect tab.texts(css(".scale-bar")) == ["5 m"]
}

test "a large park can be signed, and a fork dragged away from its signs" {
  set_time_limit(120s)
  tab = open_plan(with_signs(large_park(), []))
  tab.click("Fix all")
  expect score(tab) == "132 of 132"
  begin_drag(tab, (120, 80), (123, 83))
  for step in 4..14 { point(tab, 120 + step, 80 + step) }
  tab.pointer_up()
  expect faults(tab).has("There's no sign here.")
}

fn fork_pegs(tab: BrowserTab) -> List<Peg> {
  network = saved_plan(tab).network
  network.forks().map(fork => network.nodes[fork])
}

test "stairs that are dragged along a slanting path are part of it" {
  (from, to) = each(((7, 2), (13, 5)), ((13, 5), (7, 2)))
  var network = Network()
  draw_path(edit network, Peg { x: 0, y: 0 }, Peg { x: 40, y: 14 }, :level)
  add_place(edit network, "Gate", 0, 0)
  add_place(edit network, "Falls", 40, 14, is_step_free: true)
  tab = open_plan(with_signs(network, []))
  tab.click("Stairs")
  drag_map(tab, from, to)
  tab.press("escape")
  for _ in 0..2 {
    expect fork_pegs(tab).is_empty() and faults(tab).is_empty()
    expect tab.count(css(".gravel line")) == 3 and tab.count(css(".treads line")) == 1
    expect warnings(tab) == ["No step-free way to Falls from Gate."]
    tab.reload()
  }
}

test "stairs along the example's path to the toilets take them off every sign" {
  tab = open_plan(signed_example())
  tab.click("Stairs")
  drag_map(tab, (85, 91), (71, 82))
  tab.press("escape")
  expect tab.texts(css(".fork text")) == ["A", "B", "C", "D"]
  expect warnings(tab) == [
    "No step-free way to Waterfall from Toilets, Clifftop.",
    "No step-free way to Toilets from Buses, Waterfall, Café, Car park, Clifftop, Campsite.",
  ]
  tab.click("Signs (14)")
  names = tab.texts(css(".board b"))
  expect names.has("Buses") and not names.has("Toilets")
}

test "an end that's dropped on the top or the foot of a short flight joins it there" {
  (y, stranded) = each((0, "Gate"), (2, "Falls"))
  var network = Network()
  draw_path(edit network, Peg { x: 0, y: 20 }, Peg { x: 0, y: -20 }, :level)
  draw_path(edit network, Peg { x: 0, y: 2 }, Peg { x: 0, y: 0 }, :stairs)
  draw_path(edit network, Peg { x: 30, y: 0 }, Peg { x: 15, y: 0 }, :level)
  add_place(edit network, "Gate", 0, 20)
  add_place(edit network, "Falls", 0, -20)
  add_place(edit network, "Toilets", 30, 0, is_step_free: true)
  tab = open_plan(with_signs(network, []))
  for _ in 0..2 { tab.click("Zoom in") }
  drag_map(tab, (15, 0), (0, y))
  tab.press("escape")
  expect fork_pegs(tab) == [Peg { x: 0, y }]
  expect warnings(tab) == ["No step-free way to Toilets from {stranded}."]
}

test "a press that's near both handles of some scenery takes the nearer" {
  grabs_start = each(true, false)
  (start, end, target) = (Peg { x: 20, y: 20 }, Peg { x: 21, y: 20 }, Peg { x: 30, y: 30 })
  var plan = with_signs(three_ways(), [])
  plan.areas.push(dragged_area(:trees, start, end))
  tab = open_plan(plan)
  click_map(tab, 20, 20)
  drag_map(tab, (if grabs_start { 20 } else { 21 }, 20), (30, 30))
  area = saved_plan(tab).areas[0]
  expect (area.from, area.to) == if grabs_start { (target, end) } else { (start, target) }
}

// Goes to the map by Tab. Its crosshair starts in the middle of the view, which is at (20, 0).
fn tab_to_map(tab: BrowserTab) {
  tab.focus("How it works")
  tab.press("tab")
}

// Moves the crosshair, ten meters at a time with Shift, and then one at a time.
fn aim(tab: BrowserTab, from: (Int, Int), to: (Int, Int)) {
  for (meters, less, more) in [(to.0 - from.0, "left", "right"), (to.1 - from.1, "up", "down")] {
    key = if meters < 0 { less } else { more }
    for _ in 0..meters.abs() / 10 { tab.press("shift+{key}") }
    for _ in 0..meters.abs() % 10 { tab.press(key) }
  }
}

test "a place can be picked and renamed with only a keyboard" {
  tab = open_small_site()
  tab_to_map(tab)
  expect tab.is_focused(css("#map"))
  aim(tab, (20, 0), (40, 0))
  tab.press("enter")
  tab.type("Name", "Kaffihús")
  expect tab.texts(css(".place text")).has("Kaffihús")
}

test "a path can be picked and marked with only a keyboard" {
  tab = open_small_site()
  tab_to_map(tab)
  tab.press("enter")
  for _ in 0..30 {
    if not tab.is_focused("Keep visitors off it") { tab.press("tab") }
  }

  tab.press("space")
  expect saved_plan(tab).network.marked.keys() == [Link(middle, cafe)]
  tab.press("ctrl+z")
  expect not tab.is_checked("Keep visitors off it")
}

// A click on one spot, or a drag from it to another.
data Gesture { from: (Int, Int), to: (Int, Int)? = none }

// With Select, these pick the trees, stretch them, move a sign and move a place.
const routine: List<Gesture> = [
  Gesture { from: (20, 20) },
  Gesture { from: (30, 20), to: (30, 30) },
  Gesture { from: (-4, 0), to: (-10, 11) },
  Gesture { from: (40, 0), to: (40, -10) },
]

fn with_mouse(tab: BrowserTab) {
  for Gesture { from, to } in routine {
    if to is some(end) { drag_map(tab, from, end) } else { click_map(tab, from.0, from.1) }
  }
}

fn with_keyboard(tab: BrowserTab) {
  var at = (20, 0)
  tab_to_map(tab)
  for Gesture { from, to } in routine {
    aim(tab, at, from)
    at = to else from
    tab.press(if to is none { "enter" } else { "space" })
    aim(tab, from, at)
    if to is not none { tab.press("space") }
  }
}

test "each tool does the same from the keyboard as with a mouse" {
  set_time_limit(120s)
  tool = each(Tool.all)
  var plan = with_signs(three_ways(), [post(-4, 0, 180)])
  plan.areas.push(dragged_area(:trees, Peg { x: 10, y: 20 }, Peg { x: 30, y: 20 }))
  var results = List<Plan>()
  for has_mouse in [true, false] {
    tab = open_plan(plan)
    tab.click(tool.label)
    if has_mouse { with_mouse(tab) } else { with_keyboard(tab) }
    results.push(saved_plan(tab))
    tab.close()
  }

  expect results[0] != plan and results[1] == results[0]
}
