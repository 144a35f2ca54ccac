import test_tabs { BrowserTab, css }
import ../driving {
  click_map, drag_map, faults, on_screen, open_plan, open_small_site, saved_plan, score, warnings,
  wording,
}
import ../rules/drawing { dragged_area }
import ../rules/edits { post, with_signs }
import ../rules/geometry { Peg }
import ../rules/sites { direct_path, marked_site, signed_example, three_ways, two_ways_to_falls }

with test_tabs

test "a sign's wording follows its facing and its sides" {
  tab = open_small_site()
  click_map(tab, -4, 0)
  expect wording(tab, ".inspector") == ["straight on: Falls 40 m", "right: Café 40 m"]
  tab.type("Facing", "0")
  expect wording(tab, ".inspector") == ["straight on: Buses 40 m", "left: Café 40 m"]
  tab.click("Write on the back too")
  expect score(tab) == "4 of 6" and tab.count(css(".lit")) == 2
}

// The sign is 4 m to one side, so it's read from 4 m before the fork out to its reach.
test "taller letters are read from further down the path" {
  tab = open_small_site()
  click_map(tab, -4, 0)
  expect tab.count(css(".pace")) == 14 - 3
  tab.type("Letter height", "100")
  expect tab.is_visible("100 mm, read from 30.0 m") and tab.count(css(".pace")) == 29 - 3
  tab.press_in("Letter height", "left")
  expect saved_plan(tab).signs[1].at == post(-4, 0, 180).at
}

test "a step-free place comes off the signs when its only path gets stairs" {
  tab = open_small_site()
  click_map(tab, 20, 0)
  expect tab.is_visible("Path, 40 m")
  tab.click("Has stairs")
  click_map(tab, 40, 0)
  tab.click("Step-free: never sign it by stairs")
  click_map(tab, -4, 0)
  expect wording(tab, ".inspector") == ["straight on: Falls 40 m"]
  tab.click("Close")
  tab.click("Fix all")
  expect tab.is_visible("No step-free way to Café from Buses, Falls.")
  expect faults(tab).size == 2 and tab.is_visible("No sign was found for 2 decisions.")
}

test "trees can be stretched, moved and widened until they hide a sign" {
  tab = open_small_site()
  tab.click("Trees")
  click_map(tab, -30, 20)
  drag_map(tab, (-30, 20), (-20, 20))
  drag_map(tab, (-25, 20), (-20, 3))
  expect score(tab) == "2 of 6"
  tab.type("Width", "28")
  expect score(tab) == "0 of 6"
}

test "undoing the sign that's selected closes its settings" {
  tab = open_small_site()
  tab.click("Sign")
  click_map(tab, 30, 30)
  expect tab.is_visible("Blank. It isn't within 12 m of a fork.")
  tab.click("Undo")
  tab.click("Fix all")
  expect tab.count(css(".inspector")) == 0
}

test "undoing a slide doesn't also undo the name that was typed before it" {
  tab = open_small_site()
  click_map(tab, 40, 0)
  tab.type("Name", "Kaffihús")
  click_map(tab, -4, 0)
  tab.type("Facing", "0")
  tab.click("Undo")
  expect wording(tab, ".inspector").has("right: Kaffihús 40 m")
}

// Every field and slider that changes the plan as it's used, and where to click to get at it.
table Control | label: Str       | spot: (Int, Int) {
  title       | "Site name"      | (40, 0)
  cafe_name   | "Name"           | (40, 0)
  bus_name    | "Name"           | (0, 40)
  cafe_range  | "Sign it within" | (40, 0)
  facing      | "Facing"         | (-4, 0)
  letters     | "Letter height"  | (-4, 0)
  width       | "Width"          | (20, 20)
}

test "whichever control follows another, each is a step of its own for Undo" {
  set_time_limit(120s)
  var plan = with_signs(three_ways(), [post(-4, 0, 180)])
  plan.areas.push(dragged_area(:trees, Peg { x: 15, y: 20 }, Peg { x: 25, y: 20 }))
  tab = open_plan(plan)
  for i, first in Control.all {
    for second in Control.all[..i] + Control.all[i + 1..] {
      var versions = List<Plan>()
      for (control, value) in [(first, "21"), (second, "22")] {
        versions.push(saved_plan(tab))
        click_map(tab, control.spot.0, control.spot.1)
        tab.type(control.label, value)
      }

      for version in reverse versions {
        tab.click("Undo")
        expect saved_plan(tab) == version
      }
    }
  }
}

const keep_off = "Keep visitors off it"

fn trips_along(tab: BrowserTab) -> Text { tab.texts(css(".trips-along")).join("") }

// How many paths are tinted, and how many have a cross.
fn shown_marks(tab: BrowserTab) -> (Int, Int) {
  (tab.count(css(".kept-off line")), tab.count(css(".keep-off")))
}

test "marking the stairs sends their trip round, and Undo brings it back" {
  tab = open_plan(signed_example())
  click_map(tab, 65, 39)
  expect not tab.is_checked(keep_off) and shown_marks(tab) == (0, 0)
  expect trips_along(tab) == "1 trip goes along it."
  tab.click(keep_off)
  expect trips_along(tab) == "0 trips go along it." and score(tab) == "42 of 42"
  expect shown_marks(tab) == (1, 1) and tab.count(css(".treads line")) == 2
  click_map(tab, 97, 39)
  expect wording(tab, ".inspector").has("bear left: Café 96 m")
  tab.click("Undo")
  expect wording(tab, ".inspector").has("bear right: Café 87 m")
  expect shown_marks(tab) == (0, 0) and tab.is_disabled("Undo")
}

test "a marked path that can't be avoided keeps its trips, and its mark outlasts stairs and a reload" {
  tab = open_plan(signed_example())
  click_map(tab, 58, 90)
  tab.click(keep_off)
  expect trips_along(tab) == "20 trips go along it." and score(tab) == "42 of 42"
  for _ in 0..2 {
    tab.click("Has stairs")
    expect tab.is_checked(keep_off)
  }

  tab.reload()
  click_map(tab, 58, 90)
  expect tab.is_checked(keep_off)
  tab.click(keep_off)
  expect saved_plan(tab) == signed_example()
}

test "the table of trips and the walk go round a marked path" {
  tab = open_plan(two_ways_to_falls())
  click_map(tab, 0, -20)
  tab.click(keep_off)
  tab.click("Close")
  tab.click("Trips (2)")
  expect tab.texts(css(`tr:has([aria-label="Walk from Gate to Falls"]) td`))
    == ["Gate", "Falls", "140", "None"]
  tab.click("Walk from Gate to Falls")
  expect tab.count(css(".route line")) == 4 and tab.texts(css(".story p")) == ["Sign 1 says right."]
}

test "both halves of a split path are still marked when a saved copy is opened" {
  tab = open_plan(marked_site([direct_path]))
  tab.click("Path")
  drag_map(tab, (0, -20), (-10, -20))
  tab.click("Save a copy")
  [file] = tab.downloads() else panic("one download")
  tab.click("New")
  tab.click("Empty site")
  expect shown_marks(tab) == (0, 0)
  tab.add_file("copy.json", "application/json", file.body)
  tab.type(css("input[type=file]"), "copy.json")
  expect shown_marks(tab) == (2, 2)
  for (x, y, is_marked) in [(0, -30, true), (0, -12, true), (-5, -20, false)] {
    click_map(tab, x, y)
    expect tab.is_checked(keep_off) == is_marked
  }
}

test "a path can be marked by touch on a phone" {
  tab = open_plan(signed_example())
  tab.resize(360, 740)
  tab.reload()
  (x, y) = on_screen(tab, 136.0, 67.0)
  tab.finger_down(css("#map"), x, y)
  tab.finger_up()
  tab.tap(keep_off)
  expect shown_marks(tab) == (1, 1) and not tab.overflows_horizontally(css("html"))
}

test "deleting the only path to a place takes its fork away, and warns of the trips that are lost" {
  tab = open_plan(signed_example())
  click_map(tab, 62, 113)
  tab.click("Delete")
  expect tab.count(css(".fork")) == 3 and score(tab) == "30 of 42"
  expect warnings(tab)
    .has("No path to Car park from Buses, Waterfall, Café, Toilets, Clifftop, Campsite.")
}

test "a place's settings and a sign's fit a phone" {
  tab = open_plan(signed_example())
  tab.resize(360, 740)
  tab.reload()
  for (x, y, label) in [(88, 94, "Sign it within"), (99, 57, "Lines per face")] {
    click_map(tab, x, y)
    tab.type(label, "12")
    expect not tab.overflows_horizontally(css("html"))
  }

  expect saved_plan(tab).signs[8].own_limit == :at_most(12)
}
