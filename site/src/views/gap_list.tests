import test_tabs { css, open_tab }
import ../driving { faults, open_plan, score, wording }
import ../rules/drawing { draw_path }
import ../rules/edits { add_place, post, with_signs }
import ../rules/geometry { Peg }
import ../rules/network { Network }
import ../rules/sites { close_forks, stairs_at_the_fork }

with test_tabs

// Sign 7 fails the 5 trips from the waterfall that don't take the stairs to the café. Sign 4 fails
// 3 of those too, and 4 each from the clifftop and the campsite. Sign 1 fails the trips to the
// buses and the car park from 5 places, of which only the café's and the toilets' are new.
test "each gap is listed with its cause, its places and its trips" {
  tab = open_tab("/")
  expect score(tab) == "{42 - 5 - 8 - 4} of 42"
  expect tab.texts(css(".gaps h3"))
    == ["Fork B, from the northeast", "Fork A, from the northeast", "Fork C, from the north"]
  expect tab.texts(css(".gaps .badge")) == ["11 trips", "10 trips", "5 trips"]
  expect faults(tab)[1] == "Sign 1 is seen from behind."
  expect tab.texts(css(".gaps .lost"))[1] == "No arrow for Buses, Car park"
}

test "a fix closes its gap, and can be undone, redone and reloaded" {
  tab = open_tab("/")
  tab.click("Fix Fork A, from the northeast")
  expect tab.is_visible("Added a sign.") and score(tab) == "29 of 42"
  tab.click("Undo")
  expect score(tab) == "25 of 42" and tab.is_disabled("Undo")
  tab.click("Redo")
  tab.reload()
  expect score(tab) == "29 of 42" and faults(tab).size == 2
}

test "fixing everything is one step" {
  tab = open_tab("/")
  tab.click("Fix all")
  expect score(tab) == "42 of 42" and tab.is_visible("Nobody is left guessing at a fork.")
  tab.click("Undo")
  expect faults(tab).size == 3 and not tab.is_visible("Nobody is left guessing at a fork.")
}

test "a sign that could mislead at another fork says so, and Fix signs the way without it" {
  tab = open_plan(with_signs(close_forks(), [post(3, -5, 180)]))
  expect faults(tab).has("Sign 1 is also read at Fork A, where its arrow could mislead.")
  tab.click("Fix Fork B, from the south")
  tab.click("Signs (2)")
  expect wording(tab, "#sign-1") == ["straight on: Falls 42 m"]
  expect tab.texts(css("#sign-1 .held")) == ["Left off because it could mislead at Fork A: Buses"]
  expect wording(tab, "#sign-2") == ["straight on: Falls 42 m", "left: Buses 30 m"]
}

test "a sign before stairs says why it leaves a step-free place off, and Fix signs it past them" {
  tab = open_plan(with_signs(stairs_at_the_fork(), [post(-3, 10, 180)]))
  expect faults(tab).has("Sign 1 stands before stairs, so it can't name a step-free place.")
  tab.click("Fix Fork A, from the south")
  tab.click("Signs (2)")
  expect tab.texts(css("#sign-1 .held"))
    == ["Left off because there are stairs before the fork: Café"]
  expect wording(tab, "#sign-2") == ["straight on: Falls 40 m", "right: Café 40 m"]
}

test "Fix says when it writes on the back of a sign" {
  tab = open_tab("/")
  tab.click("Fix Fork C, from the north")
  expect tab.is_visible("Sign 6 now has writing on both sides.") and score(tab) == "27 of 42"
  tab.click("Fix Fork B, from the northeast")
  expect tab.is_visible("Sign 3 now has writing on both sides.") and score(tab) == "32 of 42"
}

test "a sign is blank where three paths are too close for arrows, and the list and the walk say so" {
  why = "No arrow on sign 1 would mean the same path to everyone."
  var network = Network()
  for (name, x, y) in [("Gate", 0, 40), ("West", -7, -40), ("Falls", 0, -40), ("East", 7, -40)] {
    draw_path(edit network, Peg { x: 0, y: 0 }, Peg { x, y }, :level)
    add_place(edit network, name, x, y)
  }

  tab = open_plan(with_signs(network, [post(-3, 2, 180)]))
  expect tab.texts(css(`li:has([aria-label="Walk into Fork A, from the south"]) .fault`)) == [why]
  tab.click("Signs (1)")
  expect tab.texts(css("#sign-1 p")) == ["Blank. It has nowhere to point yet."]
  tab.click("Trips (12)")
  tab.click("Walk from Gate to Falls")
  expect tab.texts(css(".story p")) == [why]
}
