import test_tabs { css, open_tab, wait }
import ../driving { open_plan, warnings }
import ../rules/drawing { draw_path }
import ../rules/edits { add_place, post, with_signs }
import ../rules/geometry { Peg }
import ../rules/network { Network }

with test_tabs

test "a walk into a gap tells where the trail breaks" {
  tab = open_tab("/")
  tab.click("Walk into Fork C, from the north")
  expect tab.is_visible("Waterfall to Buses") and tab.count(css(".route line")) == 5
  expect tab.texts(css(".story button"))
    == ["Waterfall, at 0 m", "Fork C, at 29 m", "Fork B, at 63 m", "Fork A, at 93 m"]
  expect tab.texts(css(".story p"))[..2] == [
    "The arrow is left off until Fork C is signed.",
    "No sign can be read, so they have to guess.",
  ]
  tab.click("End the walk")
  expect tab.count(css(".walker")) == 0 and tab.is_visible("Fix all")
}

test "a trip is listed, and its walker reads each sign and arrives" {
  tab = open_tab("/")
  tab.set_frame_rate(10)
  tab.click("Trips (42)")
  expect tab.texts(css(`tr:has([aria-label="Walk from Waterfall to Buses"]) td`))
    == ["Waterfall", "Buses", "127", "4"]
  tab.click("Walk from Buses to Waterfall")
  tab.click("Fork A, at 34 m")
  expect tab.texts(css(".sought b")) == ["Waterfall"]
    and tab.texts(css(".current p")) == ["Sign 1 says bear left."]
  expect (tab.attribute(css(".walker"), "transform") else "").starts_with("translate(52 104)")
  tab.type("Distance walked", "110")
  tab.click("Play")
  wait(2s)
  expect tab.is_visible("127 of 127 m") and tab.is_visible("Play")
}

test "a walk shows only its own gaps, and the table keeps its order and fits" {
  tab = open_tab("/")
  tab.resize(1400, 900)
  tab.click("Trips (42)")
  expect not tab.overflows_horizontally(css(".findings-body"))
  tab.click(css("th button", text: "m"))
  tab.click("Walk from Buses to Toilets")
  expect tab.count(css(".guess")) == 0
  tab.click("End the walk")
  expect tab.count(css(".guess")) == 3
    and tab.texts(css("td")).filter(text => not text.is_empty())[2] == "61"
}

test "a walk can start from a sign's settings" {
  tab = open_tab("/")
  tab.click("Sign 7")
  tab.click("Walk into Fork C, from the north")
  expect tab.is_visible("Waterfall to Buses")
}

test "a walk with no step-free way says so, and why the sign before the stairs is no help" {
  var network = Network()
  draw_path(edit network, Peg { x: 0, y: 40 }, Peg { x: 0, y: -40 }, :level)
  draw_path(edit network, Peg { x: 0, y: 6 }, Peg { x: 0, y: 2 }, :stairs)
  draw_path(edit network, Peg { x: 0, y: 0 }, Peg { x: 40, y: 0 }, :level)
  add_place(edit network, "Gate", 0, 40)
  add_place(edit network, "Falls", 0, -40)
  add_place(edit network, "Café", 40, 0, is_step_free: true)
  tab = open_plan(with_signs(network, [post(-3, 10, 180)]))
  tab.click("Trips (6)")
  tab.click("Walk from Gate to Café")
  expect warnings(tab) == ["There's no step-free way, so this walk takes the stairs."]
  expect tab.texts(css(".story p"))
    == ["Sign 1 stands before stairs, so it can't name a step-free place."]
}
