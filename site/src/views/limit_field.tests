import test_tabs { css, open_blank_tab, open_tab }
import ../driving { click_map, downloaded_rows, faults, open_plan, saved_plan, score, wording }
import ../rules/plan { Plan }
import ../rules/sign { Sign }
import ../rules/sites { gate_and_two_ways, signed_example }

with test_tabs

test "the example and an empty site start at six lines" {
  tab = open_tab("/")
  tab.click("Signs (13)")
  expect tab.value("Lines per face") == "6"
  tab.type("Lines per face", "No limit")
  expect saved_plan(tab).line_limit == :unlimited
  tab.click("New")
  tab.click("Empty site")
  expect tab.value("Lines per face") == "6"
}

test "the site's limit shortens the faces, the spreadsheets and the walks" {
  tab = open_plan(signed_example())
  tab.click("Signs (14)")
  tab.type("Lines per face", "4")
  expect score(tab) == "28 of 42"
  expect tab.texts(css("#sign-8 .board b")) == ["Toilets", "Café", "Car park", "Waterfall"]
  expect tab.texts(css("#sign-8 .held")) == ["Left off for want of room: Buses"]
  expect tab.has_text(css("#sign-11"), "Left off until Fork C is signed: Buses")
  tab.click("Download CSV")
  expect downloaded_rows(tab).count(row => row.starts_with("8,")) == 4
  expect downloaded_rows(tab).size == tab.count(css(".board li")) + 1

  tab.click("Unsigned (9)")
  tab.click("Download this list")
  expect downloaded_rows(tab)
    .has("Fork C, from the east,Sign 8 has no room for more lines.,Buses,2")
  tab.click("Walk into Fork C, from the east")
  expect tab.texts(css(".story p"))[..2]
    == ["The arrow is left off until Fork C is signed.", "Sign 8 has no room for more lines."]
}

test "a decision for want of room has advice and no Fix, and its limit can be undone" {
  plan = signed_example()
  tab = open_plan(plan)
  click_map(tab, plan.signs[14].at.x, plan.signs[14].at.y)
  expect tab.is_visible("Sign 14") and tab.texts(css("option"))[0] == "Same as the site (6)"
  tab.type("Lines per face", "1")
  expect tab.texts(css(".inspector .board .distance")) == ["27 m"] and score(tab) == "37 of 42"
  tab.click("Close")
  expect faults(tab) == ["Sign 14 has no room for more lines."]
  expect tab.has_text(css(".advice"), "give sign 14 or the whole site more lines per face")
  expect tab.texts(css(".gaps button")) == ["Sign 14", "Walk it"]
  tab.click("Fix all")
  expect tab.texts(css(".toast")).size == 1
    and tab.is_visible("1 decision is left for want of room.")
  tab.click("Undo")
  expect score(tab) == "42 of 42" and tab.is_disabled("Undo")
}

test "a sign can have no limit of its own, and go back to following the site" {
  tab = open_plan(Plan { ..gate_and_two_ways(), line_limit: :at_most(1) })
  click_map(tab, 0, -4)
  tab.type("Lines per face", "No limit")
  expect wording(tab, ".inspector") == ["left: West 30 m", "right: East 30 m"]
  tab.type("Lines per face", "Same as the site (1)")
  expect wording(tab, ".inspector") == ["right: East 30 m"]
  expect saved_plan(tab).signs[1].own_limit is none
  click_map(tab, 30, 0)
  tab.type("Name", "Yard")
  click_map(tab, 0, -4)
  expect wording(tab, ".inspector") == ["left: West 30 m"]
}

test "the arrow keys choose a sign's limit, and don't move the sign" {
  tab = open_plan(gate_and_two_ways())
  click_map(tab, 0, -4)
  tab.press_in("Lines per face", "down")
  expect saved_plan(tab).signs[1] == Sign { ..gate_and_two_ways().signs[1], own_limit: :at_most(1) }
}

// A saved plan with no limits, main places, ranges or marks, which still has to open. It's the
// compass rose, with eight lines on one face.
const file_with_no_limit =
  `{"title":"Rose","network":{"nodes":[[1,{"x":0,"y":0}],[2,{"x":0,"y":-40}],`
    + `[3,{"x":30,"y":-30}],[4,{"x":40,"y":0}],[5,{"x":30,"y":30}],[6,{"x":0,"y":40}],`
    + `[7,{"x":-30,"y":30}],[8,{"x":-40,"y":0}],[9,{"x":-30,"y":-30}]],"paths":[`
    + `[{"low":1,"high":2},"level"],[{"low":1,"high":3},"level"],[{"low":1,"high":4},"level"],`
    + `[{"low":1,"high":5},"level"],[{"low":1,"high":6},"level"],[{"low":1,"high":7},"level"],`
    + `[{"low":1,"high":8},"level"],[{"low":1,"high":9},"level"]],"places":[`
    + `[1,{"name":"Kiosk","symbol":"landmark","is_step_free":false}],`
    + `[2,{"name":"N","symbol":"landmark","is_step_free":false}],`
    + `[3,{"name":"NE","symbol":"landmark","is_step_free":false}],`
    + `[4,{"name":"E","symbol":"landmark","is_step_free":false}],`
    + `[5,{"name":"SE","symbol":"landmark","is_step_free":false}],`
    + `[6,{"name":"S","symbol":"landmark","is_step_free":false}],`
    + `[7,{"name":"SW","symbol":"landmark","is_step_free":false}],`
    + `[8,{"name":"W","symbol":"landmark","is_step_free":false}],`
    + `[9,{"name":"NW","symbol":"landmark","is_step_free":false}]]},`
    + `"signs":[[1,{"at":{"x":0,"y":-6},"facing":180,"letter_mm":20,"is_two_sided":false}]],"areas":[]}`

test "a saved plan that gives no limit keeps all its lines" {
  tab = open_blank_tab()
  tab.store(:local, "plan", file_with_no_limit)
  tab.visit("/")
  tab.click("Signs (1)")
  expect tab.texts(css(".board b")) == ["N", "NW", "W", "SW", "NE", "E", "SE", "S"]
  expect tab.value("Lines per face") == "No limit"
}
