import test_tabs { BrowserTab, css }
import ../driving { click_map, open_plan, open_small_site, saved_plan, score, wording }
import ../rules/edits { with_signs }
import ../rules/plan { Plan }
import ../rules/sites { cafe, signed_example, three_ways }

with test_tabs

const main_switch = "Main: give it a line before other places"

fn click_buses(tab: BrowserTab) { click_map(tab, 18, 104) }

fn click_toilets(tab: BrowserTab) { click_map(tab, 88, 94) }

test "a main place has a star on the map, and another then waits for the fork where it lost out" {
  var plan = signed_example()
  plan.signs[3].own_limit = :at_most(1)
  plan.signs[8].own_limit = :at_most(2)
  tab = open_plan(plan)
  expect tab.count(css(".main-place")) == 0
  click_buses(tab)
  tab.press_in(main_switch, "space")
  expect tab.texts(css(".place:has(.main-place) text")) == ["Buses"]
  tab.click("Close")
  tab.click("Signs (14)")
  expect tab.texts(css("#sign-8 .board b")) == ["Buses", "Waterfall"]
  expect tab.texts(css("#sign-8 .held"))
    == ["Left off until Fork B is signed: Café, Toilets, Car park"]
  tab.click("Undo")
  expect saved_plan(tab) == plan and tab.count(css(".main-place")) == 0
}

test "trips that are signed only near the end are counted, labeled and told as such" {
  tab = open_plan(signed_example())
  click_toilets(tab)
  expect tab.is_visible("It's named on 11 faces.") and tab.count(css(".near-the-end")) == 0
  tab.type("Sign it within", "64")
  expect tab.is_visible("It's named on 8 faces.") and score(tab) == "42 of 42"
  expect tab.is_visible("3 of them are signed only near the end.")
  tab.click("Close")
  tab.click("Trips (42)")
  expect tab.texts(css("tr:has(.near-end) button")) == ["Waterfall", "Clifftop", "Campsite"]
  expect not tab.overflows_horizontally(css(".findings-body"))
  tab.click("Walk from Campsite to Toilets")
  expect tab.texts(css(".story .out-of-range p"))
    == ["Toilets is signed only near the end. This fork is out of its range."]
  expect tab.count(css(".story .signed")) == 2
}

test "a blank or a taken name is refused, and typing is one step" {
  tab = open_small_site()
  click_map(tab, 40, 0)
  for text in ["C", ""] { tab.type("Name", text) }
  expect tab.is_visible("A place needs a name.")
  for text in ["buse", "buses "] { tab.type("Name", text) }
  expect tab.is_visible("Another place has that name.")
  expect saved_plan(tab).network.places[cafe].name == "Café"
  tab.type("Name", " Kaffihús ")
  click_map(tab, -4, 0)
  expect wording(tab, ".inspector").has("right: Kaffihús 40 m")
  tab.click("Undo")
  expect wording(tab, ".inspector").has("right: Café 40 m") and tab.is_disabled("Undo")
}

test "a range outside its bounds is refused, a blank one is none, and typing is one step" {
  tab = open_plan(with_signs(three_ways(), []))
  click_map(tab, 40, 0)
  for text in ["2", "20", "200", "2000"] { tab.type("Sign it within", text) }
  click_map(tab, 0, 40)
  expect tab.value("Sign it within") == ""
  click_map(tab, 40, 0)
  for text in ["9", "2001", "12.5", "far"] {
    tab.type("Sign it within", "10")
    tab.type("Sign it within", text)
    expect tab.is_visible("Give whole meters from 10 to 2,000, or leave it blank.")
    expect saved_plan(tab).network.places[cafe].range == 2000
  }

  tab.type("Sign it within", "")
  expect saved_plan(tab).network.places[cafe].range is none
  tab.click("Undo")
  expect tab.value("Sign it within") == "2000"
  tab.click("Undo")
  expect tab.value("Sign it within") == "" and tab.is_disabled("Undo")
}

test "a limit, a main place and a range are kept in a saved copy" {
  tab = open_plan(Plan { ..signed_example(), line_limit: :unlimited })
  tab.click("Signs (14)")
  tab.type("Lines per face", "4")
  click_buses(tab)
  tab.click(main_switch)
  tab.type("Sign it within", "150")
  tab.click("Save a copy")
  [file] = tab.downloads() else panic("one download")
  tab.click("New")
  tab.click("Empty site")
  tab.add_file("copy.json", "application/json", file.body)
  tab.type(css("input[type=file]"), "copy.json")
  expect tab.value("Lines per face") == "4"
  click_buses(tab)
  expect tab.is_checked(main_switch) and tab.value("Sign it within") == "150"
}

test "a place that's removed leaves its paths, and comes off every face" {
  tab = open_plan(signed_example())
  click_map(tab, 72, 122)
  tab.click("Remove the place, and keep its paths")
  expect tab.count(css(".fork")) == 4 and tab.count(css(".gravel line")) == 20
  expect score(tab) == "30 of 30"
  tab.click("Close")
  tab.click("Signs (14)")
  names = tab.texts(css(".board b"))
  expect names.has("Buses") and not names.has("Car park")
}

test "a fork that's made a place gets a name, and gives up its letter" {
  tab = open_plan(signed_example())
  click_map(tab, 52, 104)
  expect tab.texts(css(".inspector h2")) == ["Fork A"]
  tab.click("Make this a place")
  expect tab.value("Name") == "Place 8" and tab.texts(css(".fork text")) == ["A", "B", "C"]
  expect score(tab) == "44 of 56"
}

// What's said under the name, and under the range.
fn problems(tab: BrowserTab) -> List<Text> { tab.texts(css(".field-problem")) }

test "leaving a name or a range that's refused puts the old one back, and clears its message" {
  tab = open_plan(signed_example())
  click_toilets(tab)
  tab.type("Name", "buses")
  expect problems(tab) == ["Another place has that name.", ""]
  tab.focus("Sign it within")
  expect tab.value("Name") == "Toilets" and problems(tab) == ["", ""]
  tab.type("Sign it within", "9")
  expect problems(tab) == ["", "Give whole meters from 10 to 2,000, or leave it blank."]
  tab.focus("Name")
  expect tab.value("Sign it within") == "" and problems(tab) == ["", ""]
  expect saved_plan(tab) == signed_example()
}
