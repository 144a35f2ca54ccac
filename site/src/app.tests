import json
import test_tabs { css, open_tab }
import ./driving { click_map, drag_map, saved_plan, score, wording }
import ./rules/edits { with_signs }
import ./rules/geometry { Peg }
import ./rules/plan { Plan }
import ./rules/sites { three_ways }

with test_tabs

test "the example is drawn, with its three gaps" {
  tab = open_tab("/")
  expect tab.texts(css(".place text"))
    == ["Buses", "Waterfall", "Car park", "Café", "Toilets", "Campsite", "Clifftop"]
  expect tab.texts(css(".fork text")) == ["A", "B", "C", "D"]
  expect tab.texts(css(".fork.has-gap text")) == ["A", "B", "C"]
  expect tab.texts(css(".signpost.idle text")) == ["4", "7"]
  expect tab.count(css(".gravel line")) == 20 and tab.count(css(".treads line")) == 2
}

test "a site is drawn from nothing, and signed" {
  tab = open_tab("/")
  tab.click("New")
  tab.click("Empty site")
  expect score(tab) == "No trips yet"
  drag_map(tab, (-30, 0), (30, 0))
  drag_map(tab, (0, 20), (0, 1))
  for (name, x, y) in [("Rútur", 0, 20), ("Foss", -30, 0), ("Kaffi", 30, 0)] {
    tab.click("Place")
    click_map(tab, x, y)
    tab.type("Name", name)
  }

  tab.click("Sign")
  click_map(tab, 0, -4)
  expect wording(tab, ".inspector") == ["left: Foss 30 m", "right: Kaffi 30 m"]
  tab.click("Close")
  tab.click("Fix all")
  expect score(tab) == "6 of 6"
}

test "a saved copy opens again, and a damaged one changes nothing" {
  tab = open_tab("/")
  tab.click("Save a copy")
  [file] = tab.downloads() else panic("one download")
  expect file.name == "Huldufoss.json"
  tab.click("Fix all")
  tab.add_file("cut.json", "application/json", file.body[..200])
  tab.type(css("input[type=file]"), "cut.json")
  expect tab.is_visible("That file isn't a site plan, or it's damaged.")
    and score(tab) == "42 of 42"
  tab.add_file("whole.json", "application/json", file.body)
  tab.type(css("input[type=file]"), "whole.json")
  expect score(tab) == "25 of 42"
}

test "paths that cross in a file are joined when it's opened" {
  var network = three_ways()
  west = network.add_node(Peg { x: -20, y: 20 })
  east = network.add_node(Peg { x: 20, y: 20 })
  network.join(west, east, :level)
  tab = open_tab("/")
  tab.add_file("edited.json", "application/json", json.encode(with_signs(network, [])).bytes)
  tab.type(css("input[type=file]"), "edited.json")
  expect tab.texts(css(".fork text")) == ["A", "B"]
}

test "a plan that New has replaced can be brought back after a reload" {
  tab = open_tab("/")
  tab.type("Site name", "Our falls")
  tab.click("Fix all")
  tab.click("New")
  tab.click("Empty site")
  tab.reload()
  tab.click("New")
  tab.click("Back to Our falls (7 places, 14 signs)")
  expect score(tab) == "42 of 42" and tab.value("Site name") == "Our falls"
}

type Replacement = empty_site | example | file

test "each way of replacing a plan leaves every earlier one to go back to" {
  set_time_limit(120s)
  tab = open_tab("/")
  tab.add_file("other.json", "application/json", json.encode(with_signs(three_ways(), [])).bytes)
  var made = List<Plan>()
  for i, replacement in Replacement.all {
    tab.type("Site name", "Site {i}")
    made.push(saved_plan(tab))
    if replacement == :file {
      tab.type(css("input[type=file]"), "other.json")
    } else {
      tab.click("New")
      tab.click(if replacement == :example { "Example waterfall" } else { "Empty site" })
    }

    tab.reload()
  }

  for plan in made {
    tab.click("New")
    tab.click(css(`[role="menuitem"]`, showing: "Back to {plan.title} "))
    expect saved_plan(tab) == plan
  }
}

test "the page and its help fit a phone" {
  tab = open_tab("/")
  tab.resize(360, 740)
  expect not tab.overflows_horizontally(css("html"))
  tab.click("How it works")
  expect tab.is_visible("When a sign counts") and not tab.overflows_horizontally(css("dialog"))
}

test "nothing panics under random use" {
  set_time_limit(120s)
  open_tab("/").run_random_steps(80)
}

test "the page says so if the saved plan is damaged" {
  tab = open_tab("/")
  tab.store(:local, "plan", "nonsense")
  tab.reload()
  expect tab.is_visible("The saved plan couldn't be read, so this is the example.")
}
