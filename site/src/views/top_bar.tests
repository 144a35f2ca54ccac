import json
import random
import test_tabs { BrowserTab, css, open_tab }
import ../driving { saved_plan, score }
import ../rules/edits { with_signs }
import ../rules/geometry { Peg }
import ../rules/plan { Plan, empty_site }
import ../rules/shelf { Shelf }
import ../rules/sites { three_ways }

with test_tabs

// The names of the plans under New, in order.
fn listed(tab: BrowserTab) -> List<Text> {
  tab.click("New")
  labels = tab.texts(css(`[role="menuitem"]`))
  tab.press("escape")
  labels.filter_map(label => Text((try label.strip_prefix("Back to ")).cut(' ').0))
}

fn make_site(tab: BrowserTab, name: Str) {
  tab.click("New")
  tab.click("Empty site")
  tab.type("Site name", name)
}

fn go_back_to(tab: BrowserTab, name: Str) {
  tab.click("New")
  tab.click("Back to {name} (0 places, 0 signs)")
}

test "a plan that New has replaced can be brought back after a reload" {
  tab = open_tab("/")
  tab.type("Site name", "Our falls")
  tab.click("Fix all")
  tab.click("New")
  tab.click("Empty site")
  tab.reload()
  tab.click("New")
  tab.click("Back to Our falls (7 places, 14 signs)")
  expect score(tab) == "42 of 42" and tab.value("Site name") == "Our falls"
}

type Replacement = empty_site | example | file

test "each way of replacing a plan leaves every earlier one to go back to" {
  set_time_limit(120s)
  tab = open_tab("/")
  tab.add_file("other.json", "application/json", json.encode(with_signs(three_ways(), [])).bytes)
  var made = List<Plan>()
  for i, replacement in Replacement.all {
    tab.type("Site name", "Site {i}")
    made.push(saved_plan(tab))
    if replacement == :file {
      tab.type(css("input[type=file]"), "other.json")
    } else {
      tab.click("New")
      tab.click(if replacement == :example { "Example waterfall" } else { "Empty site" })
    }

    tab.reload()
  }

  for plan in made {
    tab.click("New")
    tab.click(css(`[role="menuitem"]`, showing: "Back to {plan.title} "))
    expect saved_plan(tab) == plan
  }
}

test "going back to the oldest plan, and undoing or redoing that, loses none" {
  set_time_limit(120s)
  redoes = each(false, true)
  tab = open_tab("/")
  for name in "A B C D E F G H I J K".words() { make_site(tab, name) }
  expect listed(tab).join("") == "JIHGFEDCBA"
  go_back_to(tab, "A")
  tab.click("Undo")
  if redoes { tab.click("Redo") }
  tab.reload()
  expect tab.value("Site name") == if redoes { "A" } else { "K" }
  expect listed(tab).join("") == if redoes { "KJIHGFEDCB" } else { "JIHGFEDCBA" }
}

// The plans that would outlast the page. An empty site with no name is nobody's work.
fn kept(tab: BrowserTab) -> List<Text> {
  (listed(tab) + [tab.value("Site name")]).filter(name => name != empty_site().title)
}

type Step = go_back | rename | start_afresh | undo | redo

test "going back loses no plan, and Undo and Redo bring back all that there were" {
  set_time_limit(120s)
  seed = each(1, 2, 3)
  var rng = random.new(seed), past = List<List<Text>>(), future = List<List<Text>>()
  tab = open_tab("/")
  plans = List.filled_by(7 + seed, i => Plan { ..empty_site(), title: "Old{i}" })
  tab.store(:local, "replaced plans", json.encode(Shelf { plans }))
  tab.store(:local, "plan", json.encode(Plan { ..empty_site(), title: "Open" }))
  tab.reload()
  var before = kept(tab)
  for number in 0..30 {
    var wanted = List<Text>()
    step = Step.all[rng.below(Step.all.size)]
    match step {
      :go_back => {
        go_back_to(tab, rng.choice(listed(tab)) else panic("there are some"))
        wanted = before
      }
      :rename => tab.type("Site name", "New{number}")
      :start_afresh => {
        if tab.value("Site name") == empty_site().title { continue }
        tab.click("New")
        tab.click("Empty site")
      }
      :undo => {
        wanted = past.pop() else continue
        tab.click("Undo")
      }
      :redo => {
        wanted = future.pop() else continue
        tab.click("Redo")
      }
    }

    if step == :undo { future.push(before) } else { past.push(before) }
    if step is not :undo | :redo { future.clear() }
    before = kept(tab)
    expect wanted.filter(name => not before.has(name)) == []
    expect before.size <= 11
  }

  tab.reload()
  expect kept(tab) == before
}

test "a saved copy opens again, and a damaged one changes nothing" {
  tab = open_tab("/")
  tab.click("Save a copy")
  [file] = tab.downloads() else panic("one download")
  expect file.name == "Huldufoss.json"
  tab.click("Fix all")
  tab.add_file("cut.json", "application/json", file.body[..200])
  tab.type(css("input[type=file]"), "cut.json")
  expect tab.is_visible("That file isn't a site plan, or it's damaged.")
    and score(tab) == "42 of 42"
  tab.add_file("whole.json", "application/json", file.body)
  tab.type(css("input[type=file]"), "whole.json")
  expect score(tab) == "25 of 42"
}

test "paths that cross in a file are joined when it's opened" {
  var network = three_ways()
  west = network.add_node(Peg { x: -20, y: 20 })
  east = network.add_node(Peg { x: 20, y: 20 })
  network.join(west, east, :level)
  tab = open_tab("/")
  tab.add_file("edited.json", "application/json", json.encode(with_signs(network, [])).bytes)
  tab.type(css("input[type=file]"), "edited.json")
  expect tab.texts(css(".fork text")) == ["A", "B"]
}

test "Undo never erases another tab's work" {
  (first, second) = (open_tab("/"), open_tab("/"))
  first.click("Fix Fork A, from the northeast")
  second.click("Fix all")
  expect score(first) == "42 of 42" and first.is_disabled("Undo")
}
