import json
import random
import test_tabs { BrowserTab, css, open_tab }
import ../rules/plan { Plan, empty_site }
import ../rules/shelf { Shelf }

with test_tabs

// The names of the plans under New, in order.
fn listed(tab: BrowserTab) -> List<Text> {
  tab.click("New")
  labels = tab.texts(css(`[role="menuitem"]`))
  tab.press("escape")
  labels.filter_map(label => Text((try label.strip_prefix("Back to ")).cut(' ').0))
}

fn make_site(tab: BrowserTab, name: Str) {
  tab.click("New")
  tab.click("Empty site")
  tab.type("Site name", name)
}

fn go_back_to(tab: BrowserTab, name: Str) {
  tab.click("New")
  tab.click("Back to {name} (0 places, 0 signs)")
}

test "going back to the oldest plan, and undoing or redoing that, loses none" {
  set_time_limit(120s)
  redoes = each(false, true)
  tab = open_tab("/")
  for name in "A B C D E F G H I J K".words() { make_site(tab, name) }
  expect listed(tab).join("") == "JIHGFEDCBA"
  go_back_to(tab, "A")
  tab.click("Undo")
  if redoes { tab.click("Redo") }
  tab.reload()
  expect tab.value("Site name") == if redoes { "A" } else { "K" }
  expect listed(tab).join("") == if redoes { "KJIHGFEDCB" } else { "JIHGFEDCBA" }
}

// The plans that would outlast the page. An empty site with no name is nobody's work.
fn kept(tab: BrowserTab) -> List<Text> {
  (listed(tab) + [tab.value("Site name")]).filter(name => name != empty_site().title)
}

type Step = go_back | rename | start_afresh | undo | redo

test "going back loses no plan, and Undo and Redo bring back all that there were" {
  set_time_limit(120s)
  seed = each(1, 2, 3)
  var rng = random.new(seed), past = List<List<Text>>(), future = List<List<Text>>()
  tab = open_tab("/")
  plans = List.filled_by(7 + seed, i => Plan { ..empty_site(), title: "Old{i}" })
  tab.store(:local, "replaced plans", json.encode(Shelf { plans }))
  tab.store(:local, "plan", json.encode(Plan { ..empty_site(), title: "Open" }))
  tab.reload()
  var before = kept(tab)
  for number in 0..30 {
    var wanted = List<Text>()
    step = Step.all[rng.below(Step.all.size)]
    match step {
      :go_back => {
        go_back_to(tab, rng.choice(listed(tab)) else panic("there are some"))
        wanted = before
      }
      :rename => tab.type("Site name", "New{number}")
      :start_afresh => {
        if tab.value("Site name") == empty_site().title { continue }
        tab.click("New")
        tab.click("Empty site")
      }
      :undo => {
        wanted = past.pop() else continue
        tab.click("Undo")
      }
      :redo => {
        wanted = future.pop() else continue
        tab.click("Redo")
      }
    }

    if step == :undo { future.push(before) } else { past.push(before) }
    if step is not :undo | :redo { future.clear() }
    before = kept(tab)
    expect wanted.filter(name => not before.has(name)) == []
    expect before.size <= 11
  }

  tab.reload()
  expect kept(tab) == before
}
