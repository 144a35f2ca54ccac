import test_tabs { css, open_tab }
import ./driving { click_map, downloaded_rows, drag_map, score, warnings, wording }

with test_tabs

test "the example is drawn, with its three gaps" {
  tab = open_tab("/")
  expect tab.texts(css(".place text"))
    == ["Buses", "Waterfall", "Car park", "Café", "Toilets", "Campsite", "Clifftop"]
  expect tab.texts(css(".fork text")) == ["A", "B", "C", "D"]
  expect tab.texts(css(".fork.has-gap text")) == ["A", "B", "C"]
  expect tab.texts(css(".signpost.idle text")) == ["4", "7"]
  expect tab.count(css(".gravel line")) == 20 and tab.count(css(".treads line")) == 2
}

test "README.md's steps lead from the example to its wording, with the numbers that it gives" {
  tab = open_tab("/")
  expect score(tab) == "25 of 42" and tab.is_visible("Unsigned (3)")
  expect tab.is_visible("Sign 1 is seen from behind.")
  tab.click("Fix Fork A, from the northeast")
  expect tab.is_visible("Added a sign.") and score(tab) == "29 of 42"
  tab.click("Fix all")
  expect score(tab) == "42 of 42" and tab.is_visible("Nobody is left guessing at a fork.")
  expect warnings(tab) == [
    "No step-free way to Waterfall from Clifftop.",
    "No step-free way to Toilets from Clifftop.",
  ]
  tab.click("Signs (14)")
  expect wording(tab, "#sign-14") == ["left: Car park 27 m", "bear right: Buses 34 m"]
  tab.click("Download CSV")
  expect tab.downloads()[0].name == "Huldufoss signs.csv" and downloaded_rows(tab).size == 1 + 75
}

test "a site is drawn from nothing, and signed" {
  tab = open_tab("/")
  tab.click("New")
  tab.click("Empty site")
  expect score(tab) == "No trips yet"
  drag_map(tab, (-30, 0), (30, 0))
  drag_map(tab, (0, 20), (0, 1))
  for (name, x, y) in [("Rútur", 0, 20), ("Foss", -30, 0), ("Kaffi", 30, 0)] {
    tab.click("Place")
    click_map(tab, x, y)
    tab.type("Name", name)
  }

  tab.click("Sign")
  click_map(tab, 0, -4)
  expect wording(tab, ".inspector") == ["left: Foss 30 m", "right: Kaffi 30 m"]
  tab.click("Close")
  tab.click("Fix all")
  expect score(tab) == "6 of 6"
}

test "the page and its help fit a phone" {
  tab = open_tab("/")
  tab.resize(360, 740)
  expect not tab.overflows_horizontally(css("html"))
  tab.click("How it works")
  expect tab.is_visible("When a sign counts") and not tab.overflows_horizontally(css("dialog"))
}

test "nothing panics under random use" {
  set_time_limit(120s)
  open_tab("/").run_random_steps(80)
}

test "the page says so if the saved plan is damaged" {
  tab = open_tab("/")
  tab.store(:local, "plan", "nonsense")
  tab.reload()
  expect tab.is_visible("The saved plan couldn't be read, so this is the example.")
}
