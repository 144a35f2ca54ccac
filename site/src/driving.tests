// Steps and questions that the page tests share.
import json
import test_tabs { BrowserTab, css, open_blank_tab, wait }
import ./rules/edits { post, with_signs }
import ./rules/plan { Plan }
import ./rules/sites { three_ways }

pub fn score(tab: BrowserTab) -> Text { tab.texts(css(".score strong")).join("") }

pub fn faults(tab: BrowserTab) -> List<Text> { tab.texts(css(".gaps .fault")) }

// The lines of the faces inside an element, such as "left: Café 64 m".
pub fn wording(tab: BrowserTab, inside: Str) -> List<Text> {
  directions = tab.texts(css("{inside} .board .direction"))
  names = tab.texts(css("{inside} .board b"))
  distances = tab.texts(css("{inside} .board .distance"))
  List.filled_by(names.size, i => "{directions[i]}: {names[i]} {distances[i]}")
}

pub fn open_plan(plan: Plan) -> BrowserTab {
  tab = open_blank_tab()
  tab.resize(1400, 900)
  tab.store(:local, "plan", json.encode(plan))
  tab.visit("/")
  wait(100ms)
  tab
}

// Its one sign serves the two trips from the buses.
pub fn open_small_site() -> BrowserTab { open_plan(with_signs(three_ways(), [post(-4, 0, 180)])) }

pub fn saved_plan(tab: BrowserTab) -> Plan { json.decode<Plan>(tab.stored(:local, "plan") else "") }

// Where a position on the ground is drawn, in pixels from the map's corner.
pub fn on_screen(tab: BrowserTab, x: F64, y: F64) -> (F64, F64) {
  transform = tab.attribute(css("#site"), "transform") else ""
  spaced = transform.replace("(", " ").replace(")", " ")
  [left, top, scale] =
    spaced.words().list().filter_map(word => word.to_float()) else panic("the map isn't placed")
  (left + x * scale, top + y * scale)
}

pub fn point(tab: BrowserTab, x: Int, y: Int) {
  (left, top) = on_screen(tab, F64(x), F64(y))
  tab.point_at(css("#map"), left, top)
}

pub fn click_map(tab: BrowserTab, x: Int, y: Int) {
  point(tab, x, y)
  tab.pointer_down()
  tab.pointer_up()
}

pub fn begin_drag(tab: BrowserTab, from: (Int, Int), to: (Int, Int)) {
  point(tab, from.0, from.1)
  tab.pointer_down()
  point(tab, to.0, to.1)
}

pub fn drag_map(tab: BrowserTab, from: (Int, Int), to: (Int, Int)) {
  begin_drag(tab, from, to)
  tab.pointer_up()
}

pub fn downloaded_rows(tab: BrowserTab) -> List<Text> {
  file = tab.downloads().last() else panic("nothing was downloaded")
  file.body.utf8_lossy().lines().map(line => line.trim().replace(`"`, ""))
}

// The trips that no sign could help.
pub fn warnings(tab: BrowserTab) -> List<Text> { tab.texts(css(".alert.warning")) }
