import test_tabs { BrowserTab, css, open_tab }
import ../driving { downloaded_rows, open_plan, wording }
import ../rules/edits { post }
import ../rules/sites { compass_rose }

with test_tabs

// Sign 3 is read heading 23°. The paths leave fork B at 62°, 127° and 284°.
test "a face has the arrows and distances that were worked out by hand" {
  tab = open_tab("/")
  tab.click("Signs (13)")
  expect wording(tab, "#sign-3") == [
    "left: Café 33 m",
    "bear right: Waterfall 63 m",
    "bear right: Campsite 138 m",
    "bear right: Clifftop 180 m",
    "right: Toilets 30 m",
  ]
  expect tab.attribute(css("#sign-3 li:first-child .arrow path"), "transform") == "rotate(-90)"
  expect tab.count(css("#sign-3 .access")) == 2
}

// Which way the arrow in a row is drawn, in degrees clockwise from up. A path's last stroke is the
// arrow's head, which goes from one barb to the tip and on to the other barb.
fn drawn_direction(tab: BrowserTab, row: Int) -> Int? {
  picture = css(".board li:nth-child({row}) .arrow path")
  outline = try tab.attribute(picture, "d")
  head = try outline.cut_last('M').1
  [x1, y1, tip_x, tip_y, x2, y2] =
    head.replace("L", " ").words().list().filter_map(word => word.to_float()) else return none
  (right, up) = (tip_x - (x1 + x2) / 2.0, (y1 + y2) / 2.0 - tip_y)
  transform = tab.attribute(picture, "transform") else "rotate(0)"
  turn = try transform.strip_prefix("rotate(")?.strip_suffix(")")?.to_float()
  (right.atan2(up).to_degrees() + turn).round().to_int()?.floor_mod(360)
}

// The reader is looking north, so each arrow should be drawn at its place's own bearing.
test "each of the eight arrows is drawn and read out the way that its path goes" {
  tab = open_plan(compass_rose(post(0, -6, 180)))
  tab.click("Signs (1)")
  expect wording(tab, "#sign-1") == [
    "straight on: N 40 m",
    "bear left: NW 42 m",
    "left: W 40 m",
    "sharp left: SW 42 m",
    "bear right: NE 42 m",
    "right: E 40 m",
    "sharp right: SE 42 m",
    "turn round: S 40 m",
  ]
  expect List.filled_by(8, i => drawn_direction(tab, i + 1)) == [0, 315, 270, 225, 45, 90, 135, 180]
}

test "the buses appear on the waterfall's sign once the way back is signed" {
  tab = open_tab("/")
  tab.click("Signs (13)")
  expect wording(tab, "#sign-13") == ["bear right: Café 87 m"]
  expect tab.has_text(css("#sign-13 .held"), "Left off until Fork C is signed: Buses")
  expect tab.has_text(css("#sign-7"), "Nobody can read this face")
  tab.click("Unsigned (3)")
  tab.click("Fix all")
  tab.click("Signs (14)")
  expect wording(tab, "#sign-13").has("bear left: Buses 127 m") and tab.count(css(".held")) == 0
}

test "the gaps and the wording download as spreadsheets" {
  tab = open_tab("/")
  tab.click("Download this list")
  expect downloaded_rows(tab)[2]
    == "Fork A, from the northeast,Sign 1 is seen from behind.,Buses, Car park,10"
  tab.click("Signs (13)")
  tab.click("Download CSV")
  expect downloaded_rows(tab).has("3,front,Fork B,200,50,→,right,Toilets,30,yes")
  expect downloaded_rows(tab).size == tab.count(css(".board li")) + 1
}

test "a face lists what it has no room for, and then what's waiting for each later fork" {
  tab = open_tab("/")
  tab.click("Signs (13)")
  tab.type("Lines per face", "2")
  expect wording(tab, "#sign-1") == ["bear left: Toilets 60 m", "bear right: Car park 27 m"]
  expect tab.texts(css("#sign-1 .held")) == [
    "Left off for want of room: Café",
    "Left off until Fork B is signed: Waterfall, Campsite",
    "Left off until Fork C is signed: Clifftop",
  ]
}
