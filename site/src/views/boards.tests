import test_tabs { BrowserTab, css, open_tab }
import ../driving { wording }

with test_tabs

// Sign 3 is read heading 23°. The paths leave fork B at 62°, 127° and 284°.
test "a face has the arrows and distances that were worked out by hand" {
  tab = open_tab("/")
  tab.click("Signs (13)")
  expect wording(tab, "#sign-3") == [
    "left: Café 33 m",
    "bear right: Waterfall 63 m",
    "bear right: Campsite 138 m",
    "bear right: Clifftop 180 m",
    "right: Toilets 30 m",
  ]
  expect tab.attribute(css("#sign-3 li:first-child .arrow path"), "transform") == "rotate(-90)"
  expect tab.count(css("#sign-3 .access")) == 2
}

test "the buses appear on the waterfall's sign once the way back is signed" {
  tab = open_tab("/")
  tab.click("Signs (13)")
  expect wording(tab, "#sign-13") == ["bear right: Café 87 m"]
  expect tab.has_text(css("#sign-13 .held"), "Left off until Fork C is signed: Buses")
  expect tab.has_text(css("#sign-7"), "Nobody can read this face")
  tab.click("Unsigned (3)")
  tab.click("Fix all")
  tab.click("Signs (14)")
  expect wording(tab, "#sign-13").has("bear left: Buses 127 m") and tab.count(css(".held")) == 0
}

fn downloaded_rows(tab: BrowserTab) -> List<Text> {
  file = tab.downloads().last() else panic("nothing was downloaded")
  file.body.utf8_lossy().lines().map(line => line.trim().replace(`"`, ""))
}

test "the gaps and the wording download as spreadsheets" {
  tab = open_tab("/")
  tab.click("Download this list")
  expect downloaded_rows(tab)[2]
    == "Fork A, from the northeast,Sign 1 is seen from behind.,Buses, Car park,10"
  tab.click("Signs (13)")
  tab.click("Download CSV")
  expect downloaded_rows(tab).has("3,front,Fork B,200,50,→,right,Toilets,30,yes")
  expect downloaded_rows(tab).size == tab.count(css(".board li")) + 1
}
