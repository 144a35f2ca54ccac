import test_tabs { css, open_tab }

with test_tabs

test "the example is drawn, with its three gaps" {
  tab = open_tab("/")
  expect tab.texts(css(".place text"))
    == ["Buses", "Waterfall", "Car park", "Café", "Toilets", "Campsite", "Clifftop"]
  expect tab.texts(css(".fork text")) == ["A", "B", "C", "D"]
  expect tab.texts(css(".fork.has-gap text")) == ["A", "B", "C"]
  expect tab.texts(css(".signpost.idle text")) == ["4", "7"]
  expect tab.count(css(".gravel line")) == 20 and tab.count(css(".treads line")) == 2
}
