// Steps and questions that the page tests share.
import test_tabs { BrowserTab, css }

pub fn score(tab: BrowserTab) -> Text { tab.texts(css(".score strong")).join("") }

pub fn faults(tab: BrowserTab) -> List<Text> { tab.texts(css(".gaps .fault")) }

// The lines of the faces inside an element, such as "left: Café 64 m".
pub fn wording(tab: BrowserTab, inside: Str) -> List<Text> {
  directions = tab.texts(css("{inside} .board .direction"))
  names = tab.texts(css("{inside} .board b"))
  distances = tab.texts(css("{inside} .board .distance"))
  List.filled_by(names.size, i => "{directions[i]}: {names[i]} {distances[i]}")
}
