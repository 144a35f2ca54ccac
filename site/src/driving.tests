// Steps and questions that the page tests share.
import test_tabs { BrowserTab, css }

pub fn score(tab: BrowserTab) -> Text { tab.texts(css(".score strong")).join("") }

pub fn faults(tab: BrowserTab) -> List<Text> { tab.texts(css(".gaps .fault")) }
