import test_tabs { BrowserTab, css, open_tab }

with test_tabs

// The names of the plans under New, in order.
fn listed(tab: BrowserTab) -> List<Text> {
  tab.click("New")
  labels = tab.texts(css(`[role="menuitem"]`))
  tab.press("escape")
  labels.filter_map(label => Text((try label.strip_prefix("Back to ")).cut(' ').0))
}

fn make_site(tab: BrowserTab, name: Str) {
  tab.click("New")
  tab.click("Empty site")
  tab.type("Site name", name)
}

fn go_back_to(tab: BrowserTab, name: Str) {
  tab.click("New")
  tab.click("Back to {name} (0 places, 0 signs)")
}

test "going back to the oldest plan, and undoing or redoing that, loses none" {
  redoes = each(false, true)
  tab = open_tab("/")
  for name in "A B C D E F G H I J K".words() { make_site(tab, name) }
  expect listed(tab).join("") == "JIHGFEDCBA"
  go_back_to(tab, "A")
  tab.click("Undo")
  if redoes { tab.click("Redo") }
  tab.reload()
  expect tab.value("Site name") == if redoes { "A" } else { "K" }
  expect listed(tab).join("") == if redoes { "KJIHGFEDCB" } else { "JIHGFEDCBA" }
}
