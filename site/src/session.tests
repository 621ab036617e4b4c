import test_tabs { BrowserTab, css, open_tab }

with test_tabs

fn site_shown(tab: BrowserTab) -> List<Text> { tab.texts(css(".figures p, .plant-card h3")) }

test "the first site is still there after a reload, though she hasn't touched it" {
  tab = open_tab("/")
  first = site_shown(tab)
  tab.reload()
  expect site_shown(tab) == first
}
