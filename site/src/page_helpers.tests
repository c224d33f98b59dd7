import test_tabs { BrowserTab, becomes_true, css }

// Returns each card's garments, as in "A1 B1 C1".
pub fn loops(tab: BrowserTab) -> List<Text> {
  tab.texts(css(".loop h3")).map(name => tab.texts(css("[aria-label='{name}'] .code")).join(" "))
}

pub fn locked(tab: BrowserTab) -> List<Text> { tab.texts(css(".loop.locked h3")) }

pub fn figures(tab: BrowserTab) -> List<Text> { tab.texts(css(".figures dd")) }

pub fn search_again(tab: BrowserTab) {
  tab.click("Search again")
  wait_for_search(tab)
}

pub fn wait_for_search(tab: BrowserTab) {
  expect becomes_true(30s, () => tab.is_visible("Search again"))
}
