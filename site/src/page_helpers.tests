import test_tabs { BrowserTab, becomes_true, css, open_tab }

// Returns each card's garments, as in "A1 B1 C1".
pub fn loops(tab: BrowserTab) -> List<Text> {
  tab.texts(css(".loop h3")).map(name => tab.texts(css("[aria-label='{name}'] .code")).join(" "))
}

pub fn locked(tab: BrowserTab) -> List<Text> { tab.texts(css(".loop.locked h3")) }

pub fn figures(tab: BrowserTab) -> List<Text> { tab.texts(css(".figures dd")) }

pub fn search_again(tab: BrowserTab) {
  tab.click("Search again")
  wait_for_search(tab)
}

pub fn wait_for_search(tab: BrowserTab) {
  expect becomes_true(30s, () => tab.is_visible("Search again"))
}

// Starts a new swap with these lists.
pub fn open_swap(text: Str) -> BrowserTab {
  tab = open_tab("/")
  tab.click("Paste your own lists")
  paste_lists(tab, text)
  tab.click("Find loops")
  wait_for_search(tab)
  tab
}

pub fn paste_lists(tab: BrowserTab, text: Str) {
  tab.type("Members' lists", "")
  tab.paste("Members' lists", text)
}
