import test_tabs { BrowserTab, css }
import ./page_helpers { open_swap, paste_again, three_members }

with test_tabs

const ben_moved = three_members.replace("2 Birch Lane", "9 New Street")

fn with_locked_loop() -> BrowserTab {
  tab = open_swap(three_members)
  tab.click("Lock Loop 1")
  tab
}

// Returns the address on the slip to Ben, and then on the slip from him.
fn bens_slips(tab: BrowserTab) -> List<Text> {
  tab.click("Slips")
  tab.texts(css("[aria-label='Slip for A1'] .to .address"))
    + tab.texts(css("[aria-label='Slip for B1'] .from .address"))
}

test "an address in a locked loop stays as it was after a cancel, and the edit is kept" {
  set_time_limit(120s)
  tab = with_locked_loop()
  paste_again(tab, ben_moved)
  tab.click("Find loops")
  expect tab.count(css("dialog[open]")) == 1
  tab.click("Cancel")
  expect tab.value("Members' lists") == ben_moved
  expect bens_slips(tab) == ["2 Birch Lane", "2 Birch Lane"]
}
