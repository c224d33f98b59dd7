import test_tabs { BrowserTab, css, open_tab }
import ./page_helpers { loops, search_again }

with test_tabs

fn status(tab: BrowserTab, code: Str) -> Text {
  tab.texts(css("tr:has([aria-label$=' {code}']) .standing > *")).join(": ")
}

test "the table says where each garment is, or why it has no loop" {
  tab = open_tab("/")
  tab.click("Lock Loop 3")
  tab.click("Mark as asked: Loop 2")
  tab.click("Garments")
  expect status(tab, "H1") == "Asked: Loop 2"
  expect status(tab, "A1") == "Locked: Loop 3"
  expect status(tab, "A2") == "Proposed: Loop 1"
  expect status(tab, "B2") == "Unmatched: Nobody accepts it"
  expect status(tab, "M1") == "Unmatched: Would fit in a loop of 5"
  expect tab.texts(css("tr:has([aria-label='Withdraw A1']) td"))[1..3] == ["Ada Okafor", "C1, I2"]

  tab.click("Withdraw J2")
  expect status(tab, "J2").starts_with("Withdrawn")
  expect status(tab, "M1") == "Unmatched: Accepts nothing that's on offer"
  expect status(tab, "G2") == "Unmatched: Nobody accepts it"
  expect status(tab, "C2") == "Unmatched: Wanted, but no loop is left for it"
}

test "a garment that's put back joins the next search" {
  tab = open_tab("/")
  tab.click("Withdraw G1")
  search_again(tab)
  expect not loops(tab).has("A2 G1")
  tab.click("Garments")
  tab.click("Put back G1")
  tab.click("Loops")
  expect tab.count(css(".alert.warning")) == 1
  search_again(tab)
  expect loops(tab).has("A2 G1")
}
