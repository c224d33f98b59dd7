import test_tabs { css, open_tab }
import ./page_helpers { loops, open_swap, three_members }

with test_tabs

test "the hoop has a thread for each garment that moves, from its sender's pin to its recipient's" {
  tab = open_tab("/")
  tab.click("Lock Loop 3")
  expect tab.count(css(".threads path")) == 17 and tab.count(css(".threads.locked path")) == 3
  expect tab.texts(css(".pin.no-trade")) == ["Mo", "Noor"]

  thread = tab.attribute(css(".threads.locked path:first-child"), "d") else ""
  expect thread.starts_with("M20.5 -89.7Q") and thread.ends_with(" 57.4 -71.9")
  expect tab.attribute(css("[data-tip='Ada Okafor'] circle"), "transform")
    == "translate(20.5 -89.7)"
  expect tab.attribute(css("[data-tip='Ben Lindqvist'] circle"), "transform")
    == "translate(57.4 -71.9)"
}

test "a member's loops are found by their pin or by their name" {
  tab = open_tab("/")
  tab.click(css("[data-tip='Ada Okafor'] circle"))
  expect loops(tab) == ["A2 G1", "A1 B1 C1"] and tab.count(css(".threads.faint")) == 4
  tab.type("Find a member", "sato")
  tab.press("enter")
  expect loops(tab) == ["D2 H1", "F2 H2 L2"] and tab.is_visible("Hana Sato is in 2 loops.")
  tab.click("Show everyone's")
  expect loops(tab).size == 6
}

test "two members with the same first name differ on a ring and on the hoop" {
  set_time_limit(120s)
  tab = open_swap(three_members.replace("Ada", "Ada Okafor").replace("Ben", "Ada Lin"))
  expect tab.texts(css(each(".stop", ".pin"))) == ["Ada O.", "Ada L.", "Carmen"]
}
