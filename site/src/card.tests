import test_tabs { open_tab }
import ./page_helpers { locked, loops, wait_for_search }

with test_tabs

test "a loop's message says who sends what to whom" {
  tab = open_tab("/")
  tab.click("More for Loop 3")
  tab.click("Copy a message for its members")
  expect tab.copied() == """
    You're in Loop 3 of this month's clothing swap:

    - Ada Okafor sends A1 (Camel wool coat, M) to Ben Lindqvist.
    - Ben Lindqvist sends B1 (Brown leather boots, 9) to Carmen Ruiz.
    - Carmen Ruiz sends C1 (Green linen dress, M) to Ada Okafor.

    Please reply to confirm, and don't mail anything until you have your slip.
    """
}

test "when a member says no, that wish comes off their list and the others find another way" {
  set_time_limit(120s)
  tab = open_tab("/")
  tab.click("Lock Loop 1")
  tab.click("More for Loop 3")
  tab.click("Carmen Ruiz said no")
  wait_for_search(tab)
  expect not loops(tab).has("A1 B1 C1") and loops(tab).has("A1 N1 K2 C1")
  expect locked(tab) == ["Loop 1"]
  tab.click("Lists")
  expect tab.value("Members' lists").contains("\nC1: Green linen dress, M; accepts K2\n")
}
