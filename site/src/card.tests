import test_tabs { css, open_tab }
import ./page_helpers {
  choose, figures, find_loops, locked, loops, open_swap, paste_again, stages, three_members,
  wait_for_search, with_two_pairs,
}

with test_tabs

test "a loop's message says who sends what to whom" {
  tab = open_tab("/")
  tab.click("More for Loop 3")
  tab.click("Copy a message for its members")
  expect tab.copied() == """
    You're in Loop 3 of this month's clothing swap:

    - Ada Okafor sends A1 (Camel wool coat, M) to Ben Lindqvist.
    - Ben Lindqvist sends B1 (Brown leather boots, 9) to Carmen Ruiz.
    - Carmen Ruiz sends C1 (Green linen dress, M) to Ada Okafor.

    Please reply to confirm, and don't mail anything until you have your slip.
    """
}

test "when a member says no, that wish comes off their list and the others find another way" {
  set_time_limit(120s)
  tab = open_tab("/")
  tab.click("Lock Loop 1")
  tab.click("More for Loop 3")
  tab.click("Carmen Ruiz said no")
  wait_for_search(tab)
  expect not loops(tab).has("A1 B1 C1") and loops(tab).has("A1 N1 K2 C1")
  expect locked(tab) == ["Loop 1"]
  tab.click("Lists")
  expect tab.value("Members' lists").contains("\nC1: Green linen dress, M; accepts K2\n")
}

const copy_item = "Copy a message for its members"

test "an asked loop outlasts better lists and a lower limit, where a proposed one doesn't" {
  set_time_limit(120s)
  tab = open_swap(three_members)
  is_asked = each(true, false)
  if is_asked { tab.click("Mark as asked: Loop 1") }
  paste_again(tab, with_two_pairs)
  find_loops(tab)
  if not is_asked {
    expect loops(tab) == ["A1 B1", "C1 D1"]
    return
  }

  expect stages(tab) == ["Loop 1 Asked"] and tab.texts(css("#waiting h3")) == ["Dev"]
  tab.type("Longest loop", "Pairs only")
  wait_for_search(tab)
  tab.reload()
  expect stages(tab) == ["Loop 1 Asked"] and figures(tab) == ["3 of 4", "3 of 4", "0 of 1"]
  tab.click("Slips")
  expect tab.is_visible("Nothing to mail yet")
}

test "copying a loop's message marks it as asked, unless it's locked" {
  tab = open_tab("/")
  choose(tab, 1, copy_item)
  tab.click("Lock Loop 2")
  choose(tab, 2, copy_item)
  tab.click("Unlock Loop 2")
  expect stages(tab)[..3] == ["Loop 1 Asked", "Loop 2 Proposed", "Loop 3 Proposed"]
}

test "marking all as asked is one change, and passes over a locked loop" {
  tab = open_tab("/")
  tab.click("Lock Loop 2")
  tab.click("Mark all as asked")
  expect tab.count(css(".loop.asked")) == 5 and tab.count(css(".threads.asked")) == 5
  expect tab.is_disabled("Mark all as asked")
  tab.click("Undo")
  expect tab.count(css(".loop.asked")) == 0 and locked(tab) == ["Loop 2"]
  tab.click("Redo")
  tab.click("Unlock Loop 2")
  expect stages(tab)[..3] == ["Loop 1 Asked", "Loop 2 Proposed", "Loop 3 Asked"]
}

test "a search doesn't replace a loop that another tab asks while it's running" {
  tab = open_tab("/")
  other = open_tab("/")
  tab.type("Longest loop", "Pairs only")
  expect tab.is_visible("Searching…")
  other.click("Mark as asked: Loop 3")
  wait_for_search(tab)
  expect stages(tab) == ["Loop 1 Proposed", "Loop 2 Proposed", "Loop 3 Asked"]
}

test "a double click that marks a loop as asked doesn't lock it" {
  tab = open_tab("/")
  tab.double_click("Mark as asked: Loop 1")
  expect stages(tab).first() == "Loop 1 Asked"
}
