import test_tabs { css, open_tab }
import ./page_helpers {
  choose, count_slips, field, figures, find_loops, locked, loops, open_swap, paste_again, press_yes,
  record_no, search_again, stages, three_members, to_tell, wait_for_search, waiting_for,
  with_two_pairs, yeses,
}

with test_tabs

const copy_item = "Copy a message for its members"

test "a loop's message says who sends what to whom" {
  tab = open_tab("/")
  choose(tab, 3, copy_item)
  expect tab.copied() == """
    You're in Loop 3 of this month's clothing swap:

    - Ada Okafor sends A1 (Camel wool coat, M) to Ben Lindqvist.
    - Ben Lindqvist sends B1 (Brown leather boots, 9) to Carmen Ruiz.
    - Carmen Ruiz sends C1 (Green linen dress, M) to Ada Okafor.

    Please reply to confirm, and don't mail anything until you have your slip.
    """
}

test "when a member says no, that wish comes off their list and the others find another way" {
  set_time_limit(120s)
  tab = open_tab("/")
  tab.click("Lock Loop 1")
  record_no(tab, "Carmen Ruiz", number: 3)
  expect not loops(tab).has("A1 B1 C1") and loops(tab).has("A1 N1 K2 C1")
  expect locked(tab) == ["Loop 1"]
  tab.click("Lists")
  expect tab.value(field).contains("\nC1: Green linen dress, M; accepts K2\n")
}

test "an asked loop outlasts better lists and a lower limit, where a proposed one doesn't" {
  set_time_limit(120s)
  tab = open_swap(three_members)
  is_asked = each(true, false)
  if is_asked { tab.click("Mark as asked: Loop 1") }
  paste_again(tab, with_two_pairs)
  find_loops(tab)
  if not is_asked {
    expect loops(tab) == ["A1 B1", "C1 D1"]
    return
  }

  expect stages(tab) == ["Loop 1 Asked"] and tab.texts(css("#no-trade h3")) == ["Dev"]
  tab.type("Longest loop", "Pairs only")
  wait_for_search(tab)
  tab.reload()
  expect stages(tab) == ["Loop 1 Asked"] and figures(tab) == ["3 of 4", "3 of 4", "0 of 1"]
  tab.click("Slips")
  expect tab.is_visible("Nothing to mail yet")
}

test "copying a loop's message marks it as asked, unless it's locked" {
  tab = open_tab("/")
  choose(tab, 1, copy_item)
  tab.click("Lock Loop 2")
  choose(tab, 2, copy_item)
  tab.click("Unlock Loop 2")
  expect stages(tab)[..3] == ["Loop 1 Asked", "Loop 2 Proposed", "Loop 3 Proposed"]
}

test "marking all as asked is one change, and passes over a locked loop" {
  tab = open_tab("/")
  tab.click("Lock Loop 2")
  tab.click("Mark all as asked")
  expect tab.count(css(".loop.asked")) == 5 and tab.count(css(".threads.asked")) == 5
  expect tab.is_disabled("Mark all as asked")
  tab.click("Undo")
  expect tab.count(css(".loop.asked")) == 0 and locked(tab) == ["Loop 2"]
  tab.click("Redo")
  tab.click("Unlock Loop 2")
  expect stages(tab)[..3] == ["Loop 1 Asked", "Loop 2 Proposed", "Loop 3 Asked"]
}

test "a search doesn't replace a loop that another tab asks while it's running" {
  tab = open_tab("/")
  other = open_tab("/")
  tab.type("Longest loop", "Pairs only")
  expect tab.is_visible("Searching…")
  other.click("Mark as asked: Loop 3")
  wait_for_search(tab)
  expect stages(tab) == ["Loop 1 Proposed", "Loop 2 Proposed", "Loop 3 Asked"]
}

test "a double click that marks a loop as asked doesn't lock it" {
  set_time_limit(120s)
  tab = open_tab("/")
  tab.double_click("Mark as asked: Loop 1")
  expect stages(tab).first() == "Loop 1 Asked"
}

test "yeses are counted and taken back, the last one locks, and one Undo takes back both" {
  set_time_limit(120s)
  tab = open_swap(three_members)
  press_yes(tab, "Ada")
  expect stages(tab) == ["Loop 1 Asked"] and yeses(tab, 1) == "1 of 3: Ada"
  expect waiting_for(tab) == ["Ben: Loop 1", "Carmen: Loop 1"]
  press_yes(tab, "Ada")
  expect stages(tab) == ["Loop 1 Asked"] and yeses(tab, 1) == "0 of 3"
  press_yes(tab, "Ada")
  press_yes(tab, "Ben")
  tab.reload()
  expect yeses(tab, 1) == "2 of 3: Ada, Ben" and count_slips(tab) == 0
  press_yes(tab, "Carmen")
  expect stages(tab) == ["Loop 1 Locked"] and count_slips(tab) == 3 and waiting_for(tab).is_empty()
  expect tab.is_disabled("Ada said yes to Loop 1")
  tab.click("Undo")
  expect stages(tab) == ["Loop 1 Asked"] and yeses(tab, 1) == "2 of 3: Ada, Ben"
}

test "the keys for Undo still work after a last yes has disabled its button" {
  set_time_limit(120s)
  tab = open_tab("/")
  tab.resize(1280, 800)
  press_yes(tab, "Ada Okafor")
  press_yes(tab, "Gus Moreau")
  expect tab.bounding_box(css("#loop-1.locked")).width > 0.0  // This takes a real browser.
  tab.press("ctrl+z")
  expect yeses(tab, 1) == "1 of 2: Ada Okafor"
}

test "a yes doesn't carry over to the loop that follows a no" {
  set_time_limit(120s)
  tab = open_swap(three_members)
  press_yes(tab, "Ben")
  record_no(tab, "Ada")
  expect loops(tab) == ["A1 B1"] and stages(tab) == ["Loop 2 Proposed"]
  expect yeses(tab, 2) == "0 of 2" and to_tell(tab) == ["Loop 1: Ada said no."]
  expect waiting_for(tab).is_empty()
}

test "locking an asked loop by hand names who hasn't answered, and unlocking keeps its yeses" {
  set_time_limit(120s)
  tab = open_swap(three_members)
  tab.click("Lock Loop 1")
  expect stages(tab) == ["Loop 1 Locked"]
  tab.click("Unlock Loop 1")
  expect stages(tab) == ["Loop 1 Proposed"]

  press_yes(tab, "Ada")
  saved = tab.stored(:unsent, "swap")
  tab.click("Lock Loop 1")
  expect tab.texts(css("dialog p")) == ["There's no answer yet from Ben, Carmen."]
  tab.click("Cancel")
  expect tab.stored(:unsent, "swap") == saved
  tab.click("Lock Loop 1")
  tab.click("Lock it")
  expect stages(tab) == ["Loop 1 Locked"] and waiting_for(tab).is_empty()
  tab.click("Unlock Loop 1")
  expect stages(tab) == ["Loop 1 Asked"] and yeses(tab, 1) == "1 of 3: Ada"
}

test "a loop with every yes stays unlocked until it's locked by hand or by a last yes anew" {
  set_time_limit(120s)
  tab = open_swap(three_members)
  choose(tab, 1, copy_item)
  expect stages(tab) == ["Loop 1 Asked"] and yeses(tab, 1) == "0 of 3"
  for member in ["Ada", "Ben", "Carmen"] { press_yes(tab, member) }
  tab.click("Unlock Loop 1")
  expect tab.count(css(".alert.warning")) == 0  // No garment has been freed for a search.
  search_again(tab)
  tab.reload()
  expect stages(tab) == ["Loop 1 Asked"] and yeses(tab, 1) == "3 of 3: Ada, Ben, Carmen"
  if each(true, false) {
    tab.click("Lock Loop 1")
  } else {
    for _ in 0..2 { press_yes(tab, "Ben") }
  }

  expect stages(tab) == ["Loop 1 Locked"]
}

test "a loop isn't locked by hand if another tab takes back a yes while the question is open" {
  tab = open_tab("/")
  press_yes(tab, "Ada Okafor")
  tab.click("Lock Loop 1")
  press_yes(open_tab("/"), "Ada Okafor")
  tab.click("Lock it")
  expect tab.is_visible("Loop 1 has just been changed in another tab, so it wasn't locked.")
  expect locked(tab).is_empty()
}

test "a double click records one yes, and doesn't take it back" {
  set_time_limit(120s)
  tab = open_tab("/")
  tab.double_click("Ada Okafor said yes to Loop 1")
  expect yeses(tab, 1) == "1 of 2: Ada Okafor" and yeses(tab, 3) == "0 of 3"
}
