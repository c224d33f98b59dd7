import test_tabs { css, open_tab }
import ./page_helpers {
  choose, field, find_loops, locked, loops, open_counted, open_swap, paste_again, search_again,
  stages, three_members, to_tell, wait_for_search, with_two_pairs,
}

with test_tabs

test "calling a loop off frees its garments, and one that was never asked needs no telling" {
  set_time_limit(120s)
  tab = open_swap(three_members)
  is_asked = each(true, false)
  if is_asked { tab.click("Mark as asked: Loop 1") }
  paste_again(tab, with_two_pairs)
  find_loops(tab)
  if is_asked {
    tab.type("Longest loop", "Pairs only")
    wait_for_search(tab)
    choose(tab, 1, "Call it off")
    expect loops(tab).is_empty() and tab.count(css(".alert.warning")) == 1
    search_again(tab)
  }

  expect loops(tab) == ["A1 B1", "C1 D1"] and stages(tab) == ["Loop 2 Proposed", "Loop 3 Proposed"]
  expect to_tell(tab).join("") == if is_asked { "Loop 1: You called it off." } else { "" }
  tab.click("Lists")
  expect tab.value(field) == with_two_pairs
}

test "a loop's message is the same however it ended, and it's listed until it's marked as told" {
  set_time_limit(120s)
  tab = open_swap(three_members)
  tab.click("Mark as asked: Loop 1")
  (step, reason) = each(
    ("Ben said no", "Ben said no."),
    ("Call it off", "You called it off."),
    ("Withdraw C1", "C1 was withdrawn."),
  )

  if step == "Withdraw C1" { tab.click(step) } else { choose(tab, 1, step) }
  wait_for_search(tab)
  tab.reload()
  expect to_tell(tab) == ["Loop 1: {reason}"] and open_counted(tab, "To tell") == 1
  expect tab.texts(css("#off-1 li")) == ["A1 Ada: Coat", "B1 Ben: Boots", "C1 Carmen: Dress"]
  tab.click("Copy message: Loop 1")
  expect tab.copied() == """
    Loop 1 of this month's clothing swap is off. It had these garments:

    - A1 (Coat), from Ada
    - B1 (Boots), from Ben
    - C1 (Dress), from Carmen

    Please don't mail anything for Loop 1, and throw away any slip that you have for it.
    """

  tab.click("Mark as told: Loop 1")
  expect tab.is_visible("There's nobody to tell.") and to_tell(tab).is_empty()
  tab.click("Undo")
  expect to_tell(tab).size == 1
}

test "Undo, Redo and a new swap cover a locked loop that's to be told" {
  set_time_limit(120s)
  tab = open_swap(three_members)
  tab.click("Lock Loop 1")
  tab.click("Withdraw C1")
  tab.click("Withdraw it")
  expect to_tell(tab) == ["Loop 1: C1 was withdrawn."]
  tab.click("Undo")
  expect to_tell(tab).is_empty() and locked(tab) == ["Loop 1"]
  tab.click("Redo")
  expect to_tell(tab) == ["Loop 1: C1 was withdrawn."]
  tab.click("New swap")
  tab.click("Clear and start")
  expect to_tell(tab).is_empty()
}

test "the oldest is first, and a double click marks only one as told" {
  set_time_limit(120s)
  tab = open_tab("/")
  tab.click("Withdraw G1")  // Loop 1 is only proposed.
  tab.click("Mark all as asked")
  for number in [5, 3, 4] { choose(tab, number, "Call it off") }
  expect open_counted(tab, "To tell") == 3
  expect tab.texts(css("#to-tell h3")) == ["Loop 5", "Loop 3", "Loop 4"]
  tab.double_click("Mark as told: Loop 3")
  expect tab.texts(css("#to-tell h3")) == ["Loop 5", "Loop 4"]
}
