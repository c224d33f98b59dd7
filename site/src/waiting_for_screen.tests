import test_tabs { open_tab }
import ./page_helpers {
  find_loops, open_counted, open_swap, paste_again, press_yes, stages, three_members, to_tell,
  waiting_for, yeses,
}

with test_tabs

test "a member is under Waiting for until they answer each asked loop, or it's dissolved" {
  set_time_limit(120s)
  tab = open_swap(three_members)
  with_scarf = three_members.replace("Member: Ben", "A2: Scarf; accepts D1\nMember: Ben")
  paste_again(tab, "{with_scarf}\nMember: Dev\nD1: Hat; accepts A2")
  find_loops(tab)
  expect waiting_for(tab).is_empty()
  tab.click("Mark all as asked")
  expect waiting_for(tab) == ["Ada: Loop 1, Loop 2", "Ben: Loop 1", "Carmen: Loop 1", "Dev: Loop 2"]
  expect open_counted(tab, "Waiting for") == 4
  tab.click("Copy reminder: Ada")
  expect tab.copied() == """
    Ada, we're still waiting for your answer in this month's clothing swap:

    - In Loop 1, you'd send A1 (Coat) and get C1 (Dress).
    - In Loop 2, you'd send A2 (Scarf) and get D1 (Hat).

    Please reply with a yes or a no for each loop, and don't mail anything for one until you have its slip.
    """

  tab.click("Loops")
  press_yes(tab, "Ada", number: 2)
  expect waiting_for(tab).first() == "Ada: Loop 1" and yeses(tab, 1) == "0 of 3"
  expect open_counted(tab, "Waiting for") == 4
  tab.click("Copy reminder: Ada")
  expect tab.copied() is some(reminder)
    and reminder.contains("Loop 1")
    and not reminder.contains("Loop 2")

  tab.click("Loops")
  tab.click("Withdraw D1")
  expect to_tell(tab) == ["Loop 2: D1 was withdrawn."]
  expect waiting_for(tab) == ["Ada: Loop 1", "Ben: Loop 1", "Carmen: Loop 1"]
  expect stages(tab) == ["Loop 1 Asked"] and yeses(tab, 1) == "0 of 3"
}

test "members are in order of name, whatever their case or accents" {
  set_time_limit(120s)
  tab = open_swap(
    three_members.replace("Ada", "Zoe").replace("Ben", "Émile").replace("Carmen", "de Vries")
  )
  tab.click("Mark all as asked")
  expect waiting_for(tab) == ["de Vries: Loop 1", "Émile: Loop 1", "Zoe: Loop 1"]
}

test "with nothing asked, the screen says that nobody owes an answer" {
  tab = open_tab("/")
  expect open_counted(tab, "Waiting for") == 0 and tab.is_visible("Nobody owes an answer.")
}
