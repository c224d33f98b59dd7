// What becomes of withdrawals and noes when new lists change the codes or the descriptions.
import test_tabs { BrowserTab, css, wait }
import ./helpers { lists_of }
import ./lists { Wish }
import ./page_helpers {
  discard_edits, field, find_loops, locked, loops, notices, open_swap, paste_again, paste_lists,
  record_no, stages, three_members, to_tell, two_pairs, wait_for_search,
}
import ./swap { Swap }

with test_tabs

fn still_withdrawn(tab: BrowserTab) -> List<Text> {
  tab.texts(css("aside p")).filter(text => text.starts_with("Still withdrawn"))
}

const t_shirt_rows = """
  Member: Ada
  1: T-shirt; accepts nothing
  2: T-shirt; accepts 3
  Member: Ben
  3: Boots; accepts 2
  """

const t_shirt_rows_with_abe = """
  Member: Abe
  1: Hat; accepts nothing
  Member: Ada
  2: T-shirt; accepts nothing
  3: T-shirt; accepts 4
  Member: Ben
  4: Boots; accepts 3
  """

test "when two alike move down a row, a withdrawal of one applies to both" {
  set_time_limit(120s)
  tab = open_swap(t_shirt_rows)
  tab.click("Withdraw 2")
  paste_again(tab, t_shirt_rows_with_abe)
  expect still_withdrawn(tab) == ["Still withdrawn: 2, 3."]
  find_loops(tab)
  expect loops(tab).is_empty()
}

test "when two alike move down a row, a refused trade stays refused" {
  set_time_limit(120s)
  tab = open_swap(t_shirt_rows)
  record_no(tab, "Ada")
  paste_again(tab, t_shirt_rows_with_abe)
  expect notices(tab) == ["Ada refused 4 for 3, so that wish is left out."]
  find_loops(tab)
  expect loops(tab).is_empty()
}

const two_t_shirts = """
  Member: Ada
  A1: T-shirt; accepts B1
  A2: T-shirt; accepts B1
  Member: Ben
  B1: Boots; accepts A1
  """

const second_is_wanted = two_t_shirts.replace("accepts A1", "accepts A2")

fn lock_one_and_withdraw_the_other() -> BrowserTab {
  tab = open_swap(second_is_wanted)
  tab.click("Lock Loop 1")
  tab.click("Garments")
  tab.click("Withdraw A1")
  tab
}

test "taking a withdrawn garment off the lists leaves one just like it alone" {
  set_time_limit(120s)
  tab = lock_one_and_withdraw_the_other()
  paste_again(tab, second_is_wanted.replace("A1: T-shirt; accepts B1\n", ""))
  expect still_withdrawn(tab).is_empty()
  find_loops(tab)
  expect locked(tab) == ["Loop 1"] and loops(tab) == ["A2 B1"]
}

test "a locked loop that a spreading withdrawal rules out is dissolved only after a yes" {
  set_time_limit(120s)
  tab = lock_one_and_withdraw_the_other()
  paste_again(tab, second_is_wanted.replace("A1", "A7"))
  tab.click("Find loops")
  expect tab.has_text(css("dialog"), "Dissolve 1 locked loop?")
  if each(true, false) {
    tab.click("Use the new lists")
    wait_for_search(tab)
    expect loops(tab).is_empty() and to_tell(tab) == ["Loop 1: New lists changed it."]
    tab.click("Garments")
    expect tab.is_visible("Put back A7") and tab.is_visible("Put back A2")
  } else {
    tab.click("Cancel")
    tab.click("Loops")
    expect locked(tab) == ["Loop 1"] and to_tell(tab).is_empty()
  }
}

// Ada refuses the boots for A1, and is then asked about them for A2.
fn refuse_one_and_ask_about_the_other() -> BrowserTab {
  tab = open_swap(two_t_shirts)
  record_no(tab, "Ada")
  paste_again(tab, second_is_wanted)
  find_loops(tab)
  tab.click("Mark all as asked")
  tab
}

test "an asked loop that a spreading no rules out is dissolved only after a yes" {
  set_time_limit(120s)
  tab = refuse_one_and_ask_about_the_other()
  paste_again(tab, second_is_wanted.replace("A1", "A7"))
  tab.click("Find loops")
  expect tab.has_text(css("dialog"), "Dissolve 1 asked loop?")
  tab.click("Use the new lists")
  wait_for_search(tab)
  expect loops(tab).is_empty() and to_tell(tab) == ["Loop 2: New lists changed it."]
}

const coat_rows = """
  Member: Ada
  1: Coat; accepts 2
  Member: Ben
  2: Boots; accepts 1
  """

const coat_rows_with_two_more = """
  Member: Abe
  1: Hat; accepts 2
  Member: Abi
  2: Scarf; accepts 1
  Member: Ada
  3: Coat; accepts 4
  Member: Ben
  4: Boots; accepts 3
  """

test "a withdrawal goes with its garment, and leaves the old code behind" {
  set_time_limit(120s)
  tab = open_swap(coat_rows)
  tab.click("Withdraw 1")
  paste_again(tab, coat_rows_with_two_more)
  expect still_withdrawn(tab) == ["Still withdrawn: 3."]
  find_loops(tab)
  expect loops(tab) == ["1 2"]
}

test "a no goes with its garments, and leaves the old codes behind" {
  set_time_limit(120s)
  tab = open_swap(coat_rows)
  record_no(tab, "Ada")
  paste_again(tab, coat_rows_with_two_more)
  expect notices(tab) == ["Ada refused 4 for 3, so that wish is left out."]
  find_loops(tab)
  expect loops(tab) == ["1 2"]
}

test "a withdrawn garment that's given another code is still withdrawn" {
  set_time_limit(120s)
  tab = open_swap(two_pairs)
  tab.click("Withdraw P1")
  paste_again(tab, two_pairs.replace("P1", "P3"))
  expect tab.is_visible("Still withdrawn: P3.")
  find_loops(tab)
  expect loops(tab) == ["P2 Q2"]
}

test "a no follows garments that have only changed their codes" {
  set_time_limit(120s)
  tab = open_swap(three_members)
  record_no(tab, "Ada")
  paste_again(tab, three_members.replace("A1", "A7").replace("C1", "C7"))
  expect notices(tab) == ["Ada refused C7 for A7, so that wish is left out."]
  find_loops(tab)
  expect loops(tab) == ["A7 B1"]
  tab.click("Lists")
  expect notices(tab).is_empty() and tab.value(field).contains("A7: Coat; accepts B1\n")
  paste_again(tab, three_members)
  expect notices(tab) == ["Ada refused C1 for A1, so that wish is left out."]
}

test "a wish that only has a refused garment's old code isn't refused, and that garment's still is" {
  set_time_limit(120s)
  tab = open_swap(three_members)
  record_no(tab, "Ada")
  shuffled =
    three_members.replace("A1", "A7").replace("Member: Ben", "A1: Scarf; accepts C1\nMember: Ben")
  paste_again(tab, shuffled)
  expect notices(tab) == ["Ada refused C1 for A7, so that wish is left out."]
  find_loops(tab)
  expect loops(tab) == ["A7 B1"]
  tab.click("Lists")
  expect tab.value(field).contains("A1: Scarf; accepts C1\n")
}

test "a no outlasts a corrected name" {
  set_time_limit(120s)
  tab = open_swap(coat_rows)
  record_no(tab, "Ada")
  paste_again(tab, coat_rows.replace("Ada", "Ada Okafor"))
  expect notices(tab) == ["Ada Okafor refused 2 for 1, so that wish is left out."]
  find_loops(tab)
  expect loops(tab).is_empty()
}

test "a withdrawal doesn't spread to a garment that a correction makes just like it" {
  set_time_limit(120s)
  tab = open_swap(two_t_shirts.replace("A1: T-shirt", "A1: Tshirt"))
  tab.click("Withdraw A1")
  paste_again(tab, two_t_shirts)
  expect still_withdrawn(tab) == ["Still withdrawn: A1."]
  find_loops(tab)
  expect loops(tab).is_empty()
}

test "a withdrawal outlasts a corrected description, but doesn't pass to a listed garment" {
  set_time_limit(120s)
  tab = open_swap(coat_rows)
  tab.click("Withdraw 1")
  paste_again(tab, coat_rows.replace("Coat", "Coat, M"))
  expect still_withdrawn(tab) == ["Still withdrawn: 1."]
  paste_lists(tab, "Member: Ben\n1: Boots; accepts nothing")
  expect still_withdrawn(tab).is_empty()
  find_loops(tab)
  tab.click("Garments")
  expect tab.is_visible("Withdraw 1")
}

test "a no that's taken back lets the wish count again, for good" {
  set_time_limit(120s)
  tab = open_swap(three_members)
  record_no(tab, "Ada")
  (coat, dress) = each(("A1", "C1"), ("A7", "C7"))
  pasted = three_members.replace("A1", coat).replace("C1", dress)
  paste_again(tab, pasted)
  tab.click("Take the no back: {dress} for {coat}")
  expect notices(tab).is_empty()
  find_loops(tab)
  expect loops(tab) == ["{coat} B1 {dress}"]
  paste_again(tab, three_members)
  expect notices(tab).is_empty()
}

const recoded_t_shirts = two_t_shirts.replace("A1", "A7").replace("A2", "A8")

fn notice_for(code: Str) -> Text { "Ada refused B1 for {code}, so that wish is left out." }

fn take_back_the_second_of_two() -> BrowserTab {
  tab = open_swap(two_t_shirts)
  record_no(tab, "Ada")
  paste_again(tab, recoded_t_shirts)
  expect notices(tab) == [notice_for("A7"), notice_for("A8")]
  tab.click("Take the no back: B1 for A8")
  tab
}

test "taking a no back for one of two alike leaves the other refused" {
  set_time_limit(120s)
  tab = take_back_the_second_of_two()
  expect notices(tab) == [notice_for("A7")]
  tab.reload()
  tab.click("Lists")
  expect notices(tab) == [notice_for("A7")]
  find_loops(tab)
  expect loops(tab).is_empty()
  tab.click("Lists")
  expect tab.value(field).contains("A7: T-shirt; accepts nothing\nA8: T-shirt; accepts B1\n")
}

test "taking a no back for both of two alike frees both, even if the edits aren't used" {
  set_time_limit(120s)
  tab = take_back_the_second_of_two()
  wait(1s)  // The next press would otherwise be taken for a double click.
  tab.click("Take the no back: B1 for A7")
  (pasted, pair) = each((recoded_t_shirts, "A7 B1"), (two_t_shirts, "A1 B1"))
  paste_lists(tab, pasted)
  expect notices(tab).is_empty()
  find_loops(tab)
  expect loops(tab) == [pair]
}

test "what's taken back outlasts more edits, unless they muddle the two alike again" {
  set_time_limit(120s)
  tab = take_back_the_second_of_two()
  paste_lists(tab, "{recoded_t_shirts.replace("B1", "B5")}\nMember: Cy\nC1: Cap; accepts A7")
  expect notices(tab) == ["Ada refused B5 for A7, so that wish is left out."]
  paste_lists(tab, two_t_shirts.replace("A1", "A8").replace("A2", "A9"))
  expect notices(tab) == [notice_for("A8"), notice_for("A9")]
  paste_lists(tab, two_t_shirts)
  expect notices(tab) == [notice_for("A1")]
}

test "taking back the no that has spread to an asked loop keeps that loop" {
  set_time_limit(120s)
  tab = refuse_one_and_ask_about_the_other()
  paste_again(tab, second_is_wanted.replace("A1", "A7"))
  tab.click("Take the no back: B1 for A2")
  expect notices(tab) == [notice_for("A7")]
  find_loops(tab)
  expect stages(tab) == ["Loop 2 Asked"]
}

const t_shirts_and_boots = """
  Member: Ada
  A1: T-shirt; accepts B1, B2
  A2: T-shirt; accepts B1, B2
  Member: Ben
  B1: Boots; accepts A1
  B2: Boots; accepts nothing
  """

const four_notices: List<Text> = [
  "Ada refused B7 for A7, so that wish is left out.",
  "Ada refused B8 for A7, so that wish is left out.",
  "Ada refused B7 for A8, so that wish is left out.",
  "Ada refused B8 for A8, so that wish is left out.",
]

fn take_back_the_first_of_four() -> BrowserTab {
  tab = open_swap(t_shirts_and_boots)
  record_no(tab, "Ada")
  recoded = t_shirts_and_boots.replace("1", "7").replace("2", "8")
  paste_again(tab, recoded)
  expect notices(tab) == four_notices
  tab.click("Take the no back: B7 for A7")
  expect notices(tab) == four_notices[1..]
  tab
}

test "a no that has spread on both sides is taken back a trade at a time, and that can be undone" {
  set_time_limit(120s)
  tab = take_back_the_first_of_four()
  tab.click("Undo")
  expect notices(tab) == four_notices
  tab.click("Redo")
  expect notices(tab) == four_notices[1..]
  find_loops(tab)
  expect loops(tab) == ["A7 B7"]
}

test "a no that was taken back for only some of its trades stands once the edits are discarded" {
  set_time_limit(120s)
  tab = take_back_the_first_of_four()
  discard_edits(tab)
  paste_lists(tab, t_shirts_and_boots)
  expect notices(tab) == [notice_for("A1")]
  find_loops(tab)
  expect loops(tab).is_empty()
}

// The rest need no page.
test "a withdrawal doesn't spread to a garment just like it" {
  var lists = lists_of("A1 A2")
  lists.garments["A2"].title = "Coat A1"
  var swap = Swap(lists)
  swap.withdraw("A1")
  lists.garments["A3"] = copy lists.garments["A1"]
  swap.replace_lists(lists)
  expect swap.open_codes() == ["A2", "A3"]
  lists.garments.swap_remove("A1")
  swap.replace_lists(lists)
  expect swap.withdrawn.is_empty()
}

test "a no doesn't spread to a garment just like it, and is forgotten once a garment has gone" {
  var lists = lists_of("A1>B1 A2>B1 B1>A1,A2")
  lists.garments["A2"].title = "Coat A1"
  var swap = Swap(lists)
  expect swap.record_no(Wish { given: "A1", received: "B1" })
  swap.replace_lists(lists)
  expect not swap.lists.would_trade("A1", "B1") and swap.lists.would_trade("A2", "B1")
  var shorter = copy lists
  shorter.garments.swap_remove(each("A1", "B1"))
  swap.replace_lists(shorter)
  swap.replace_lists(lists)
  expect swap.lists == lists
}

test "taking back the one notice for two refused trades leaves them refused in the lists in use" {
  var lists = lists_of("A1>B1 A2>B1 B1>A1,A2"), merged = lists_of("A7>B1 B1>A7")
  lists.garments["A2"].title = "Coat A1"
  merged.garments["A7"].title = "Coat A1"
  var swap = Swap(lists)
  expect swap.record_no(Wish { given: "A1", received: "B1" })
    and swap.record_no(Wish { given: "A2", received: "B1" })
  swap.take_back_no(Wish { given: "A7", received: "B1" }, merged)
  expect swap.left_out_of(merged).is_empty() and swap.left_out_of(lists).size == 2
}
