import test_tabs { BrowserTab, css }
import ./page_helpers {
  choose, discard_edits, field, figures, find_loops, loops, open_swap, paste_again, paste_lists,
  record_no, two_pairs,
}

with test_tabs

test "unused edits outlast a reload, and are pointed out until they're discarded" {
  set_time_limit(120s)
  notice = "Your edits to the lists aren't in use yet. Choose “Find loops” under Lists."
  tab = open_swap(two_pairs)
  expect not tab.is_visible(notice)
  paste_again(tab, "Member: Half")
  tab.reload()
  expect tab.is_visible(notice) and loops(tab).size == 2
  tab.click("Lists")
  expect tab.value(field) == "Member: Half"
  discard_edits(tab)
  expect tab.value(field) == two_pairs
}

test "edits that were begun earlier don't bring back a withdrawn garment or a refused trade" {
  set_time_limit(120s)
  tab = open_swap(two_pairs)
  paste_again(tab, "{two_pairs}\nMember: Rae")
  tab.click("Loops")
  tab.click("Withdraw P1")
  choose(tab, 2, "Quinn said no")
  tab.click("Lists")
  expect tab.is_visible("Still withdrawn: P1.")
  find_loops(tab)
  expect figures(tab) == ["0 of 3", "0 of 3", "0 of 0"]
}

test "a no comes with a reminder if the edits have a line that can't be read" {
  set_time_limit(120s)
  reminder = "When you mend the lists, check that Q2 doesn't accept P2."
  tab = open_swap(two_pairs)
  ending = each("", " or maybe P1")
  paste_again(tab, "{two_pairs}{ending}")
  tab.click("Loops")
  choose(tab, 2, "Quinn said no")
  expect tab.is_visible(reminder) == not ending.is_empty()
}

// Undo takes back the search, if that changed anything, and then the change that it followed.
fn undo_until_paired(tab: BrowserTab) {
  while not loops(tab).has("P2 Q2") { tab.click("Undo") }
}

fn add_rae(tab: BrowserTab) {
  tab.click("Lists")
  paste_lists(tab, "{tab.value(field)}\nMember: Rae")
  tab.click("Loops")
}

test "edits don't bring back a trade whose no was undone and redone" {
  set_time_limit(120s)
  tab = open_swap(two_pairs)
  record_no(tab, "Quinn", number: 2)
  undo_until_paired(tab)
  add_rae(tab)
  tab.click("Redo")
  tab.click("Lists")
  find_loops(tab)
  expect loops(tab) == ["P1 Q1"]
}

test "whenever edits are begun, they keep up with a no, or the page says that they don't" {
  set_time_limit(240s)
  reminder = "Your edits to the lists still leave out P2 for Q2. Add it there too."
  steps = ["No", "Undo", "Redo"][..each(1..=3)]
  edited_before = each(0..steps.size)
  tab = open_swap(two_pairs)
  for index, step in steps {
    if index == edited_before { add_rae(tab) }
    match step {
      "No" => record_no(tab, "Quinn", number: 2)
      "Undo" => undo_until_paired(tab)
      else => tab.click("Redo")
    }
  }

  is_told = tab.is_visible(reminder)
  tab.click("Lists")
  expect tab.value(field).contains("Rae") and not tab.value(field).contains("accepts P2")
  if steps.last() == "Undo" { expect is_told }
  if steps.last() == "No" { expect not is_told }
}

test "new lists that only lose one wish are undone and redone as a no is" {
  set_time_limit(120s)
  reminder = "Your edits to the lists still leave out P2 for Q2. Add it there too."
  shorter = two_pairs.replace("accepts P2", "accepts nothing")
  tab = open_swap(two_pairs)
  paste_again(tab, shorter)
  find_loops(tab)
  add_rae(tab)
  undo_until_paired(tab)
  expect tab.is_visible(reminder)
  paste_again(tab, "{two_pairs}\nMember: Rae")
  tab.click("Redo")
  expect tab.value(field) == "{shorter}\nMember: Rae"
}

test "a spreadsheet that can't be used can be discarded" {
  set_time_limit(120s)
  lists = "Member: Ada\n1: Coat; accepts 2\nMember: Ben\n2: Boots; accepts 1"
  rows = "Member,Address,Code,Garment,Accepts,Address\nAda,1 Old Road,A1,Coat,B1,9 New Street"
  tab = open_swap(lists)
  paste_again(tab, rows)
  expect tab.texts(css("aside .panel:has(.alert.danger) button")) == ["Discard edits"]
  discard_edits(tab)
  expect tab.value(field) == lists
}
