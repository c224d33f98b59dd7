import test_tabs { css, open_tab }
import ./page_helpers {
  choose, field, figures, find_loops, locked, loops, open_swap, paste_again, paste_lists, two_pairs,
}

with test_tabs

test "a wrong line blocks the search until it's mended, but a wish for nothing doesn't" {
  set_time_limit(120s)
  tab = open_tab("/")
  tab.click("Paste your own lists")
  expect tab.value(field) == "" and tab.is_disabled("Find loops")
  paste_lists(tab, "{two_pairs}, Z9\nRae")
  expect tab.texts(css(".problems button")) == ["Line 8", "Line 7"]
  expect tab.is_disabled("Find loops") and tab.is_visible("Mend 1 line to go on.")
  tab.click("Line 8")
  expect tab.is_focused(field)

  paste_lists(tab, "{two_pairs}, Z9\nMember: Rae")
  expect tab.is_visible("3 members, 4 garments")
  find_loops(tab)
  expect loops(tab) == ["P1 Q1", "P2 Q2"] and figures(tab) == ["2 of 3", "4 of 4", "0 of 2"]
}

test "a missing address can be added without disturbing a locked loop" {
  set_time_limit(120s)
  tab = open_swap("{two_pairs}\nMember: Rae")  // Rae receives nothing, so needs no address.
  tab.click("Lock Loop 1")
  tab.click("Slips")
  expect tab.has_text(css(".alert"), "There's no address for Pia.")
  paste_again(tab, two_pairs.replace("Pia", "Pia\nAddress: 2 Pier Road"))
  tab.click("Find loops")
  tab.click("Slips")
  expect tab.texts(css(".to .address")) == ["1 Quay Street", "2 Pier Road"]
  expect tab.count(css(".alert")) == 0
}

test "lists that break a locked loop are used only after a yes" {
  set_time_limit(120s)
  tab = open_swap(two_pairs)
  tab.click("Lock Loop 1")
  tab.click("Lock Loop 2")
  paste_again(tab, two_pairs.replace("accepts Q1", "accepts nothing"))
  tab.click("Find loops")
  expect tab.has_text(css("dialog"), "agreed in Loop 1.")
  answer = each("Cancel", "Use the new lists")
  tab.click(answer)
  tab.click("Loops")
  expect locked(tab).join(", ") == if answer == "Cancel" { "Loop 1, Loop 2" } else { "Loop 2" }
}

test "a yes to new lists doesn't undo a lock or a no from another tab" {
  set_time_limit(120s)
  tab = open_swap(two_pairs)
  tab.click("Lock Loop 1")
  is_locking = each(true, false)
  edited = two_pairs.replace("Coat", "Cape")
  paste_again(tab, if is_locking { edited.replace("Hat", "Cap") } else { edited })
  tab.click("Find loops")
  other = open_tab("/")
  if is_locking { other.click("Lock Loop 2") } else { choose(other, 2, "Quinn said no") }

  tab.click("Use the new lists")
  expect tab.value(field).contains("Cape")
  expect tab.value(field).contains("accepts P2") == is_locking
  tab.click("Loops")
  expect locked(tab).join(", ") == if is_locking { "Loop 1, Loop 2" } else { "Loop 1" }
}

test "a new swap starts empty, and can be undone" {
  set_time_limit(120s)
  tab = open_swap(two_pairs)
  tab.click("New swap")
  tab.click("Clear and start")
  expect tab.value(field) == ""
  tab.click("Undo")
  expect tab.value(field) == two_pairs
}

test "a problem's link scrolls to its line" {
  set_time_limit(120s)
  tab = open_tab("/")
  paste_again(tab, "Oops{"\n".repeat(200)}Oops")
  tab.click("Line 201")
  expect tab.bounding_box(field).y < -3000.0
  tab.click("Line 1")
  expect tab.bounding_box(field).y >= 0.0
}

test "rows from a spreadsheet become lists" {
  set_time_limit(120s)
  tab = open_tab("/")
  paste_again(tab, "Member\tCode\tGarment\tAccepts\nPia\t1\tCoat\t2\nQuinn\t2\tHat\t1")
  tab.click("Turn the rows into lists")
  find_loops(tab)
  expect loops(tab) == ["1 2"]
}

test "a spreadsheet's unused columns are named, and one that's unclear can't be used" {
  set_time_limit(120s)
  rows = "ID,Member,Address,City,Code,Garment,Accepts\n1,Pia,2 Pier,Hull,2,Coat,1\n2,Quinn,1 Quay,York,1,Hat,2"
  tab = open_tab("/")
  tab.click("Paste your own lists")
  paste_lists(tab, "{rows},3")
  expect tab.has_text(css(".alert.danger"), "Line 3 has more cells")
  expect not tab.is_visible("Turn the rows into lists") and not tab.is_visible("Find loops")

  paste_lists(tab, rows)
  expect tab.has_text(css(".alert.warning"), "This leaves out ID.")
  tab.click("Turn the rows into lists")
  find_loops(tab)
  tab.click("Lock Loop 1")
  tab.click("Slips")
  expect tab.texts(css(".to .address")) == ["1 Quay, York", "2 Pier, Hull"]
  expect tab.texts(css(".slip b")) == ["Enclose 2: Coat", "Enclose 1: Hat"]
}
