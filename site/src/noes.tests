// Recording a no on the page, and taking it back. For new codes, see new_lists.tests.
import test_tabs { css }
import ./page_helpers {
  discard_edits, field, find_loops, loops, notices, open_swap, paste_again, record_no,
  three_members,
}

with test_tabs

const with_dev = "{three_members}\nMember: Dev\nAddress: 4 Dale Road\nD1: Hat; accepts C1"

const rows_with_dev = """
  Member,Address,Code,Garment,Accepts
  Ada,1 Alder Row,A1,Coat,"B1, C1"
  Ben,2 Birch Lane,B1,Boots,A1
  Carmen,3 Cedar Way,C1,Dress,B1
  Dev,4 Dale Road,D1,Hat,C1
  """

const notice = "Ada refused C1 for A1, so that wish is left out."

test "a no outlasts a reload, and lists or a spreadsheet that still have the wish" {
  set_time_limit(120s)
  tab = open_swap(three_members)
  expect loops(tab) == ["A1 B1 C1"]
  record_no(tab, "Ada")
  tab.reload()
  pasted = each(with_dev, rows_with_dev)
  paste_again(tab, pasted)
  if pasted == rows_with_dev { tab.click("Turn the rows into lists") }
  expect notices(tab) == [notice]
  find_loops(tab)
  expect loops(tab) == ["A1 B1"] and tab.texts(css(".loop h3")) == ["Loop 2"]
}

test "a no doesn't touch a member's wish to give another garment for the same one" {
  set_time_limit(120s)
  tab = open_swap(three_members)
  record_no(tab, "Ada")
  with_scarf = three_members
    .replace("Member: Ben", "A2: Scarf; accepts C1\nMember: Ben")
    .replace("accepts A1", "accepts A1, A2")
  paste_again(tab, with_scarf)
  expect notices(tab) == [notice]
  find_loops(tab)
  expect loops(tab) == ["A2 B1 C1"]
  expect tab.texts(css(".loop li small")) == ["Ada → Ben", "Ben → Carmen", "Carmen → Ada"]
}

test "Undo takes a no back, and Redo records it again" {
  set_time_limit(120s)
  tab = open_swap(three_members)
  record_no(tab, "Ada")
  tab.click("Undo")  // This takes back the search that followed the no.
  tab.click("Undo")
  is_redone = each(false, true)
  if is_redone { tab.click("Redo") }
  paste_again(tab, with_dev)
  expect notices(tab).size == Int(is_redone)
  find_loops(tab)
  expect loops(tab) == [if is_redone { "A1 B1" } else { "A1 B1 C1" }]
  if not is_redone { expect tab.texts(css(".loop h3")) == ["Loop 1"] }
}

test "a new swap has no noes" {
  set_time_limit(120s)
  tab = open_swap(three_members)
  record_no(tab, "Ada")
  tab.click("New swap")
  tab.click("Clear and start")
  paste_again(tab, three_members)
  expect notices(tab).is_empty()
  find_loops(tab)
  expect loops(tab) == ["A1 B1 C1"]
}

const take_back = "Take the no back: C1 for A1"

test "taking a no back can be undone, and adds no wish to lists that lack it" {
  set_time_limit(120s)
  tab = open_swap(three_members)
  record_no(tab, "Ada")
  paste_again(tab, three_members)
  tab.click(take_back)
  tab.click("Undo")
  expect tab.is_visible("Undid taking back a no.") and notices(tab) == [notice]
  tab.click(take_back)
  discard_edits(tab)
  expect tab.value(field).contains("A1: Coat; accepts B1\n")
  find_loops(tab)
  expect loops(tab) == ["A1 B1"]
}

test "a double click takes back one no, and leaves the next" {
  set_time_limit(120s)
  tab = open_swap(three_members)
  record_no(tab, "Ada")
  record_no(tab, "Ben", number: 2)
  paste_again(tab, three_members)
  tab.double_click(take_back)
  expect notices(tab) == ["Ben refused A1 for B1, so that wish is left out."]
}
