import test_tabs { css }
import ./page_helpers { after_adas_no, find_loops, loops, paste_again, three_members }

with test_tabs

const with_dev = "{three_members}\nMember: Dev\nAddress: 4 Dale Road\nD1: Hat; accepts C1"

const rows_with_dev = """
  Member,Address,Code,Garment,Accepts
  Ada,1 Alder Row,A1,Coat,"B1, C1"
  Ben,2 Birch Lane,B1,Boots,A1
  Carmen,3 Cedar Way,C1,Dress,B1
  Dev,4 Dale Road,D1,Hat,C1
  """

test "a no outlasts a reload, and lists or a spreadsheet that still have the wish" {
  set_time_limit(120s)
  tab = after_adas_no()
  tab.reload()
  pasted = each(with_dev, rows_with_dev)
  paste_again(tab, pasted)
  if pasted == rows_with_dev { tab.click("Turn the rows into lists") }
  find_loops(tab)
  expect loops(tab) == ["A1 B1"] and tab.texts(css(".loop h3")) == ["Loop 2"]
}
