import test_tabs { BrowserTab, css }
import ./page_helpers { choose, loops, open_swap, wait_for_search }

with test_tabs

// Carmen and Dev make Loop 1. Ada and Ben have no trade, and the only hint is Ada's, about B1.
const four_members = """
  Member: Ada
  Address: 1 Alder Row
  A1: Coat; accepts C1
  Member: Ben
  Address: 2 Birch Lane
  B1: Boots; accepts A1
  Member: Carmen
  Address: 3 Cedar Way
  C1: Dress; accepts D1
  Member: Dev
  Address: 4 Dale Road
  D1: Hat; accepts C1
  """

const about_boots = "Ask about B1 (Boots), which Ben would give for it."

fn hints(tab: BrowserTab) -> List<Text> { tab.texts(css("#waiting .hint")) }

test "a withdrawn garment has no hint until it's put back" {
  set_time_limit(120s)
  tab = open_swap(four_members)
  for (step, expected) in [("Withdraw A1", ""), ("Put back A1", about_boots)] {
    tab.click("Garments")
    tab.click(step)
    tab.click("Loops")
    expect hints(tab).join("") == expected
  }
}

test "a trade that a member has refused isn't hinted, but the next offer is" {
  set_time_limit(120s)
  with_pair = four_members.replace("Coat; accepts C1", "Coat; accepts B1")
  tab = open_swap("{with_pair}\nMember: Eve\nE1: Jeans; accepts A1")
  expect loops(tab) == ["A1 B1", "C1 D1"]
  choose(tab, 1, "Ada said no")
  wait_for_search(tab)
  expect hints(tab) == ["Ask about E1 (Jeans), which Eve would give for it."]
}
