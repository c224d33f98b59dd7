// The hints under "No trade yet", and taking them up.
import test_tabs { BrowserTab, css, open_tab }
import ./page_helpers {
  choose, count_slips, discard_edits, field, loops, open_swap, paste_again, press_yes, record_no,
  search_again, stages, to_tell, wait_for_search, waiting_for, yeses,
}

with test_tabs

// Carmen and Dev make Loop 1. Ada and Ben have no trade, and the only hint is Ada's, about B1.
const four_members = """
  Member: Ada
  Address: 1 Alder Row
  A1: Coat; accepts C1
  Member: Ben
  Address: 2 Birch Lane
  B1: Boots; accepts A1
  Member: Carmen
  Address: 3 Cedar Way
  C1: Dress; accepts D1
  Member: Dev
  Address: 4 Dale Road
  D1: Hat; accepts C1
  """

const about_boots = "Ask about B1 (Boots), which Ben would give for it."

fn hints(tab: BrowserTab) -> List<Text> { tab.texts(css("#no-trade .hint")) }

test "a withdrawn garment has no hint until it's put back" {
  set_time_limit(120s)
  tab = open_swap(four_members)
  for (step, expected) in [("Withdraw A1", ""), ("Put back A1", about_boots)] {
    tab.click("Garments")
    tab.click(step)
    tab.click("Loops")
    expect hints(tab).join("") == expected
  }
}

test "a trade that a member has refused isn't hinted, but the next garment is" {
  set_time_limit(120s)
  with_pair = four_members.replace("Coat; accepts C1", "Coat; accepts B1")
  tab = open_swap("{with_pair}\nMember: Eve\nE1: Jeans; accepts A1")
  expect loops(tab) == ["A1 B1", "C1 D1"]
  record_no(tab, "Ada")
  expect hints(tab) == ["Ask about E1 (Jeans), which Eve would give for it."]
}

const take_boots = "Ada would take it: B1 for A1"
const with_wish = four_members.replace("Coat; accepts C1", "Coat; accepts C1, B1")

// Returns what the Lists screen shows, and goes back to the loops.
fn lists_text(tab: BrowserTab) -> Text {
  tab.click("Lists")
  text = tab.value(field)
  tab.click("Loops")
  text
}

fn expect_taken_up(tab: BrowserTab) {
  expect loops(tab) == ["C1 D1", "A1 B1"] and stages(tab) == ["Loop 1 Proposed", "Loop 2 Asked"]
  expect yeses(tab, 2) == "1 of 2: Ada" and tab.is_visible("Everyone has a trade")
  expect waiting_for(tab) == ["Ben: Loop 2"] and count_slips(tab) == 0
}

test "one click adds the wish and an asked pair with her yes, and they outlast a reload" {
  set_time_limit(120s)
  tab = open_swap(four_members)
  expect hints(tab) == [about_boots] and tab.texts(css("#no-trade button")) == ["Ada would take it"]
  tab.click(take_boots)
  expect tab.is_visible("Loop 2 pairs A1 with B1, and is waiting for Ben.")
  expect tab.is_visible("Search again") and tab.count(css(".alert.warning")) == 0
  for _ in 0..2 {
    expect_taken_up(tab)
    expect lists_text(tab) == with_wish
    tab.reload()
  }

  press_yes(tab, "Ben", number: 2)
  expect stages(tab) == ["Loop 1 Proposed", "Loop 2 Locked"] and count_slips(tab) == 2
}

test "one Undo takes back the wish, the loop and the yes, and Redo brings them back" {
  set_time_limit(120s)
  tab = open_swap(four_members)
  tab.click(take_boots)
  tab.press("ctrl+z")
  expect tab.is_visible("Undid taking up the hint about B1 for A1.")
  expect stages(tab) == ["Loop 1 Proposed"] and lists_text(tab) == four_members
  expect waiting_for(tab).is_empty() and to_tell(tab).is_empty() and hints(tab) == [about_boots]
  tab.click("Redo")
  expect_taken_up(tab)
  expect lists_text(tab) == with_wish
}

test "a garment that accepted nothing accepts just the hinted one" {
  set_time_limit(120s)
  tab = open_swap(four_members.replace("Coat; accepts C1", "Coat; accepts nothing"))
  tab.click(take_boots)
  expect_taken_up(tab)
  expect lists_text(tab) == four_members.replace("Coat; accepts C1", "Coat; accepts B1")
}

test "the wish outlasts calling its loop off, so the pair is proposed again" {
  set_time_limit(120s)
  tab = open_swap(four_members)
  tab.click(take_boots)
  choose(tab, 2, "Call it off")
  search_again(tab)
  expect to_tell(tab) == ["Loop 2: You called it off."] and lists_text(tab) == with_wish
  expect loops(tab) == ["C1 D1", "A1 B1"] and stages(tab) == ["Loop 1 Proposed", "Loop 3 Proposed"]
  expect yeses(tab, 3) == "0 of 2"
}

test "lists that lack the wish dissolve its loop, after a question" {
  set_time_limit(120s)
  tab = open_swap(four_members)
  tab.click(take_boots)
  paste_again(tab, four_members)
  tab.click("Find loops")
  expect tab.has_text(css("dialog"), "These lists change what was asked in Loop 2.")
  tab.click("Cancel")
  tab.click("Loops")
  expect_taken_up(tab)
  tab.click("Lists")
  tab.click("Find loops")
  tab.click("Use the new lists")
  wait_for_search(tab)
  expect lists_text(tab) == four_members and hints(tab) == [about_boots]
  expect to_tell(tab) == ["Loop 2: New lists changed it."] and stages(tab) == ["Loop 1 Proposed"]
}

const with_scarf = four_members.replace("Member: Ben", "A2: Scarf; accepts nothing\nMember: Ben")
  + "\nMember: Eve\nE1: Jeans; accepts A2"

test "of a member's two hints, only the chosen one is taken up" {
  set_time_limit(120s)
  tab = open_swap(with_scarf)
  expect hints(tab) == [about_boots, "Ask about E1 (Jeans), which Eve would give for it."]
  tab.click("Ada would take it: E1 for A2")
  expect loops(tab) == ["C1 D1", "A2 E1"] and waiting_for(tab) == ["Eve: Loop 2"]
  expect lists_text(tab) == with_scarf.replace("accepts nothing", "accepts E1")
  expect tab.texts(css("#no-trade h3")) == ["Ben"]
}

test "edits that aren't in use are left as they are" {
  set_time_limit(120s)
  tab = open_swap(four_members)
  edited = four_members.replace("4 Dale Road", "5 Dell Road")
  paste_again(tab, edited)
  tab.click("Loops")
  tab.click(take_boots)
  expect_taken_up(tab)
  tab.click("Garments")
  expect tab.texts(css("tr:has([aria-label='Withdraw A1']) td"))[2] == "C1, B1"
  tab.click("Lists")
  expect tab.value(field) == edited
  discard_edits(tab)
  expect tab.value(field) == with_wish
}

test "edits that the lists have caught up with don't hide a later wish" {
  set_time_limit(120s)
  pasted =
    "{four_members}\nMember: Eve\nE1: Jeans; accepts nothing\nMember: Fay\nF1: Top; accepts E1"
  typed = pasted.replace("Coat; accepts C1", "Coat; accepts C1, B1")
  tab = open_swap(pasted)
  paste_again(tab, typed)
  tab.click("Loops")
  tab.click(take_boots)
  tab.click("Eve would take it: F1 for E1")
  expect lists_text(tab) == typed.replace("accepts nothing", "accepts F1")
  expect tab.count(css(".alert.warning")) == 0
}

test "a double click takes up one hint, and not the next that moves under the pointer" {
  set_time_limit(120s)
  pairs = "Member: Eve\nE1: Coat; accepts nothing\nMember: Fay\nF1: Boots; accepts E1"
  tab = open_swap("{four_members}\n{pairs}")
  tab.double_click(take_boots)
  expect loops(tab) == ["C1 D1", "A1 B1"] and hints(tab).size == 1
}

test "a search that's running works around a hint that another tab takes up" {
  tab = open_tab("/")
  other = open_tab("/")
  tab.type("Longest loop", "Up to 5 people a loop")  // This would put M1 and C2 in a loop of five.
  expect tab.is_visible("Searching…")
  other.click("Mo Diallo would take it: C2 for M1")
  wait_for_search(tab)
  expect tab.texts(css("#loop-7.asked .code")) == ["M1", "C2"]
  expect yeses(tab, 7) == "1 of 2: Mo Diallo" and loops(other) == loops(tab)
}
