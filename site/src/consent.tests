import test_tabs { BrowserTab, css, open_tab }
import ./page_helpers {
  field, find_loops, locked, loops, open_counted, open_swap, paste_again, press_yes, record_no,
  stages, three_members, to_tell, wait_for_search, yeses,
}

with test_tabs

const ben_moved = three_members.replace("2 Birch Lane", "9 New Street")

fn with_locked_loop() -> BrowserTab {
  tab = open_swap(three_members)
  tab.click("Lock Loop 1")
  tab
}

// Returns the address on the slip to Ben, and then on the slip from him.
fn bens_slips(tab: BrowserTab) -> List<Text> {
  tab.click("Slips")
  tab.texts(css("[aria-label='Slip for A1'] .to .address"))
    + tab.texts(css("[aria-label='Slip for B1'] .from .address"))
}

test "an address in a locked loop stays as it was after a cancel, and the edit is kept" {
  set_time_limit(120s)
  tab = with_locked_loop()
  paste_again(tab, ben_moved)
  tab.click("Find loops")
  expect tab.count(css("dialog[open]")) == 1
  tab.click("Cancel")
  expect tab.value(field) == ben_moved
  expect bens_slips(tab) == ["2 Birch Lane", "2 Birch Lane"]
}

const go_on = "Use the new addresses"
const preamble = "The loops stay locked, but any slips that you've printed for them will be wrong."

fn question(tab: BrowserTab) -> Text { tab.texts(css("dialog p")).join(" ") }

test "after a yes to a new address or to none, the loop stays locked and its slips have it" {
  set_time_limit(120s)
  (address, shown) = each(("9 New Street", "“9 New Street”"), ("", "no address"))
  tab = with_locked_loop()
  line: Text = if address.is_empty() { "" } else { "Address: {address}" }
  paste_again(tab, three_members.replace("Address: 2 Birch Lane", line))
  tab.click("Find loops")
  expect question(tab)
    == "{preamble} Ben: from “2 Birch Lane” to {shown}. Print the slips again for Loop 1."

  tab.click(go_on)
  expect locked(tab) == ["Loop 1"] and bens_slips(tab) == [address, address]
}

test "nothing is asked about a member who's in no locked loop" {
  set_time_limit(120s)
  tab = open_swap(three_members)
  record_no(tab, "Ada")
  tab.click("Lock Loop 2")
  paste_again(tab, three_members.replace("3 Cedar Way", "8 Far Road"))
  find_loops(tab)
  tab.click("Unlock Loop 2")
  paste_again(tab, ben_moved)
  find_loops(tab)
  tab.click("Lock Loop 2")
  expect bens_slips(tab) == ["9 New Street", "9 New Street"]
}

// Ben has a pair with each of the others, which are Loops 1, 2 and 3.
const three_pairs = """
  Member: Ada
  Address: 1 Alder Row
  Address: York
  A1: Coat; accepts B1
  Member: Ben
  Address: 2 Birch Lane
  B1: Boots; accepts A1
  B2: Hat; accepts C1
  B3: Scarf; accepts D1
  Member: Carmen
  Address: 3 Cedar Way
  C1: Dress; accepts B2
  Member: Dev
  Address: 4 Dale Road
  D1: Cap; accepts B3
  """

test "new lists that dissolve a loop and change addresses need a yes to both" {
  set_time_limit(240s)
  tab = open_swap(three_pairs)
  for number in 1..=3 { tab.click("Lock Loop {number}") }
  saved = tab.stored(:unsent, "swap")
  edited = three_pairs
    .replace("\nAddress: York", ", York")
    .replace("2 Birch Lane", "9 New Street")
    .replace("4 Dale Road\nD1: Cap", "5 Dale Road\nD1: Cape")
  paste_again(tab, edited)
  tab.click("Find loops")
  expect tab.has_text(css("dialog"), "agreed in Loop 3.")
  yeses = each(0..=2)
  if yeses >= 1 {
    tab.double_click("Use the new lists")  // Its second half mustn't answer the next question.
    expect question(tab)
      == [
        preamble,
        "Ada: from “1 Alder Row / York” to “1 Alder Row, York”. Print the slips again for Loop 1.",
        "Ben: from “2 Birch Lane” to “9 New Street”. Print the slips again for Loop 1, Loop 2.",
      ].join(" ")
  }

  if yeses == 2 {
    tab.click(go_on)
    expect locked(tab) == ["Loop 1", "Loop 2"]
    expect bens_slips(tab) == ["9 New Street", "9 New Street"]
  } else {
    tab.click("Cancel")
    expect tab.stored(:unsent, "swap") == saved and tab.value(field) == edited
  }
}

test "a yes to an address doesn't cover a loop that another tab locks meanwhile" {
  set_time_limit(120s)
  tab = open_swap(three_pairs)
  tab.click("Lock Loop 1")
  paste_again(tab, three_pairs.replace("2 Birch Lane", "9 New Street"))
  tab.click("Find loops")
  other = open_tab("/")
  other.click("Lock Loop 2")
  tab.click(go_on)
  expect tab.is_visible(
    "That would change a locked loop's slips in a way that you weren't asked about, so nothing was changed."
  )

  expect bens_slips(other) == ["2 Birch Lane", "2 Birch Lane"]
  tab.click("Find loops")
  expect question(tab).ends_with("again for Loop 1, Loop 2.")
  tab.click(go_on)
  expect bens_slips(other) == ["9 New Street", "9 New Street"]
}

test "new lists name the asked and locked loops that they'd dissolve in one question" {
  set_time_limit(120s)
  tab = open_swap(three_pairs)
  tab.click("Lock Loop 2")
  tab.click("Mark all as asked")
  paste_again(tab, three_pairs.replace("Boots", "Clogs").replace("Hat", "Fez"))
  tab.click("Find loops")
  expect tab.texts(css("dialog h2")) == ["Dissolve 1 locked loop and 1 asked loop?"]
  expect question(tab).contains("agreed in Loop 2.") and question(tab).contains("asked in Loop 1.")
  tab.click("Use the new lists")
  wait_for_search(tab)
  expect stages(tab) == ["Loop 3 Asked", "Loop 4 Proposed", "Loop 5 Proposed"]
  expect to_tell(tab) == ["Loop 1: New lists changed it.", "Loop 2: New lists changed it."]
  tab.click("New swap")
  expect question(tab).ends_with("It also empties To tell.")
}

test "a yes to new lists doesn't cover a loop that another tab asks or locks meanwhile" {
  set_time_limit(120s)
  tab = open_swap(three_pairs)
  tab.click("Mark as asked: Loop 1")
  paste_again(tab, three_pairs.replace("Boots", "Clogs").replace("Hat", "Fez"))
  tab.click("Find loops")
  other = open_tab("/")
  (step, what) = each(("Mark as asked: Loop 2", "asked or answered"), ("Lock Loop 1", "locked"))
  other.click(step)
  if what == "locked" { other.click("Lock it") }
  before = stages(other)
  tab.click("Use the new lists")
  expect tab.is_visible(
    "That would dissolve a loop that has just been {what}, so nothing was changed."
  )
  expect stages(other) == before and to_tell(other).is_empty()
}

test "leaving the example asks first if a loop is asked" {
  tab = open_tab("/")
  tab.click("Mark as asked: Loop 3")
  tab.click("Paste your own lists")
  tab.click("Clear and start")
  expect tab.is_disabled("Find loops")
}

test "an asked loop keeps its yeses through a new address, and loses them with a changed garment" {
  set_time_limit(120s)
  tab = open_swap(three_members)
  press_yes(tab, "Ada")
  paste_again(tab, ben_moved)
  find_loops(tab)
  expect stages(tab) == ["Loop 1 Asked"] and yeses(tab, 1) == "1 of 3: Ada"

  paste_again(tab, ben_moved.replace("Boots", "Sandals"))
  tab.click("Find loops")
  expect question(tab).contains("asked in Loop 1.")
  tab.click("Cancel")
  tab.click("Loops")
  expect yeses(tab, 1) == "1 of 3: Ada"

  tab.click("Lists")
  tab.click("Find loops")
  tab.click("Use the new lists")
  wait_for_search(tab)
  expect loops(tab) == ["A1 B1 C1"] and stages(tab) == ["Loop 2 Proposed"]
  expect yeses(tab, 2) == "0 of 3" and to_tell(tab) == ["Loop 1: New lists changed it."]
  expect open_counted(tab, "To tell") == 1
  expect tab.texts(css("#off-1 li")) == ["A1 Ada: Coat", "B1 Ben: Boots", "C1 Carmen: Dress"]
}

test "Undo names just ten loops, but the question about dissolving them names every one" {
  set_time_limit(120s)
  pairs = List.filled_by(24, it => "Member: M{it}\nG{it}: Coat; accepts G{it ^ 1}").join("\n")
  ten = "Loop 1, Loop 2, Loop 3, Loop 4, Loop 5, Loop 6, Loop 7, Loop 8, Loop 9, Loop 10"
  tab = open_swap(pairs)
  tab.click("Mark all as asked")
  tab.click("Undo")
  expect tab.is_visible("Undid marking {ten} and 2 more as asked.")
  tab.click("Redo")
  paste_again(tab, pairs.replace("Coat", "Hat"))
  tab.click("Find loops")
  expect question(tab).contains("asked in {ten}, Loop 11, Loop 12.")
}
