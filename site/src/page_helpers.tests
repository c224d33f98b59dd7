import test_tabs { BrowserTab, becomes_true, css, open_tab }

// Returns each card's garments, as in "A1 B1 C1".
pub fn loops(tab: BrowserTab) -> List<Text> {
  tab.texts(css(".loop h3")).map(name => tab.texts(css("[aria-label='{name}'] .code")).join(" "))
}

pub fn locked(tab: BrowserTab) -> List<Text> { tab.texts(css(".loop.locked h3")) }

// Returns each card's heading, as in "Loop 1 Asked".
pub fn stages(tab: BrowserTab) -> List<Text> {
  tab.texts(css(".loop h3")).map(name => {
    "{name} {tab.texts(css("[aria-label='{name}'] .state")).join(" ")}"
  })
}

// Returns a card's count and who has said yes, as in "1 of 3: Ada".
pub fn yeses(tab: BrowserTab, number: Int) -> Text {
  names = tab.texts(css("#loop-{number} [aria-pressed=true]"))
  count = tab.texts(css("#loop-{number} .tally")).join(" ")
  if names.is_empty() { count } else { "{count}: {names.join(", ")}" }
}

// Records a yes, or takes back one that's there.
pub fn press_yes(tab: BrowserTab, member: Str, number: Int = 1) {
  tab.click("{member} said yes to Loop {number}")
}

pub fn figures(tab: BrowserTab) -> List<Text> { tab.texts(css(".figures dd")) }

pub fn count_slips(tab: BrowserTab) -> Int {
  tab.click("Slips")
  count = tab.count(css(".slip"))
  tab.click("Loops")
  count
}

pub fn search_again(tab: BrowserTab) {
  tab.click("Search again")
  wait_for_search(tab)
}

pub fn wait_for_search(tab: BrowserTab) {
  expect becomes_true(30s, () => tab.is_visible("Search again"))
}

// Starts a new swap with these lists.
pub fn open_swap(text: Str) -> BrowserTab {
  tab = open_tab("/")
  tab.click("Paste your own lists")
  paste_lists(tab, text)
  find_loops(tab)
  tab
}

pub const field = "Members' lists"

// Pastes over what's in the field. From any screen but Lists, use `paste_again`.
pub fn paste_lists(tab: BrowserTab, text: Str) {
  tab.type(field, "")
  tab.paste(field, text)
}

pub fn paste_again(tab: BrowserTab, text: Str) {
  tab.click("Lists")
  paste_lists(tab, text)
}

pub fn find_loops(tab: BrowserTab) {
  tab.click("Find loops")
  wait_for_search(tab)
}

pub fn discard_edits(tab: BrowserTab) {
  tab.click("Discard edits")
  tab.click("Discard")
}

// These make one loop of all three. If Ada says no to it, she and Ben make a pair.
pub const three_members = """
  Member: Ada
  Address: 1 Alder Row
  A1: Coat; accepts B1, C1
  Member: Ben
  Address: 2 Birch Lane
  B1: Boots; accepts A1
  Member: Carmen
  Address: 3 Cedar Way
  C1: Dress; accepts B1
  """

// With these, two pairs are better than the loop of three.
pub const with_two_pairs = three_members.replace("Dress; accepts B1", "Dress; accepts B1, D1")
  + "\nMember: Dev\nD1: Hat; accepts C1"

// These make Loop 1 of P1 and Q1, and Loop 2 of P2 and Q2.
pub const two_pairs = """
  Member: Pia
  P1: Coat; accepts Q1
  P2: Hat; accepts Q2
  Member: Quinn
  Address: 1 Quay Street
  Q1: Boots; accepts P1
  Q2: Scarf; accepts P2
  """

pub fn choose(tab: BrowserTab, number: Int, item: Str) {
  tab.click("More for Loop {number}")
  tab.click(item)
}

// Also waits for the search that follows. To look at the page before that, use `choose`.
pub fn record_no(tab: BrowserTab, member: Str, number: Int = 1) {
  choose(tab, number, "{member} said no")
  wait_for_search(tab)
}

// Opens a screen whose tab has a count after its name, and returns the count.
pub fn open_counted(tab: BrowserTab, name: Str) -> Int {
  label = tab.texts(css("[role=tab]")).first_where(it => it.starts_with(name))
    else panic("there's such a tab")
  tab.click(label)
  label[name.size..].trim().to_int() else panic("the tab has a count")
}

// Returns each member with their loops, as in "Ada: Loop 1, Loop 2", and goes back to the loops.
pub fn waiting_for(tab: BrowserTab) -> List<Text> {
  count = open_counted(tab, "Waiting for")
  rows = tab.texts(css("#waiting-for tr:has([aria-label^='Copy reminder']) td"))
    .chunks(3)
    .map(cells => "{cells[0]}: {cells[1]}")
  expect count == rows.size
  tab.click("Loops")
  rows
}

// Returns each loop with its reason, as in "Loop 1: Ada said no.", and goes back to the loops.
pub fn to_tell(tab: BrowserTab) -> List<Text> {
  count = open_counted(tab, "To tell")
  (names, reasons) = (tab.texts(css("#to-tell h3")), tab.texts(css("#to-tell .reason")))
  expect count == names.size
  tab.click("Loops")
  List.filled_by(names.size, place => "{names[place]}: {reasons[place]}")
}

// Returns what the Lists screen says of refused wishes.
pub fn notices(tab: BrowserTab) -> List<Text> { tab.texts(css(".refusals p")) }
