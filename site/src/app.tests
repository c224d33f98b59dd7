import random
import test_tabs { BrowserTab, css, open_tab }
import ./drawn { pick }
import ./page_helpers {
  figures, locked, loops, record_no, search_again, stages, to_tell, wait_for_search, yeses,
}

with test_tabs

test "a first visit shows the example's loops, with the shortest first" {
  tab = open_tab("/")
  expect figures(tab) == ["12 of 14", "17 of 26", "0 of 6"]
  expect loops(tab) == ["A2 G1", "D2 H1", "A1 B1 C1", "D1 E1 F1", "F2 H2 L2", "I1 J1 K1 L1"]
}

test "a card's list and its ring both say who sends what to whom" {
  tab = open_tab("/")
  expect tab.texts(css("#loop-3 li small"))
    == ["Ada Okafor → Ben Lindqvist", "Ben Lindqvist → Carmen Ruiz", "Carmen Ruiz → Ada Okafor"]
  for (name, kind, place) in [
    ("Ada", "coat", "-67.5 -39.0"), ("Ben", "boots", "67.5 -39.0"), ("Carmen", "dress", "0.0 78.0"),
  ] {
    stop = css("#loop-3 .stop:has(.{kind})", text: name)
    expect tab.attribute(stop, "transform") == "translate({place})"
  }

  // The first thread runs clockwise, from Ada's side to Ben's.
  expect tab.attribute(css("#loop-3 .thread:first-child"), "d")
    == "M-42.3 -65.5A78 78 0 0 1 42.3 -65.5"
}

test "withdrawing from a locked loop asks first, and leaves the other locked loop alone" {
  tab = open_tab("/")
  tab.click("Lock Loop 3")
  tab.click("Lock Loop 4")
  tab.click("Withdraw B1")
  tab.click("Cancel")
  expect locked(tab) == ["Loop 3", "Loop 4"]

  tab.click("Withdraw B1")
  tab.click("Withdraw it")
  expect tab.is_visible("B1 is withdrawn, and Loop 3 is dissolved.")
  expect figures(tab) == ["10 of 14", "14 of 25", "1 of 5"]
  expect tab.count(css(".alert.warning")) == 1

  search_again(tab)
  expect tab.is_visible("Found 1 new loop.") and tab.count(css(".alert.warning")) == 0
  expect loops(tab) == ["A2 G1", "D2 H1", "D1 E1 F1", "F2 H2 L2", "I1 J1 K1 L1", "A1 N1 K2 C1"]
  expect locked(tab) == ["Loop 4"]
}

test "changing the longest loop searches again, around what's locked" {
  tab = open_tab("/")
  tab.type("Longest loop", "Up to 5 people a loop")
  wait_for_search(tab)
  expect loops(tab).last() == "C2 E2 G2 J2 M1"
  tab.click("Lock Loop 7")
  tab.type("Longest loop", "Pairs only")
  wait_for_search(tab)
  expect loops(tab) == ["A2 G1", "D2 H1", "C2 E2 G2 J2 M1"]
  expect tab.is_visible("Found no new loops. No longer proposed: Loop 3, Loop 4, Loop 5, Loop 6.")
}

test "work outlasts a reload, and a search doesn't undo what another tab does meanwhile" {
  tab = open_tab("/")
  other = open_tab("/")
  tab.click("Search again")
  other.click("Lock Loop 2")
  other.click("Withdraw G1")
  wait_for_search(tab)
  tab.reload()
  expect locked(tab) == ["Loop 2"] and loops(tab).first() == "D2 H1"
  expect loops(other) == loops(tab)
}

test "a yes doesn't cover a loop that another tab locked while the question was open" {
  tab = open_tab("/")
  tab.click("Lock Loop 3")
  tab.click("Withdraw A1")
  other = open_tab("/")
  other.click("Withdraw B1")
  other.click("Withdraw it")
  search_again(other)
  other.click("Lock Loop 7")
  tab.click("Withdraw it")
  expect locked(tab) == ["Loop 7"] and loops(tab).last() == "A1 N1 K2 C1"
  expect tab.is_visible(
    "That would dissolve a loop that has just been locked, so nothing was changed."
  )

  tab.click("Withdraw A1")
  expect tab.has_text(css("dialog"), "dissolve Loop 7?")
  tab.click("Withdraw it")
  expect locked(other).is_empty()
}

test "leaving the example asks first if a loop is locked" {
  tab = open_tab("/")
  tab.click("Lock Loop 3")
  tab.click("Paste your own lists")
  tab.click("Cancel")
  expect locked(tab) == ["Loop 3"]
}

test "Undo brings back a dissolved loop with its lock, and skips a search that changed nothing" {
  tab = open_tab("/")
  expect tab.is_disabled("Undo")
  tab.click("Lock Loop 3")
  tab.click("Withdraw B1")
  tab.click("Withdraw it")
  tab.click("Undo")
  expect tab.is_visible("Undid withdrawing B1.") and locked(tab) == ["Loop 3"]
  search_again(tab)
  tab.press("ctrl+z")
  expect locked(tab).is_empty() and tab.is_disabled("Undo")
  tab.click("Redo")
  expect tab.is_visible("Redid locking Loop 3.") and locked(tab) == ["Loop 3"]
}

test "a number that Undo has taken back isn't given to another loop" {
  tab = open_tab("/")
  tab.click("Withdraw B1")
  search_again(tab)
  expect tab.texts(css("#loop-7 .code")) == ["A1", "N1", "K2", "C1"]
  tab.click("Undo")
  tab.click("Undo")
  tab.type("Longest loop", "Up to 5 people a loop")
  wait_for_search(tab)
  expect loops(tab).last() == "C2 E2 G2 J2 M1" and tab.texts(css(".loop h3")).last() == "Loop 8"
}

test "a number means one loop throughout a swap, whatever is done and undone" {
  set_time_limit(240s)
  var rng = random.new(each(0..4)), meanings = Map<Text, Text>()
  tab = open_tab("/")
  for _ in 0..20 {
    match rng.below(5) {
      0 => {
        tab.click("Withdraw {pick(tab.texts(css(".loop .code")), edit rng)}")
        search_again(tab)
      }
      1 => {
        tab.type("Longest loop", "Up to {3 + rng.below(4)} people a loop")
        wait_for_search(tab)
      }
      2 => tab.press("ctrl+shift+z")
      else => for _ in 0..2 { tab.press("ctrl+z") }
    }

    names = tab.texts(css(".loop h3"))
    for place, codes in loops(tab) { expect meanings.get_or_insert(names[place], codes) == codes }
  }
}

test "Undo can't erase another tab's work" {
  tab = open_tab("/")
  tab.click("Lock Loop 1")
  open_tab("/").click("Lock Loop 2")
  expect tab.is_disabled("Undo") and locked(tab) == ["Loop 1", "Loop 2"]
}

test "a double click locks a loop, and doesn't unlock it again" {
  tab = open_tab("/")
  tab.double_click(css("#loop-1 .lock"))
  expect locked(tab) == ["Loop 1"]
}

test "a saved swap that breaks a rule is refused, with a notice" {
  tab = open_tab("/")
  tab.click("Lock Loop 1")
  saved = tab.stored(:unsent, "swap") else panic("the lock was saved")
  tab.store(:unsent, "swap", saved.replace(`["A2","G1"]`, `["A2","B2"]`))
  tab.reload()
  expect tab.count(css(".alert.danger")) == 1 and locked(tab).is_empty()
}

test "saved lists with a line that's now refused are pointed out, and a no leaves its loop alone" {
  notice = "A line of the lists may have been misread. Mend it under Lists before you print."
  tab = open_tab("/")
  tab.click("Lock Loop 1")
  expect not tab.is_visible(notice)
  saved = tab.stored(:unsent, "swap") else panic("the lock was saved")
  tab.store(:unsent, "swap", saved.replace("scarf; accepts G1", "scarf gladly accepts G1"))
  tab.reload()
  expect tab.is_visible(notice)
  record_no(tab, "Carmen Ruiz", number: 3)
  expect locked(tab) == ["Loop 1"] and not loops(tab).has("A1 B1 C1")
}

test "random clicking and typing never breaks the page" {
  set_time_limit(240s)
  open_tab("/").run_random_steps(120)
}

test "every screen fits a phone" {
  set_time_limit(120s)
  tab = open_tab("/")
  tab.resize(360, 800)
  tab.click("Lock Loop 6")
  tab.click("Mark all as asked")
  tab.click("Withdraw B1")
  for screen in ["Lists", "Loops", "Waiting for 7", "To tell 1", "Garments", "Slips"] {
    tab.click(screen)
    expect not tab.overflows_horizontally(css("html"))
  }
}

test "a swap that was saved before loops were asked opens with nothing asked and nobody to tell" {
  garments = [
    `"A1":{"owner":"Ada","title":"Coat","accepts":["B1"]}`,
    `"A2":{"owner":"Ada","title":"Hat","accepts":["B2"]}`,
    `"B1":{"owner":"Ben","title":"Boots","accepts":["A1"]}`,
    `"B2":{"owner":"Ben","title":"Scarf","accepts":["A2"]}`,
  ]
  earlier = [
    `{"swap":{"lists":{"text":"","addresses":{"Ada":"","Ben":""},"garments":{`,
    garments.join(","),
    `}},"circles":[[1,{"codes":["A1","B1"],"is_locked":true}],`,
    `[2,{"codes":["A2","B2"],"is_locked":false}]],"withdrawn":[],"noes":[],"next_number":3},`,
    `"longest":4,"needs_search":false,"latest_change":"locking Loop 1"}`,
  ]

  tab = open_tab("/")
  tab.store(:unsent, "swap", earlier.join(""))
  tab.reload()
  expect stages(tab) == ["Loop 1 Locked", "Loop 2 Proposed"] and to_tell(tab).is_empty()
  tab.click("Unlock Loop 1")
  expect stages(tab).first() == "Loop 1 Proposed" and yeses(tab, 1) == "0 of 2"
}

fn with_three_notices(width: Int) -> BrowserTab {
  tab = open_tab("/")
  tab.resize(width, 700)
  tab.click("Mark all as asked")
  for code in ["K1", "L2", "E1"] { tab.press_in("Withdraw {code}", "enter") }
  tab
}

const member_lists = [
  ("Loops", "#no-trade"), ("Waiting for 6", "#waiting-for"), ("To tell 3", "#to-tell"),
]

test "notices keep beside each list of members, however far the page is scrolled" {
  set_time_limit(120s)
  tab = with_three_notices(each(960, 1280, 2200))
  for (screen, selector) in member_lists {
    tab.click(screen)
    (list, notices) = (tab.bounding_box(css(selector)), tab.bounding_boxes(css(".toast")))
    expect notices.size == 3
    expect notices.all(it => it.x + it.width <= list.x or it.x >= list.x + list.width)
  }
}

test "on a phone, notices keep to one row, and each list of members scrolls clear of it" {
  set_time_limit(120s)
  tab = with_three_notices(360)
  for (screen, selector) in member_lists {
    tab.press_in(screen, "enter")
    tab.scroll_by(css("html"), 0.0, 10_000.0)
    (list, notices) = (tab.bounding_box(css(selector)), tab.bounding_boxes(css(".toast")))
    expect notices.size == 3 and notices.all(it => it.y >= 600.0 and it.y >= list.y + list.height)
  }
}
