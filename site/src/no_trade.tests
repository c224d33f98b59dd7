import test_tabs { css, open_tab }
import ./page_helpers { open_swap }

with test_tabs

test "members with no trade are listed, with a hint that still holds" {
  tab = open_tab("/")
  expect tab.texts(css("#no-trade h3")) == ["Mo Diallo", "Noor Aziz"]
  expect tab.texts(css("#no-trade small")) == [
    "Would fit in a loop of 5",
    "Ask about C2 (Mustard canvas tote), which Carmen Ruiz would give for it.",
    "Wanted, but no loop is left for it",
    "Ask about K2 (Burgundy loafers, 7), which Kit Nguyen would give for it.",
  ]
  tab.click("Garments")
  tab.click("Withdraw K2")
  tab.click("Loops")
  expect tab.count(css("#no-trade .hint")) == 1
}

test "six members are shown at first, and one with no garments is said to have none" {
  set_time_limit(120s)
  names = List.filled_by(8, place => "M{place + 1}")
  lists = names[..7].map(name => "Member: {name}\n{name}: Coat; accepts nothing\n").join("")
  tab = open_swap("{lists}Member: M8")
  expect tab.is_visible("No trade yet") and tab.texts(css("#no-trade h3")) == names[..6]
  tab.click("Show all 8")
  expect tab.texts(css("#no-trade h3")) == names
  expect tab.texts(css("#no-trade .member:last-of-type > *")) == ["M8", "Has listed no garments"]
}
