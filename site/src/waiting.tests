import test_tabs { css, open_tab }

with test_tabs

test "members with no trade are listed, with an offer that's still open to them" {
  tab = open_tab("/")
  expect tab.texts(css("#waiting h3")) == ["Mo Diallo", "Noor Aziz"]
  expect tab.texts(css("#waiting small")) == [
    "Would fit in a loop of 5",
    "Ask about C2 (Mustard canvas tote), which Carmen Ruiz would give for it.",
    "Wanted, but no loop is left for it",
    "Ask about K2 (Burgundy loafers, 7), which Kit Nguyen would give for it.",
  ]
  tab.click("Garments")
  tab.click("Withdraw K2")
  tab.click("Loops")
  expect tab.count(css("#waiting .hint")) == 1
}
