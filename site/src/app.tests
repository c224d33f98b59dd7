import test_tabs { css, open_tab }

with test_tabs

test "a first visit shows the example's loops, with the shortest first" {
  tab = open_tab("/")
  loops = List.filled_by(
    tab.count(css(".loop")),
    index => tab.texts(css("#loop-{index + 1} .code")).join(" "),
  )
  expect loops == ["A2 G1", "D2 H1", "A1 B1 C1", "D1 E1 F1", "F2 H2 L2", "I1 J1 K1 L1"]
}

test "a card's list and its ring both say who sends what to whom" {
  tab = open_tab("/")
  expect tab.texts(css("#loop-3 li small"))
    == ["Ada Okafor → Ben Lindqvist", "Ben Lindqvist → Carmen Ruiz", "Carmen Ruiz → Ada Okafor"]
  for (name, kind, place) in [
    ("Ada", "coat", "-67.5 -39.0"), ("Ben", "boots", "67.5 -39.0"), ("Carmen", "dress", "0.0 78.0"),
  ] {
    stop = css("#loop-3 .stop:has(.{kind})", text: name)
    expect tab.attribute(stop, "transform") == "translate({place})"
  }

  // The first thread runs clockwise, from Ada's side to Ben's.
  expect tab.attribute(css("#loop-3 .thread:first-child"), "d")
    == "M-42.3 -65.5A78 78 0 0 1 42.3 -65.5"
}
