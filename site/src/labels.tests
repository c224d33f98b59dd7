fn shown(names: [Text]) -> List<Text> {
  labels = labels_for(names)
  names.map(name => labels[name].text())
}

test "namesakes get just enough to tell them apart, and others keep a first name" {
  expect shown(["Ada Okafor", "Ben Ito", "ada Lin", "Ada"]) == ["Ada O.", "Ben", "ada L.", "Ada"]
  expect shown(["Ada Smith", "Ada Smyth"]) == ["Ada Smith", "Ada Smyth"]
  expect shown(["Christina Lee", "Christine Lee"]) == ["Christi… …ina Lee", "Christi… …ine Lee"]
  expect shown(["Jo Margaret A Richardson", "Jo Margaret B Richardson"]) == ["Jo (1)", "Jo (2)"]
}

const words: List<Text> = ["Ada", "Al", "A.", "Christina", "Christine", "Richardson", "李", "(1)"]

test "no two members look alike" (picks: List<(u8, u8?, u8?)>) {
  names = Set.of(picks.map(((first, second, third)) => {
    [some(first), second, third].filter_map(it => it).map(it => words[it % 8]).join(" ")
  }))

  expect Set.of(shown(names.keys())).size == names.size
}
