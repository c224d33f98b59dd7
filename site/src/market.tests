import ./helpers { lists_of }

// Looks for a circle through the first garment.
fn circle_in(shorthand: Str, size: Int, taken: Str = "", max_taken: Int = 0) -> Text? {
  lists = lists_of(shorthand)
  market = Market(lists, lists.garments.keys())
  is_taken = market.codes.map(code => taken.contains(code))
  var scout = Scout(1)
  circle = try market.find_circle(0, size, is_taken, max_taken, edit scout)
  circle.map(garment => market.codes[garment]).join(" ")
}

test "a circle of each size is found, in the order that its garments travel" {
  wishes = "A1>B1,C1,D1,F1 B1>A1 C1>B1 D1>C1 E1>D1 F1>E1"
  expect circle_in(wishes, 2) == "A1 B1"
  expect circle_in(wishes, 3) == "A1 B1 C1"
  expect circle_in(wishes, 4) == "A1 B1 C1 D1"
  expect circle_in(wishes, 5) is none
  expect circle_in(wishes, 6) == "A1 B1 C1 D1 E1 F1"
}

test "nobody is in a circle twice" { expect circle_in("A1>C1 B1>A1 A2>B1 C1>A2", 4) is none }

test "a circle uses no more taken garments than it may" {
  wishes = "A1>C1 B1>A1 C1>B1"
  expect circle_in(wishes, 3, taken: "B1 C1", max_taken: 1) is none
  expect circle_in(wishes, 3, taken: "B1 C1", max_taken: 2) == "A1 B1 C1"
}
