import ./helpers { codes, lists_of, outline, random_lists }
import ./lists { Lists }

fn found(swap: Swap, longest: CircleSize = 4, seed: Int = 1) -> List<Text> {
  search(swap, longest, seed).map(circle => circle.join(" "))
}

test "three people trade although no two want each other's things" {
  swap = Swap(lists_of("A1>C1 B1>A1 C1>B1"))
  expect found(swap) == ["A1 B1 C1"]
  expect found(swap, longest: 2).is_empty()
}

test "lists with no garments or no wishes have no circles" {
  expect found(Swap(lists_of(each("", "A1", "A1 B1>A1")))).is_empty()
}

test "two short circles beat one long one among the same people" (seed: u8) {
  expect found(Swap(lists_of("A1>B1,D1 B1>A1 C1>B1,D1 D1>C1")), seed: seed) == ["A1 B1", "C1 D1"]
}

test "a longer circle wins only if it brings in someone with no trade yet" (seed: u8) {
  var swap = Swap(lists_of("A1>B1,C1 B1>A1 C1>B1 C2>D2 D2>C2"))
  expect swap.propose(codes("C2 D2"))
  swap.set_locked(1, true)
  expect found(swap, seed: seed) == ["A1 B1"]
  swap.withdraw("D2")
  expect found(swap, seed: seed) == ["A1 B1 C1"]
}

test "a proposal keeps its place and its number against one that's just as good" (seed: u8) {
  var swap = Swap(lists_of("A1>B1,C1 B1>A1 C1>A1"))
  first = each("A1 B1", "A1 C1")
  expect swap.propose(codes(first))
  swap.set_proposals(search(swap, 4, seed))
  expect outline(swap) == ["1: {first}"]
}

test "a lower limit drops a long proposal, but not a long locked circle" {
  var swap = Swap(lists_of("A1>C1 B1>A1 C1>B1 A2>C2 B2>A2 C2>B2"))
  swap.set_proposals(search(swap, 3, 1))
  swap.set_locked(2, true)
  swap.set_proposals(search(swap, 2, 1))
  expect outline(swap) == ["2: A2 B2 C2 locked"]
}

test "a search works around an asked circle of any size, and counts its members as trading" (
  seed: u8,
) {
  var swap = Swap(lists_of("A1>B1,C1 B1>A1 C1>B1 C2>E2 D2>C2,E2 E2>D2"))
  expect swap.propose(codes("C2 D2 E2"))
  swap.mark_asked([1])
  swap.set_proposals(search(swap, each(2, 4), seed))
  expect outline(swap) == ["1: C2 D2 E2 asked", "2: A1 B1"]
}

test "five members who accept nearly everything don't keep the search busy" {
  set_time_limit(120s)
  var swap = Swap(random_lists(1, 5, 200, 150))
  swap.set_proposals(search(swap, 6, 1))

  // The search runs out of work one pair short of a perfect 100, with no circle among the
  // leftovers.
  expect swap.circles.size >= 99
  for number in 1..=100 { swap.set_locked(number, true) }
  expect found(swap, longest: 6).is_empty()
}

// The rest is a slow, plain model, which tries every set of circles.
fn circles_from(path: List<Text>, lists: Lists, longest: Int) -> List<List<Text>> {
  var circles: List<List<Text>> = if lists.allows(path) { [path] } else { [] }
  for code, garment in lists.garments {
    if path.size < longest and code > path[0] and garment.accepts.has(path[path.size - 1]) {
      circles.append(circles_from(path + [code], lists, longest))
    }
  }

  circles
}

fn merit(chosen: [List<Text>], lists: Lists) -> (Int, Int, Int) {
  used = chosen.flat_map(circle => circle)
  (Set.of(used.map(code => lists.garments[code].owner)).size, chosen.size, -used.size)
}

fn best_merit(chosen: List<List<Text>>, rest: [List<Text>], lists: Lists) -> (Int, Int, Int) {
  first = rest.first() else return merit(chosen, lists)
  apart = rest.filter(circle => not circle.any(code => first.has(code)))
  max(best_merit(chosen + [first], apart, lists), best_merit(chosen, rest[1..], lists))
}

test "on small swaps, the search does as well as trying everything" {
  set_time_limit(120s)
  seed = each(0..200)
  lists = random_lists(seed, 5 + seed % 7, 16, 2 + seed % 3)
  longest = 2 + seed % 5
  circles = search(Swap(lists), longest, seed)
  var swap = Swap(lists)
  swap.set_proposals(circles)
  expect swap.circles.size == circles.size

  possible = lists.garments.keys().flat_map(code => circles_from([code], lists, longest))
  expect merit(circles, lists) == best_merit([], possible, lists)
}

test "a search keeps to its limit, and all that it finds fits around locks and withdrawals" {
  set_time_limit(120s)
  seed = each(0..40)
  var swap = Swap(random_lists(seed, 10, 24, 3))
  swap.set_proposals(search(swap, 6, seed))
  for number in 1..=seed % 3 { swap.set_locked(number, true) }
  swap.withdraw("G{seed % 24}")

  longest = 2 + seed % 5
  circles = search(swap, longest, seed)
  expect circles.all(circle => circle.size <= longest)
  swap.set_proposals(circles)
  proposed = swap.circles.values().filter(circle => not circle.is_locked)
  expect proposed.map(circle => circle.codes).sorted() == circles.sorted()
}
