// The figures that say how a swap is going.
import ./circle { Stage }
import ./swap { Swap }

const max_names = 10

pub fn members_without_trade(swap: Swap) -> List<Text> {
  traders = Set.of(traded_codes(swap).map(code => swap.lists.garments[code].owner))
  swap.lists.addresses.keys().filter(name => not traders.has(name))
}

pub fn traded_codes(swap: Swap) -> List<Text> {
  swap.circles.values().flat_map(circle => circle.codes)
}

pub fn numbers_at(swap: Swap, stage: Stage) -> List<Int> {
  swap.circles.keys().filter(number => swap.circles[number].stage() == stage)
}

pub fn locked_numbers(swap: Swap) -> List<Int> { numbers_at(swap, :locked) }

pub fn numbers_with(swap: Swap, member: Str) -> List<Int> {
  swap.circles.keys().filter(number => {
    swap.circles[number].codes.any(code => swap.lists.garments[code].owner == member)
  })
}

pub fn lost_between(before: Swap, after: Swap, stage: Stage) -> List<Int> {
  numbers_at(before, stage).filter(number => not after.circles.has(number))
}

pub fn all_loop_names(numbers: [Int]) -> Text { numbers.map(number => "Loop {number}").join(", ") }

pub fn loop_names(numbers: [Int]) -> Text {
  shown = min(numbers.size, max_names)
  names = all_loop_names(numbers[..shown])
  if shown == numbers.size { names } else { "{names} and {numbers.size - shown} more" }
}
