// The figures that say how a swap is going.
import ./swap { Swap }

pub fn members_without_trade(swap: Swap) -> List<Text> {
  traders = Set.of(traded_codes(swap).map(code => swap.lists.garments[code].owner))
  swap.lists.addresses.keys().filter(name => not traders.has(name))
}

pub fn traded_codes(swap: Swap) -> List<Text> {
  swap.circles.values().flat_map(circle => circle.codes)
}

pub fn locked_numbers(swap: Swap) -> List<Int> {
  swap.circles.keys().filter(number => swap.circles[number].is_locked)
}
