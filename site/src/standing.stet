// Says where each garment stands, and why one that's in no circle has been left out.
import ./market { Market, Scout, max_circle_size }
import ./swap { Swap }

pub type Standing =
  | locked(number: Int)
  | asked(number: Int)
  | proposed(number: Int)
  | withdrawn
  | accepts_nothing
  | nobody_accepts
  | could_fit(size: Int)  // It makes a circle of this size with other garments that are left over.
  | stranded

pub fn Standing.explain(self) -> Text {
  match self {
    :locked(number) | :asked(number) | :proposed(number) => "Loop {number}"
    :withdrawn => ""
    :accepts_nothing => "Accepts nothing that's on offer"
    :nobody_accepts => "Nobody accepts it"
    :could_fit(size) => "Would fit in a loop of {size}"
    :stranded => "Wanted, but no loop is left for it"
  }
}

pub fn standings(swap: Swap) -> Map<Text, Standing> {
  var found = Map<Text, Standing>()
  for code in swap.withdrawn { found[code] = :withdrawn }
  for number, circle in swap.circles {
    for code in circle.codes {
      found[code] = match circle.stage() {
        :proposed => :proposed(number)
        :asked => :asked(number)
        :locked => :locked(number)
      }
    }
  }

  offered = swap.lists.garments.keys().filter(code => not swap.withdrawn.has(code))
  wanted = Set.of(offered.flat_map(code => swap.lists.garments[code].accepts))
  leftovers = Market(swap.lists, offered.filter(code => not found.has(code)).sorted())
  for garment, code in leftovers.codes {
    found[code] = if swap.lists.garments[code].accepts.all(other => swap.withdrawn.has(other)) {
      :accepts_nothing
    } else if not wanted.has(code) {
      :nobody_accepts
    } else {
      standing_among(leftovers, garment)
    }
  }

  found
}

fn standing_among(leftovers: Market, garment: Size) -> Standing {
  var scout = Scout(0)
  is_taken = List.filled(leftovers.codes.size, false)
  for size in 2..=max_circle_size {
    if leftovers.find_circle(garment, size, is_taken, 0, edit scout) is not none {
      return :could_fit(size)
    }
  }

  :stranded
}

// Returns the first leftover garment that would make a pair with this one, if only its owner
// accepted it.
pub fn hint_for(code: Str, swap: Swap) -> Text? {
  claim if result is some(hinted) {
    swap.can_take_up(code, hinted)
  } else {
    every hinted: Text { not swap.can_take_up(code, hinted) }
  }

  swap.lists.garments.keys().first_where(hinted => swap.can_take_up(code, hinted))
}
