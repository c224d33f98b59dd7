// Recording a member's no, and taking it back.
part of swap

// Records that a member won't make this trade after all, in these lists or later ones.
// Returns false if that trade is in a locked circle.
pub fn Swap.record_no(edit self, refused: Wish) -> Bool {
  claim result == not any _, circle in old @circles { circle.is_locked and circle.trades(refused) }
  claim if not result { identical(self, old self) }
  claim if result { lacks_just(@lists, old @lists, [refused]) }
  claim if result {
    every no: No {
      @noes.has(no) == (no == No { wish: refused } or (old @noes).has(no))
    }
  }

  claim identical(@withdrawn, old @withdrawn)
  claim gives_reason(old self, self, :no(refused.given))

  // Only the circle with that trade goes, and never a locked one.
  claim every number, circle in old @circles {
    if circle.is_locked or not circle.trades(refused) {
      @circles.get(number) == circle
    } else {
      not @circles.has(number)
    }
  }

  claim every number, _ in @circles { (old @circles).has(number) }

  // These don't rest on `trades`: other garments' circles neither block a no nor suffer by it.
  claim result or any _, circle in @circles { circle.is_locked and circle.codes.has(refused.given) }
  claim every number, circle in old @circles {
    if not circle.codes.has(refused.given) { @circles.get(number) == circle }
  }

  if @circles.any((_, circle) => circle.is_locked and circle.trades(refused)) { return false }

  @dissolve(:no(refused.given), (_, circle) => circle.trades(refused))
  @lists.remove_wishes([refused])
  if not @noes.has(No { wish: refused }) { @noes.push(No { wish: refused }) }

  // The circles that are left didn't need that wish.
  prove every _, circle in @circles { @lists.allows(circle.codes) } by {
    outlasts_wishes(circle, old @lists, @lists, [refused])
  }

  true
}

// Taking wishes out of the lists rules out just the circles that trade on one of them.
proof fn outlasts_wishes(circle: Circle, before: Lists, after: Lists, refused: [Wish]) {
  require lacks_just(after, before, refused)
  claim after.allows(circle.codes) == (before.allows(circle.codes) and avoids(circle, refused))
}

spec fn avoids(circle: Circle, refused: [Wish]) -> Bool {
  every wish in refused { not circle.trades(wish) }
}

// Returns what the noes would refuse in these lists, whether or not anyone lists it there.
fn Swap.refused_in(self, lists: Lists) -> List<Wish> {
  claim every wish: Wish {
    result.has(wish) == any no in @noes { is_about(no, wish, @lists, lists) }
  }

  Set.of(@noes.flat_map(no => no.wishes_in(@lists, lists))).keys()
}

// Returns the wishes that would be left out of these lists.
pub fn Swap.left_out_of(self, lists: Lists) -> List<Wish> {
  claim every wish: Wish {
    result.has(wish)
      == (lists.would_trade(wish.given, wish.received)
        and any no in @noes { is_about(no, wish, @lists, lists) })
  }

  listed_in(lists, @refused_in(lists))
}

fn listed_in(lists: Lists, wishes: [Wish]) -> List<Wish> {
  wishes.filter(wish => lists.would_trade(wish.given, wish.received))
}

// Lets one wish count again, once these lists are used.
pub fn Swap.take_back_no(edit self, wish: Wish, lists: Lists) {
  claim every no in @noes { not is_about(no, wish, @lists, lists) }

  // It adds no wish to the lists in use, and refuses nothing new. Other noes stay as they were.
  claim identical(self, Swap { ..old self, noes: @noes })
  claim every no in @noes {
    any earlier in old @noes { no.wish == earlier.wish }
  }

  claim every no in old @noes { is_about(no, wish, @lists, lists) or @noes.has(no) }

  // Every other trade that was refused in these lists still is, and no new one is.
  claim every other: Wish {
    other == wish
      or (any no in @noes { is_about(no, other, @lists, lists) })
        == any no in old @noes { is_about(no, other, @lists, lists) }
  }

  @noes = @noes.filter_map(no => no.after_taking_back(wish, @lists, lists))
}
