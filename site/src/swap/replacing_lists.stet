// What new lists do to the circles, the withdrawals and the noes.
part of swap

pub fn Swap.replace_lists(edit self, lists: Lists) {
  claim lacks_just(@lists, lists, (old self).left_out_of(lists))
  claim if (old self).left_out_of(lists).is_empty() { identical(@lists, lists) }
  claim gives_reason(old self, self, :new_lists)

  // A no goes on for as long as the lists have both of its garments, and nothing else is refused.
  claim every wish: Wish {
    @noes.has(No { wish }) == any no in old @noes { is_about(no, wish, old @lists, lists) }
  }

  claim every no in @noes { no.freed.is_empty() }

  // No circle has a trade that was refused, whatever its garments' codes are now.
  claim every no in old @noes {
    every wish: Wish {
      if is_about(no, wish, old @lists, lists) {
        every _, circle in @circles { not circle.trades(wish) }
      }
    }
  }

  // Members agree to particular garments, so a circle doesn't outlast a change to what a code
  // means. Nor does it outlast a withdrawal or a no that has spread to it. Every other circle
  // stays.
  claim every number, circle in old @circles {
    is_kept = lists.allows(circle.codes)
      and (every code in circle.codes {
        is_alike(code, old @lists, code, lists) and not @withdrawn.has(code)
      })
      and avoids(circle, @noes)
    @circles.get(number) == if is_kept { some(circle) } else { none }
  }

  claim every code: Text {
    @withdrawn.has(code)
      == any earlier in old @withdrawn { passes_to(earlier, old @lists, code, lists) }
  }

  // Whichever garments may be the ones that were withdrawn or refused, they still are.
  claim every code in old @withdrawn {
    every other: Text {
      if may_be(code, old @lists, other, lists) { @withdrawn.has(other) }
    }
  }

  claim every no in old @noes {
    every wish: Wish {
      if may_be(no.wish.given, old @lists, wish.given, lists)
          and may_be(no.wish.received, old @lists, wish.received, lists) {
        @noes.has(No { wish }) or no.is_taken_back(wish, lists)
      }
    }
  }

  // Neither passes to a garment that was listed already, unless it has the same owner and
  // description.
  claim every code in @withdrawn {
    any earlier in old @withdrawn { is_alike_or_new(earlier, old @lists, code, lists) }
  }

  claim every no in @noes {
    any earlier in old @noes {
      is_alike_or_new(earlier.wish.given, old @lists, no.wish.given, lists)
        and is_alike_or_new(earlier.wish.received, old @lists, no.wish.received, lists)
    }
  }

  claim every number, _ in @circles { (old @circles).has(number) }

  withdrawn = Set.of(@withdrawn_in(lists))
  refused = @refused_in(lists).keys()
  noes = refused.map(wish => No { wish })
  left_out = @left_out_of(lists)
  var allowed = copy lists
  allowed.remove_wishes(left_out)

  prove every wish in left_out { refused.has(wish) }
  prove every wish in refused { noes.has(No { wish }) }
  prove every wish in left_out { noes.has(No { wish }) }
  prove every no in noes {
    if lists.would_trade(no.wish.given, no.wish.received) { left_out.has(no.wish) }
  }

  prove every _, circle in @circles {
    allowed.allows(circle.codes) == (lists.allows(circle.codes) and avoids(circle, noes))
  } by {
    outlasts_noes(circle, lists, allowed, noes, left_out)
  }

  before = copy @lists
  @dissolve(:new_lists, (_, circle) => {
    not allowed.allows(circle.codes)
      or circle.codes.any(code => not before.agrees_on(lists, code) or withdrawn.has(code))
  })

  @withdrawn = withdrawn
  @noes = noes
  @lists = allowed
}

spec fn avoids(circle: Circle, noes: [No]) -> Bool {
  every no in noes { not circle.trades(no.wish) }
}

proof fn outlasts_noes(circle: Circle, before: Lists, after: Lists, noes: [No], left_out: [Wish]) {
  require lacks_just(after, before, left_out)
  require every wish in left_out { noes.has(No { wish }) }
  require every no in noes {
    if before.would_trade(no.wish.given, no.wish.received) { left_out.has(no.wish) }
  }

  claim after.allows(circle.codes) == (before.allows(circle.codes) and avoids(circle, noes))

  if before.allows(circle.codes) and avoids(circle, noes) {
    outlasts_wishes(circle, before, after, left_out)
  }
}
