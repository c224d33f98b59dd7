// What new lists do to the circles, the withdrawals and the noes.
part of swap

pub fn Swap.replace_lists(edit self, lists: Lists) {
  // These give the rules exactly.
  claim lacks_just(@lists, lists, (old self).left_out_of(lists))
  claim if (old self).left_out_of(lists).is_empty() { identical(@lists, lists) }
  claim carries_withdrawals(old self, self, lists)
  claim carries_noes(old self, self, lists)
  claim keeps_unchanged_circles(old self, self, lists)
  claim gives_reason(old self, self, :new_lists)

  // These are second opinions, which say what harm mustn't come of those rules.
  claim frees_no_withdrawn_garment(old self, self, lists)
  claim frees_no_refused_trade(old self, self, lists)
  claim withdraws_no_bystander(old self, self, lists)
  claim refuses_for_no_bystander(old self, self, lists)
  claim leaves_no_refused_trade_in_a_circle(old self, self, lists)

  earlier = copy @lists
  withdrawn = Set.of(@withdrawn_in(lists))
  refused = @refused_in(lists)
  allowed = without_refused(lists, refused)

  // The code asks only whether `allowed` allows a circle, where the rule speaks of the noes.
  prove every _, circle in @circles {
    allowed.allows(circle.codes) == (lists.allows(circle.codes) and avoids(circle, refused))
  } by {
    outlasts_wishes(circle, lists, allowed, refused)
  }

  @dissolve(:new_lists, (_, circle) => {
    not allowed.allows(circle.codes)
      or circle.codes.any(code => withdrawn.has(code))
      or circle.codes.any(code => not keeps_its_garment(code, earlier, lists))
  })

  @withdrawn = withdrawn
  @noes = refused.map(wish => No { wish })
  @lists = allowed
}

// A garment's line stays as it was typed, unless it lists one of these wishes.
fn without_refused(lists: Lists, refused: [Wish]) -> Lists {
  claim lacks_just(result, lists, refused)
  claim identical(result, lists)
    or any wish in refused { lists.would_trade(wish.given, wish.received) }

  var allowed = copy lists
  allowed.remove_wishes(listed_in(lists, refused))
  allowed
}

// The exact rules come first.

spec fn carries_withdrawals(before: Swap, after: Swap, lists: Lists) -> Bool {
  every code: Text {
    after.withdrawn.has(code)
      == any earlier in before.withdrawn { passes_to(earlier, before.lists, code, lists) }
  }
}

// A no goes on for as long as the lists have both of its garments, and nothing else is refused.
spec fn carries_noes(before: Swap, after: Swap, lists: Lists) -> Bool {
  (every no in after.noes { no.taken_back_in_edits.is_empty() }) and every wish: Wish {
    after.noes.has(No { wish }) == any no in before.noes { is_about(no, wish, before.lists, lists) }
  }
}

// Members agree to particular garments, so a circle doesn't outlast a change to what a code means.
// Nor does it outlast a withdrawal or a no that has spread to it. Every other circle stays, and
// none is added.
spec fn keeps_unchanged_circles(before: Swap, after: Swap, lists: Lists) -> Bool {
  (every number, _ in after.circles { before.circles.has(number) })
    and every number, circle in before.circles {
      is_kept = lists.allows(circle.codes)
        and (every code in circle.codes {
          is_alike(code, before.lists, code, lists) and not after.withdrawn.has(code)
        })
        and every no in after.noes { not circle.trades(no.wish) }
      after.circles.get(number) == if is_kept { some(circle) } else { none }
    }
}

// The rest are the second opinions.

// Whichever garments may be the ones that were withdrawn, they still are.
spec fn frees_no_withdrawn_garment(before: Swap, after: Swap, lists: Lists) -> Bool {
  every code in before.withdrawn {
    every other: Text {
      if may_be(code, before.lists, other, lists) { after.withdrawn.has(other) }
    }
  }
}

// Whichever trades may be the ones that were refused, they still are, unless that's been taken
// back.
spec fn frees_no_refused_trade(before: Swap, after: Swap, lists: Lists) -> Bool {
  every no in before.noes {
    every wish: Wish {
      if may_be(no.wish.given, before.lists, wish.given, lists)
          and may_be(no.wish.received, before.lists, wish.received, lists) {
        after.noes.has(No { wish }) or no.is_taken_back(wish, lists)
      }
    }
  }
}

// A withdrawal passes to no garment that was listed already, unless it has the same owner and
// description.
spec fn withdraws_no_bystander(before: Swap, after: Swap, lists: Lists) -> Bool {
  every code in after.withdrawn {
    any earlier in before.withdrawn { is_alike_or_new(earlier, before.lists, code, lists) }
  }
}

// Nor does a no.
spec fn refuses_for_no_bystander(before: Swap, after: Swap, lists: Lists) -> Bool {
  every no in after.noes {
    any earlier in before.noes {
      is_alike_or_new(earlier.wish.given, before.lists, no.wish.given, lists)
        and is_alike_or_new(earlier.wish.received, before.lists, no.wish.received, lists)
    }
  }
}

// No circle has a trade that was refused, whatever its garments' codes are now.
spec fn leaves_no_refused_trade_in_a_circle(before: Swap, after: Swap, lists: Lists) -> Bool {
  every no in before.noes {
    every wish: Wish {
      if is_about(no, wish, before.lists, lists) {
        every _, circle in after.circles { not circle.trades(wish) }
      }
    }
  }
}
