// Which hints hold, and taking one up.
part of swap

// Whether two garments would make a pair, if only the owner of `code` accepted `hinted` for it, and
// they haven't said no to that.
pub fn Swap.can_take_up(self, code: Str, hinted: Str) -> Bool {
  claim result
    == (@lists.garments.get(code) is some(ours)
      and @lists.garments.get(hinted) is some(theirs)
      and ours.owner != theirs.owner
      and theirs.accepts.has(code)
      and not ours.accepts.has(hinted)
      and not (@withdrawn.has(code) or @withdrawn.has(hinted))
      and (every _, circle in @circles { not (circle.codes.has(code) or circle.codes.has(hinted)) })
      and every no in @noes { no.wish != Wish { given: code, received: hinted } })

  @lists.would_trade(hinted, code)
    and not @lists.would_trade(code, hinted)
    and @lists.garments.has(code)
    and @lists.owner_of(code) != @lists.owner_of(hinted)
    and not (@withdrawn.has(code) or @withdrawn.has(hinted))
    and @circles.all((_, circle) => are_apart([code, hinted], circle.codes))
    and not @noes.any(no => no.wish == Wish { given: code, received: hinted })
}

// Records that the owner of `code` would take `hinted` for it, and pairs the two in an asked circle
// that has that member's yes. Returns false if the hint doesn't hold.
pub fn Swap.take_up_hint(edit self, code: Str, hinted: Str) -> ignorable Bool {
  claim result == old @can_take_up(code, hinted)
  claim if not result { identical(self, old self) }

  // It adds that one wish, that one circle and that one yes.
  claim if result {
    gains_just(@lists, old @lists, Wish { given: code, received: hinted })
  }

  claim if result {
    @circles.get(old @next_number) is some(pair)
      and pair.codes == [code, hinted]
      and pair.stage() == :asked
      and every other: Text { pair.yeses.has(other) == (other == code) }
  }

  claim every number, _ in @circles { (old @circles).has(number) or number == old @next_number }
  claim every number, circle in old @circles { @circles.get(number) == circle }
  claim identical(@withdrawn, old @withdrawn) and identical(@noes, old @noes)
  claim identical(@to_tell, old @to_tell)

  // The other member isn't taken to have agreed, and is asked only about a trade that they listed.
  claim if result {
    (old @lists).would_trade(hinted, code) and every _, circle in @circles {
      if circle.codes.has(hinted) { not circle.is_locked and not circle.yeses.has(hinted) }
    }
  }

  if not @can_take_up(code, hinted) { return false }
  @lists.add_wish(Wish { given: code, received: hinted })
  @circles[@next_number] = Circle { codes: [code, hinted], was_asked: true, yeses: Set.of([code]) }
  @next_number += 1
  true
}
