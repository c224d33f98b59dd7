// One month's swap, and the rules that every change to it keeps. The changes are in this module's
// parts, in swap/. Other modules can read a Swap but can't write its fields, so the claims on the
// type hold whatever the search or the page does.
import json { Json }
import ./circle { Circle }
import ./dissolved { Dissolved, Reason, dissolved_between, is_loss }
import ./lists { Lists, Wish, gains_just, lacks_just }
import ./noes { No, is_about }
import ./recoding { follow, is_alike, is_alike_or_new, keeps_its_garment, may_be, passes_to }

part swap/proposing, swap/agreeing, swap/hinting
part swap/withdrawing, swap/refusing, swap/replacing_lists

pub type Swap {
  pub readonly lists: Lists = Lists {},
  pub readonly circles: Map<Int, Circle> = Map(),  // The keys are the numbers on cards and slips.
  pub readonly withdrawn: Set<Text> = Set(),
  pub readonly noes: List<No> = [],
  pub readonly to_tell: List<Dissolved> = [],  // The oldest is first.
  next_number: Int = 1,
}
  // A member gives up a garment only in return for one that they accepted for it.
  claim every _, circle in @circles { @lists.allows(circle.codes) }
  // Every garment is in at most one circle.
  // allow(slow-guard): A swap has a few hundred circles at most, as in test/large_swap.py.
  claim every number, circle in @circles {
    every other_number, other in @circles {
      number == other_number or are_apart(circle.codes, other.codes)
    }
  }
  // Nobody is promised a garment that has been withdrawn.
  claim every _, circle in @circles {
    every code in circle.codes { not @withdrawn.has(code) }
  }
  // A trade that a member has refused isn't among their wishes, so it's in no circle.
  claim every no in @noes { not @lists.would_trade(no.wish.given, no.wish.received) }
  claim every number, _ in @circles { number < @next_number }
  // A number that's on a message or a slip never comes to mean another circle.
  claim every method { keeps_numbers(old self, self) }
  // Nobody is left counting on a circle that has gone, and To tell loses nothing by itself.
  claim every method { tells_of_losses(old self, self) }
  claim every method except [mark_told] { adds_only_losses(old self, self) }
  // A circle locks by itself only once all of its members have said yes to that very circle.
  claim every method except [set_locked] { locks_only_on_every_yes(old self, self) }
  claim every method except [record_yes, take_up_hint] { adds_no_yes(old self, self) }

pub Swap is Json

fn are_apart(codes: [Text], others: [Text]) -> Bool { codes.all(code => not others.has(code)) }

spec fn keeps_numbers(before: Swap, after: Swap) -> Bool {
  after.next_number >= before.next_number and every number, circle in after.circles {
    number >= before.next_number or before.circles.get(number)?.codes == circle.codes
  }
}

spec fn tells_of_losses(before: Swap, after: Swap) -> Bool {
  every number, circle in before.circles {
    if circle.is_held() and not after.circles.has(number) {
      any entry in after.to_tell[before.to_tell.size..] { entry.number == number }
    }
  }
}

spec fn adds_only_losses(before: Swap, after: Swap) -> Bool {
  after.to_tell.size >= before.to_tell.size
    and after.to_tell[..before.to_tell.size] == before.to_tell
    and every entry in after.to_tell[before.to_tell.size..] {
      is_loss(entry, before.circles, after.circles, before.lists)
    }
}

spec fn gives_reason(before: Swap, after: Swap, reason: Reason) -> Bool {
  every place in before.to_tell.size..after.to_tell.size { after.to_tell[place].reason == reason }
}

spec fn locks_only_on_every_yes(before: Swap, after: Swap) -> Bool {
  every number, circle in after.circles {
    if circle.is_locked and before.circles.get(number)?.is_locked != true {
      every code in circle.codes { circle.yeses.has(code) }
    }
  }
}

spec fn adds_no_yes(before: Swap, after: Swap) -> Bool {
  every number, circle in after.circles {
    every code in circle.yeses {
      before.circles.get(number) is some(earlier) and earlier.yeses.has(code)
    }
  }
}

pub fn Swap.new(take lists: Lists = Lists {}) -> Swap {
  claim identical(result.lists, lists) and result.circles.is_empty() and result.withdrawn.is_empty()
  claim result.noes.is_empty() and result.to_tell.is_empty()

  Swap { lists }
}

// Returns this version of the swap for Undo or Redo to put in place of `current`. The numbers that
// have been given out since stay used, as they may be on messages.
pub fn Swap.in_place_of(self, current: Swap) -> Swap {
  claim identical(result, Swap { ..self, next_number: result.next_number })
  claim result.next_number >= current.next_number

  Swap { ..self, next_number: max(@next_number, current.next_number) }
}

// Drops the circles that `should_go` picks, and puts those that are asked or locked on To tell.
fn Swap.dissolve(edit self, reason: Reason, should_go: pure fn(Int, Circle) -> Bool) {
  claim identical(self, Swap { ..old self, circles: @circles, to_tell: @to_tell })
  claim gives_reason(old self, self, reason)
  claim every number, _ in @circles { (old @circles).has(number) }
  claim every number, circle in old @circles {
    @circles.get(number) == if should_go(number, circle) { none } else { some(circle) }
  }

  before = copy @circles
  @circles.retain((number, circle) => not should_go(number, circle))
  @to_tell.append(dissolved_between(before, @circles, @lists, reason))
}

pub fn Swap.circle_with(self, code: Str) -> Int? {
  @circles.keys().first_where(number => @circles[number].codes.has(code))
}

pub fn Swap.mark_told(edit self, number: Int) {
  claim identical(self, Swap { ..old self, to_tell: @to_tell })
  claim @to_tell == (old @to_tell).filter(entry => entry.number != number)

  @to_tell.retain(entry => entry.number != number)
}
