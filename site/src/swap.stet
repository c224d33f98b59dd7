// One month's swap, and every change that can be made to it. Other files can read a Swap but can't
// write its fields, so the claims on the type hold whatever the search or the page does.
import json { Json }
import ./circle { Circle }
import ./dissolved { Dissolved, Reason, dissolved_between, is_loss }
import ./lists { Lists, Wish, gains_just, lacks_just }
import ./noes { No, is_about }
import ./recoding { follow, is_alike, is_alike_or_new, may_be, passes_to }

pub type Swap {
  pub readonly lists: Lists = Lists {},
  pub readonly circles: Map<Int, Circle> = Map(),  // The keys are the numbers on cards and slips.
  pub readonly withdrawn: Set<Text> = Set(),
  pub readonly noes: List<No> = [],
  pub readonly to_tell: List<Dissolved> = [],  // The oldest is first.
  next_number: Int = 1,
}
  // A member gives up a garment only in return for one that they accepted for it.
  claim every _, circle in @circles { @lists.allows(circle.codes) }
  // Every garment is in at most one circle.
  // allow(slow-guard): A swap has a few hundred circles at most, as in test/large_swap.py.
  claim every number, circle in @circles {
    every other_number, other in @circles {
      number == other_number or are_apart(circle.codes, other.codes)
    }
  }
  // Nobody is promised a garment that has been withdrawn.
  claim every _, circle in @circles {
    every code in circle.codes { not @withdrawn.has(code) }
  }
  // A trade that a member has refused isn't among their wishes, so it's in no circle.
  claim every no in @noes { not @lists.would_trade(no.wish.given, no.wish.received) }
  claim every number, _ in @circles { number < @next_number }
  // A number that's on a message or a slip never comes to mean another circle.
  claim every method { keeps_numbers(old self, self) }
  // Nobody is left counting on a circle that has gone, and To tell loses nothing by itself.
  claim every method { tells_of_losses(old self, self) }
  claim every method except [mark_told] { adds_only_losses(old self, self) }
  // A circle locks by itself only once all of its members have said yes to that very circle.
  claim every method except [set_locked] { locks_only_on_every_yes(old self, self) }
  claim every method except [record_yes, take_up_hint] { adds_no_yes(old self, self) }

pub Swap is Json

fn are_apart(codes: [Text], others: [Text]) -> Bool { codes.all(code => not others.has(code)) }

spec fn keeps_numbers(before: Swap, after: Swap) -> Bool {
  after.next_number >= before.next_number and every number, circle in after.circles {
    number >= before.next_number or before.circles.get(number)?.codes == circle.codes
  }
}

spec fn tells_of_losses(before: Swap, after: Swap) -> Bool {
  every number, circle in before.circles {
    if circle.is_held() and not after.circles.has(number) {
      any entry in after.to_tell[before.to_tell.size..] { entry.number == number }
    }
  }
}

spec fn adds_only_losses(before: Swap, after: Swap) -> Bool {
  after.to_tell.size >= before.to_tell.size
    and after.to_tell[..before.to_tell.size] == before.to_tell
    and every entry in after.to_tell[before.to_tell.size..] {
      is_loss(entry, before.circles, after.circles, before.lists)
    }
}

spec fn gives_reason(before: Swap, after: Swap, reason: Reason) -> Bool {
  every place in before.to_tell.size..after.to_tell.size { after.to_tell[place].reason == reason }
}

spec fn locks_only_on_every_yes(before: Swap, after: Swap) -> Bool {
  every number, circle in after.circles {
    if circle.is_locked and before.circles.get(number)?.is_locked != true {
      every code in circle.codes { circle.yeses.has(code) }
    }
  }
}

spec fn adds_no_yes(before: Swap, after: Swap) -> Bool {
  every number, circle in after.circles {
    every code in circle.yeses {
      before.circles.get(number) is some(earlier) and earlier.yeses.has(code)
    }
  }
}

pub fn Swap.new(take lists: Lists = Lists {}) -> Swap {
  claim identical(result.lists, lists) and result.circles.is_empty() and result.withdrawn.is_empty()
  claim result.noes.is_empty() and result.to_tell.is_empty()

  Swap { lists }
}

// Returns this version of the swap for Undo or Redo to put in place of `current`. The numbers that
// have been given out since stay used, as they may be on messages.
pub fn Swap.in_place_of(self, current: Swap) -> Swap {
  claim identical(result, Swap { ..self, next_number: result.next_number })
  claim result.next_number >= current.next_number

  Swap { ..self, next_number: max(@next_number, current.next_number) }
}

// Drops the circles that `should_go` picks, and puts those that are asked or locked on To tell.
fn Swap.dissolve(edit self, reason: Reason, should_go: pure fn(Int, Circle) -> Bool) {
  claim identical(self, Swap { ..old self, circles: @circles, to_tell: @to_tell })
  claim gives_reason(old self, self, reason)
  claim every number, _ in @circles { (old @circles).has(number) }
  claim every number, circle in old @circles {
    @circles.get(number) == if should_go(number, circle) { none } else { some(circle) }
  }

  before = copy @circles
  @circles.retain((number, circle) => not should_go(number, circle))
  @to_tell.append(dissolved_between(before, @circles, @lists, reason))
}

pub fn Swap.circle_with(self, code: Str) -> Int? {
  @circles.keys().first_where(number => @circles[number].codes.has(code))
}

// Returns the garments that a search may use.
pub fn Swap.open_codes(self) -> List<Text> {
  claim every code: Text {
    result.has(code)
      == (@lists.garments.has(code)
        and not @withdrawn.has(code)
        and every _, circle in @circles { not (circle.is_held() and circle.codes.has(code)) })
  }

  held =
    Set.of(@circles.values().filter(circle => circle.is_held()).flat_map(circle => circle.codes))
  @lists.garments.keys().filter(code => not held.has(code) and not @withdrawn.has(code))
}

pub fn Swap.has_room_for(self, codes: [Text]) -> Bool {
  @lists.allows(codes)
    and codes.all(code => not @withdrawn.has(code))
    and @circles.all((_, circle) => are_apart(codes, circle.codes))
}

// Adds a proposed circle under a new number. Returns false if that would break a rule.
pub fn Swap.propose(edit self, codes: [Text]) -> Bool {
  claim result == old @has_room_for(codes)
  claim if result { @circles.get(old @next_number) == Circle { codes } }
  claim if not result { identical(self, old self) }
  claim every number, circle in old @circles { @circles.get(number) == circle }
  claim every number, _ in @circles { (old @circles).has(number) or number == old @next_number }
  claim identical(@lists, old @lists) and identical(@withdrawn, old @withdrawn)
  claim identical(@noes, old @noes)

  if not @has_room_for(codes) { return false }
  @circles[@next_number] = Circle { codes }
  @next_number += 1
  true
}

// Takes a search's circles in place of the proposed ones. One that was already there keeps its
// number.
pub fn Swap.set_proposals(edit self, proposals: [List<Text>]) {
  claim identical(@lists, old @lists) and identical(@withdrawn, old @withdrawn)
  claim identical(@noes, old @noes)

  // A search leaves every asked or locked circle alone, and neither asks nor locks any.
  claim every number, circle in old @circles {
    if circle.is_held() { @circles.get(number) == circle }
  }

  claim every number, circle in @circles {
    if circle.is_held() { (old @circles).get(number) == circle }
  }

  // Each proposal is taken, unless it breaks a rule or shares a garment with a circle that's there.
  claim every codes in proposals {
    if breaks_no_rule(codes, @lists, @withdrawn) {
      any _, circle in @circles { overlap(codes, circle.codes) }
    }
  }

  claim every codes in proposals {
    if breaks_no_rule(codes, @lists, @withdrawn)
        and is_uncontested(codes, proposals, old @circles) {
      any _, circle in @circles { circle.codes == codes }
    }
  }

  // An earlier proposal stays just if it's proposed again, and nothing else is added.
  claim every number, circle in old @circles {
    if proposals.has(circle.codes) { @circles.get(number) == circle }
  }

  claim every _, circle in @circles { circle.is_held() or proposals.has(circle.codes) }

  @circles.retain((_, circle) => circle.is_held() or proposals.has(circle.codes))
  for done, codes in proposals {
    invariant every earlier in proposals[..done] {
      if breaks_no_rule(earlier, @lists, @withdrawn) {
        any _, circle in @circles { overlap(earlier, circle.codes) }
      }
    }

    _ = @propose(codes)
  }

  // If nothing contests a proposal, the circle that it overlaps can only be itself.
  prove every codes in proposals {
    if breaks_no_rule(codes, @lists, @withdrawn) {
      any _, circle in @circles { overlap(codes, circle.codes) }
    }
  }

  prove every codes in proposals {
    if is_uncontested(codes, proposals, old @circles) {
      every _, circle in @circles { circle.codes == codes or not overlap(codes, circle.codes) }
    }
  }
}

spec fn breaks_no_rule(codes: [Text], lists: Lists, withdrawn: Set<Text>) -> Bool {
  lists.allows(codes) and every code in codes { not withdrawn.has(code) }
}

// No asked or locked circle and no other proposal has any of these garments.
spec fn is_uncontested(codes: [Text], proposals: [List<Text>], circles: Map<Int, Circle>) -> Bool {
  (every other in proposals { other == codes or not overlap(codes, other) })
    and every _, circle in circles { not (circle.is_held() and overlap(codes, circle.codes)) }
}

spec fn overlap(codes: [Text], others: [Text]) -> Bool {
  any code in codes { others.has(code) }
}

// Marks those of these circles that are only proposed.
pub fn Swap.mark_asked(edit self, numbers: [Int]) {
  claim identical(self, Swap { ..old self, circles: @circles })
  claim every number, _ in @circles { (old @circles).has(number) }
  claim every number, circle in old @circles {
    @circles.get(number)
      == if numbers.has(number) and circle.stage() == :proposed {
        Circle { ..circle, was_asked: true }
      } else {
        circle
      }
  }

  for number in numbers {
    if edit @circles.get(number) is some(circle) and not circle.is_locked {
      circle.was_asked = true
    }
  }
}

// Records the yes of the owner of `code`, and locks the circle if that was the last. A yes that's
// there already changes nothing, so it can't lock a circle that has been unlocked.
pub fn Swap.record_yes(edit self, number: Int, code: Str) {
  claim changes_one_circle(old self, self, number)
  claim if (old @circles).get(number) is some(was) {
    if was.is_locked or was.yeses.has(code) or not was.codes.has(code) {
      @circles.get(number) == was
    } else {
      @circles.get(number) is some(now)
        and now.was_asked
        and (every other: Text {
          now.yeses.has(other) == (other == code or was.yeses.has(other))
        })
        and now.is_locked == every other in was.codes { now.yeses.has(other) }
    }
  }

  if edit @circles.get(number) is some(circle) {
    if circle.is_locked or not circle.unanswered().has(code) { return }
    circle.was_asked = true
    circle.yeses.add(code)
    circle.is_locked = circle.unanswered().is_empty()
  }
}

pub fn Swap.take_back_yes(edit self, number: Int, code: Str) {
  claim changes_one_circle(old self, self, number)
  claim if (old @circles).get(number) is some(was) {
    @circles.get(number) is some(now)
      and (now.is_locked, now.was_asked) == (was.is_locked, was.was_asked)
      and every other: Text {
        now.yeses.has(other) == (was.yeses.has(other) and (other != code or was.is_locked))
      }
  }

  if edit @circles.get(number) is some(circle) and not circle.is_locked {
    circle.yeses.swap_remove(code)
  }
}

spec fn changes_one_circle(before: Swap, after: Swap, number: Int) -> Bool {
  identical(after, Swap { ..before, circles: after.circles })
    and (every other, _ in after.circles { before.circles.has(other) })
    and every other, circle in before.circles {
      other == number or after.circles.get(other) == circle
    }
}

// Whether two garments would make a pair, if only the owner of `code` accepted `hinted` for it, and
// they haven't said no to that.
pub fn Swap.can_take_up(self, code: Str, hinted: Str) -> Bool {
  claim result
    == (@lists.garments.get(code) is some(ours)
      and @lists.garments.get(hinted) is some(theirs)
      and ours.owner != theirs.owner
      and theirs.accepts.has(code)
      and not ours.accepts.has(hinted)
      and not (@withdrawn.has(code) or @withdrawn.has(hinted))
      and (every _, circle in @circles { not (circle.codes.has(code) or circle.codes.has(hinted)) })
      and every no in @noes { no.wish != Wish { given: code, received: hinted } })

  @lists.would_trade(hinted, code)
    and not @lists.would_trade(code, hinted)
    and @lists.garments.has(code)
    and @lists.owner_of(code) != @lists.owner_of(hinted)
    and not (@withdrawn.has(code) or @withdrawn.has(hinted))
    and @circles.all((_, circle) => are_apart([code, hinted], circle.codes))
    and not @noes.any(no => no.wish == Wish { given: code, received: hinted })
}

// Records that the owner of `code` would take `hinted` for it, and pairs the two in an asked circle
// that has that member's yes. Returns false if the hint doesn't hold.
pub fn Swap.take_up_hint(edit self, code: Str, hinted: Str) -> ignorable Bool {
  claim result == old @can_take_up(code, hinted)
  claim if not result { identical(self, old self) }

  // It adds that one wish, that one circle and that one yes.
  claim if result {
    gains_just(@lists, old @lists, Wish { given: code, received: hinted })
  }

  claim if result {
    @circles.get(old @next_number) is some(pair)
      and pair.codes == [code, hinted]
      and pair.stage() == :asked
      and every other: Text { pair.yeses.has(other) == (other == code) }
  }

  claim every number, _ in @circles { (old @circles).has(number) or number == old @next_number }
  claim every number, circle in old @circles { @circles.get(number) == circle }
  claim identical(@withdrawn, old @withdrawn) and identical(@noes, old @noes)
  claim identical(@to_tell, old @to_tell)

  // The other member isn't taken to have agreed, and is asked only about a trade that they listed.
  claim if result {
    (old @lists).would_trade(hinted, code) and every _, circle in @circles {
      if circle.codes.has(hinted) { not circle.is_locked and not circle.yeses.has(hinted) }
    }
  }

  if not @can_take_up(code, hinted) { return false }
  @lists.add_wish(Wish { given: code, received: hinted })
  @circles[@next_number] = Circle { codes: [code, hinted], was_asked: true, yeses: Set.of([code]) }
  @next_number += 1
  true
}

pub fn Swap.set_locked(edit self, number: Int, is_locked: Bool) {
  claim changes_one_circle(old self, self, number)
  claim if (old @circles).get(number) is some(was) {
    @circles.get(number) == Circle { ..was, is_locked }
  }

  if edit @circles.get(number) is some(circle) { circle.is_locked = is_locked }
}

// Dissolves a circle if it's asked, and leaves its members' wishes as they are.
pub fn Swap.call_off(edit self, number: Int) {
  claim identical(self, Swap { ..old self, circles: @circles, to_tell: @to_tell })
  claim gives_reason(old self, self, :called_off)
  claim every other, _ in @circles { (old @circles).has(other) }
  claim every other, circle in old @circles {
    @circles.get(other)
      == if other == number and circle.stage() == :asked { none } else { some(circle) }
  }

  @dissolve(:called_off, (other, circle) => other == number and circle.stage() == :asked)
}

pub fn Swap.mark_told(edit self, number: Int) {
  claim identical(self, Swap { ..old self, to_tell: @to_tell })
  claim @to_tell == (old @to_tell).filter(entry => entry.number != number)

  @to_tell.retain(entry => entry.number != number)
}

pub fn Swap.withdraw(edit self, code: Str) {
  claim every other: Text {
    @withdrawn.has(other) == (other == code or (old @withdrawn).has(other))
  }

  claim identical(@lists, old @lists) and identical(@noes, old @noes)
  claim gives_reason(old self, self, :withdrawal(code))

  // The garment's whole circle goes, and every other circle stays as it was.
  claim every number, circle in old @circles {
    if circle.codes.has(code) { not @circles.has(number) } else { @circles.get(number) == circle }
  }

  claim every number, _ in @circles { (old @circles).has(number) }

  @dissolve(:withdrawal(code), (_, circle) => circle.codes.has(code))
  @withdrawn.add(code)
}

// The circle that the garment was in doesn't come back with it.
pub fn Swap.put_back(edit self, code: Str) {
  claim every other: Text {
    @withdrawn.has(other) == (other != code and (old @withdrawn).has(other))
  }

  claim identical(@lists, old @lists) and identical(@circles, old @circles)
  claim identical(@noes, old @noes)

  @withdrawn.swap_remove(code)
}

// Records that a member won't make this trade after all, in these lists or later ones.
// Returns false if that trade is in a locked circle.
pub fn Swap.record_no(edit self, refused: Wish) -> Bool {
  claim result == not any _, circle in old @circles { circle.is_locked and circle.trades(refused) }

  claim if not result { identical(self, old self) }

  claim if result { lacks_just(@lists, old @lists, [refused]) }
  claim if result {
    every no: No {
      @noes.has(no) == (no == No { wish: refused } or (old @noes).has(no))
    }
  }

  claim identical(@withdrawn, old @withdrawn)
  claim gives_reason(old self, self, :no(refused.given))

  // Only the circle with that trade goes, and never a locked one.
  claim every number, circle in old @circles {
    if circle.is_locked or not circle.trades(refused) {
      @circles.get(number) == circle
    } else {
      not @circles.has(number)
    }
  }

  claim every number, _ in @circles { (old @circles).has(number) }

  // These don't rest on `trades`: other garments' circles neither refuse a no nor suffer by it.
  claim result or any _, circle in @circles { circle.is_locked and circle.codes.has(refused.given) }
  claim every number, circle in old @circles {
    if not circle.codes.has(refused.given) { @circles.get(number) == circle }
  }

  if @circles.any((_, circle) => circle.is_locked and circle.trades(refused)) { return false }

  @dissolve(:no(refused.given), (_, circle) => circle.trades(refused))
  @lists.remove_wishes([refused])
  if not @noes.has(No { wish: refused }) { @noes.push(No { wish: refused }) }
  prove every _, circle in @circles { @lists.allows(circle.codes) } by {
    outlasts_wishes(circle, old @lists, @lists, [refused])
  }

  true
}

proof fn outlasts_wishes(circle: Circle, before: Lists, after: Lists, refused: [Wish]) {
  require before.allows(circle.codes) and lacks_just(after, before, refused)
  require every wish in refused { not circle.trades(wish) }
  claim after.allows(circle.codes)
}

// Returns the codes that would be withdrawn in these lists, in their order there.
pub fn Swap.withdrawn_in(self, lists: Lists) -> List<Text> {
  claim every code: Text {
    result.has(code) == any earlier in @withdrawn { passes_to(earlier, @lists, code, lists) }
  }

  followed = Set.of(@withdrawn.keys().flat_map(code => follow(code, @lists, lists)))
  lists.garments.keys().filter(code => followed.has(code))
}

// Returns what the noes would refuse in these lists, whether or not anyone lists it there.
fn Swap.refused_in(self, lists: Lists) -> Set<Wish> {
  claim every wish: Wish {
    result.has(wish) == any no in @noes { is_about(no, wish, @lists, lists) }
  }

  Set.of(@noes.flat_map(no => no.wishes_in(@lists, lists)))
}

// Returns the wishes that would be left out of these lists.
pub fn Swap.left_out_of(self, lists: Lists) -> List<Wish> {
  claim every wish: Wish {
    result.has(wish)
      == (lists.would_trade(wish.given, wish.received)
        and any no in @noes { is_about(no, wish, @lists, lists) })
  }

  @refused_in(lists).keys().filter(wish => lists.would_trade(wish.given, wish.received))
}

// Lets one wish count again, once these lists are used.
pub fn Swap.take_back_no(edit self, wish: Wish, lists: Lists) {
  claim every no in @noes { not is_about(no, wish, @lists, lists) }

  // It adds no wish to the lists in use, and refuses nothing new. Other noes stay as they were.
  claim identical(self, Swap { ..old self, noes: @noes })
  claim every no in @noes {
    any earlier in old @noes { no.wish == earlier.wish }
  }

  claim every no in old @noes { is_about(no, wish, @lists, lists) or @noes.has(no) }

  // Every other trade that was refused in these lists still is, and no new one is.
  claim every other: Wish {
    other == wish
      or (any no in @noes { is_about(no, other, @lists, lists) })
        == any no in old @noes { is_about(no, other, @lists, lists) }
  }

  @noes = @noes.filter_map(no => no.without(wish, @lists, lists))
}

pub fn Swap.replace_lists(edit self, lists: Lists) {
  claim lacks_just(@lists, lists, (old self).left_out_of(lists))
  claim if (old self).left_out_of(lists).is_empty() { identical(@lists, lists) }
  claim gives_reason(old self, self, :new_lists)

  // A no goes on for as long as the lists have both of its garments, and nothing else is refused.
  claim every wish: Wish {
    @noes.has(No { wish }) == any no in old @noes { is_about(no, wish, old @lists, lists) }
  }

  claim every no in @noes { no.freed.is_empty() }

  // No circle has a trade that was refused, whatever its garments' codes are now.
  claim every no in old @noes {
    every wish: Wish {
      if is_about(no, wish, old @lists, lists) {
        every _, circle in @circles { not circle.trades(wish) }
      }
    }
  }

  // Members agree to particular garments, so a circle doesn't outlast a change to what a code
  // means. Nor does it outlast a withdrawal or a no that has spread to it. Every other circle
  // stays.
  claim every number, circle in old @circles {
    is_kept = lists.allows(circle.codes)
      and (every code in circle.codes {
        is_alike(code, old @lists, code, lists) and not @withdrawn.has(code)
      })
      and avoids(circle, @noes)
    @circles.get(number) == if is_kept { some(circle) } else { none }
  }

  claim every code: Text {
    @withdrawn.has(code)
      == any earlier in old @withdrawn { passes_to(earlier, old @lists, code, lists) }
  }

  // Whichever garments may be the ones that were withdrawn or refused, they still are.
  claim every code in old @withdrawn {
    every other: Text {
      if may_be(code, old @lists, other, lists) { @withdrawn.has(other) }
    }
  }

  claim every no in old @noes {
    every wish: Wish {
      if may_be(no.wish.given, old @lists, wish.given, lists)
          and may_be(no.wish.received, old @lists, wish.received, lists) {
        @noes.has(No { wish }) or no.is_taken_back(wish, lists)
      }
    }
  }

  // Neither passes to a garment that was listed already, unless it has the same owner and
  // description.
  claim every code in @withdrawn {
    any earlier in old @withdrawn { is_alike_or_new(earlier, old @lists, code, lists) }
  }

  claim every no in @noes {
    any earlier in old @noes {
      is_alike_or_new(earlier.wish.given, old @lists, no.wish.given, lists)
        and is_alike_or_new(earlier.wish.received, old @lists, no.wish.received, lists)
    }
  }

  claim every number, _ in @circles { (old @circles).has(number) }

  withdrawn = Set.of(@withdrawn_in(lists))
  refused = @refused_in(lists).keys()
  noes = refused.map(wish => No { wish })
  left_out = @left_out_of(lists)
  var allowed = copy lists
  allowed.remove_wishes(left_out)

  prove every wish in left_out { refused.has(wish) }
  prove every wish in refused { noes.has(No { wish }) }
  prove every wish in left_out { noes.has(No { wish }) }
  prove every no in noes {
    if lists.would_trade(no.wish.given, no.wish.received) { left_out.has(no.wish) }
  }

  prove every _, circle in @circles {
    allowed.allows(circle.codes) == (lists.allows(circle.codes) and avoids(circle, noes))
  } by {
    outlasts_noes(circle, lists, allowed, noes, left_out)
  }

  before = copy @lists
  @dissolve(:new_lists, (_, circle) => {
    not allowed.allows(circle.codes)
      or circle.codes.any(code => not before.agrees_on(lists, code) or withdrawn.has(code))
  })

  @withdrawn = withdrawn
  @noes = noes
  @lists = allowed
}

spec fn avoids(circle: Circle, noes: [No]) -> Bool {
  every no in noes { not circle.trades(no.wish) }
}

proof fn outlasts_noes(circle: Circle, before: Lists, after: Lists, noes: [No], left_out: [Wish]) {
  require lacks_just(after, before, left_out)
  require every wish in left_out { noes.has(No { wish }) }
  require every no in noes {
    if before.would_trade(no.wish.given, no.wish.received) { left_out.has(no.wish) }
  }

  claim after.allows(circle.codes) == (before.allows(circle.codes) and avoids(circle, noes))

  if before.allows(circle.codes) and avoids(circle, noes) {
    outlasts_wishes(circle, before, after, left_out)
  }
}
