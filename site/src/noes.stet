// A member's no to a trade, and which wishes it's about in other lists.
import json { Json }
import ./lists { Lists, Wish }
import ./recoding { Choice, follow, is_alike, may_have_gone, passes_only_to_alike, passes_to }

// The wish has the codes of the lists in use. In lists that aren't in use yet, a no may be about
// several trades, and `freed` has those for which it has been taken back.
pub data No { wish: Wish, freed: List<Freed> = [] }
pub data Freed { given: Choice, received: Choice }

pub No is Json { removed = ["keeps_old_codes"] }

// Returns the wishes that this refuses in `after`, whether or not anyone lists them there.
pub fn No.wishes_in(self, before: Lists, after: Lists) -> List<Wish> {
  claim every wish: Wish { result.has(wish) == is_about(self, wish, before, after) }

  pairs(follow(@wish.given, before, after), follow(@wish.received, before, after))
    .filter(wish => not @is_taken_back(wish, after))
}

fn pairs(given_codes: [Text], received_codes: [Text]) -> List<Wish> {
  claim every wish: Wish {
    result.has(wish) == (given_codes.has(wish.given) and received_codes.has(wish.received))
  }

  given_codes.flat_map(given => received_codes.map(received => Wish { given, received }))
}

pub fn No.is_taken_back(self, wish: Wish, lists: Lists) -> Bool {
  claim if @freed.is_empty() { not result }

  @freed.any(freed => freed.is_of(wish, lists))
}

fn Freed.is_of(self, wish: Wish, lists: Lists) -> Bool {
  @given.is_of(wish.given, lists) and @received.is_of(wish.received, lists)
}

// Returns what's left of this once it's taken back for one wish in `after`.
pub fn No.without(self, wish: Wish, before: Lists, after: Lists) -> No? {
  claim every other: Wish {
    (result is some(left) and is_about(left, other, before, after))
      == (other != wish and is_about(self, other, before, after))
  }

  claim if result is some(left) { left.wish == @wish }
  claim is_about(self, wish, before, after) or result == self

  wishes = @wishes_in(before, after)
  if not wishes.has(wish) { return self }

  // If `after` may lack the trade that was really refused, the no is kept for the lists in use.
  may_lack_it = [@wish.given, @wish.received].any(code => may_have_gone(code, before, after))
  if wishes.all(other => other == wish) and not may_lack_it { return none }
  freed = Freed { given: Choice(wish.given, after), received: Choice(wish.received, after) }
  prove every other: Wish {
    if is_about(self, other, before, after) { freed.is_of(other, after) == (other == wish) }
  } by {
    if is_about(self, other, before, after) {
      // The trades that a no is about differ only by twins, which a Choice tells apart.
      passes_only_to_alike(@wish.given, before, wish.given, other.given, after)
      passes_only_to_alike(@wish.received, before, wish.received, other.received, after)
    }
  }

  No { ..self, freed: @freed + [freed] }
}

pub spec fn is_about(no: No, wish: Wish, before: Lists, after: Lists) -> Bool {
  passes_to(no.wish.given, before, wish.given, after)
    and passes_to(no.wish.received, before, wish.received, after)
    and not no.is_taken_back(wish, after)
}
