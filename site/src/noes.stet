// A member's no to a trade, which wishes it's about in new lists, and taking it back for one.
//
// Say that Ada has two T-shirts, and refuses B1 for the one that's A1. If new lists call them A7
// and A8, either may be that one, so her no is about two wishes, and each gets a notice. The
// organizer takes it back for A8 before those lists are in use, and may yet edit or discard them.
// So the no keeps its old codes, and notes the trade that it was taken back for. Once the lists are
// used, `Swap.replace_lists` makes a plain no of each wish that's still refused.
import json { Json }
import ./lists { Lists, Wish }
import ./recoding { are_reshuffled, codes_like, follow, is_alike, passes_only_to_alike, passes_to }

pub data No {
  wish: Wish,  // This has the codes of the lists in use.
  taken_back_in_edits: List<TradeInEdits> = [],
}

// Saved swaps have `taken_back_in_edits` under its earlier name. Older ones may also have
// `keeps_old_codes`, from when a no stayed with its codes too, which is skipped as they're read.
pub No is Json {
  taken_back_in_edits as "freed"
  removed = ["keeps_old_codes"]
}

pub data TradeInEdits { given: GarmentInEdits, received: GarmentInEdits }

// `twins` has the codes of the other garments that were like this one at the time. They show
// whether its code still singles it out after more edits.
pub data GarmentInEdits { code: Text, twins: List<Text> }

// Returns the wishes that this refuses in `after`, whether or not anyone lists them there.
pub fn No.wishes_in(self, before: Lists, after: Lists) -> List<Wish> {
  claim every wish: Wish { result.has(wish) == is_about(self, wish, before, after) }

  pairs(follow(@wish.given, before, after), follow(@wish.received, before, after))
    .filter(wish => not @is_taken_back(wish, after))
}

pub spec fn is_about(no: No, wish: Wish, before: Lists, after: Lists) -> Bool {
  passes_to(no.wish.given, before, wish.given, after)
    and passes_to(no.wish.received, before, wish.received, after)
    and not no.is_taken_back(wish, after)
}

fn pairs(given_codes: [Text], received_codes: [Text]) -> List<Wish> {
  claim every wish: Wish {
    result.has(wish) == (given_codes.has(wish.given) and received_codes.has(wish.received))
  }

  given_codes.flat_map(given => received_codes.map(received => Wish { given, received }))
}

// Returns what's left of this once it's taken back for one wish in `after`.
pub fn No.after_taking_back(self, wish: Wish, before: Lists, after: Lists) -> No? {
  claim every other: Wish {
    (result is some(left) and is_about(left, other, before, after))
      == (other != wish and is_about(self, other, before, after))
  }

  claim if result is some(left) { left.wish == @wish }
  claim is_about(self, wish, before, after) or result == self

  if not @wishes_in(before, after).has(wish) { return self }
  if not @may_mean_another(wish, before, after) { return none }
  trade = TradeInEdits {
    given: GarmentInEdits(wish.given, after),
    received: GarmentInEdits(wish.received, after),
  }

  // Of all the trades that the no is about, `trade` picks out just this one.
  prove every other: Wish {
    if is_about(self, other, before, after) { trade.is_now(other, after) == (other == wish) }
  } by {
    if is_about(self, other, before, after) {
      // They differ only by twins, which a GarmentInEdits tells apart.
      passes_only_to_alike(@wish.given, before, wish.given, other.given, after)
      passes_only_to_alike(@wish.received, before, wish.received, other.received, after)
    }
  }

  No { ..self, taken_back_in_edits: @taken_back_in_edits + [trade] }
}

// Whether the trade that was really refused may be another than `wish`. That could be one that's
// still refused in `after`, or one that `after` lacks, which is back if the edits are discarded.
fn No.may_mean_another(self, wish: Wish, before: Lists, after: Lists) -> Bool {
  @wishes_in(before, after).any(other => other != wish)
    or may_have_gone(@wish.given, before, after)
    or may_have_gone(@wish.received, before, after)
}

// Whether `after` may have only a twin of this garment, as when T-shirts A1 and A2 become just A7.
fn may_have_gone(code: Str, before: Lists, after: Lists) -> Bool {
  (were, are) = (codes_like(code, before, before), codes_like(code, before, after))
  are_reshuffled(were, are) and are.size < were.size
}

pub fn No.is_taken_back(self, wish: Wish, lists: Lists) -> Bool {
  claim if @taken_back_in_edits.is_empty() { not result }

  @taken_back_in_edits.any(trade => trade.is_now(wish, lists))
}

fn TradeInEdits.is_now(self, wish: Wish, lists: Lists) -> Bool {
  @given.is_now(wish.given, lists) and @received.is_now(wish.received, lists)
}

fn GarmentInEdits.new(code: Str, lists: Lists) -> GarmentInEdits {
  require lists.garments.has(code)
  claim every other: Text {
    if is_alike(code, lists, other, lists) { result.is_now(other, lists) == (other == code) }
  }

  GarmentInEdits { code, twins: twins_of(code, lists) }
}

// Whether this is sure to be the garment that has `code` in these lists. The caller has followed
// the no to that code, so it's either this garment or a twin.
fn GarmentInEdits.is_now(self, code: Str, lists: Lists) -> Bool {
  // Under the same code it is, unless its twins' codes show that their rows have moved.
  if code == @code { return not are_reshuffled(@twins, twins_of(code, lists)) }

  // Under another code, it is only if there was no twin to mistake it for, and there's still none.
  @twins.is_empty() and twins_of(code, lists).is_empty()
}

fn twins_of(code: Str, lists: Lists) -> List<Text> {
  claim every other: Text {
    result.has(other) == (other != code and is_alike(code, lists, other, lists))
  }

  codes_like(code, lists, lists).filter(other => other != code)
}
