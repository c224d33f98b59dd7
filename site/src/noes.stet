// A member's no to a trade, and which wishes it's about in other lists.
import json { Json }
import ./lists { Lists, Wish }
import ./recoding { follow, is_alike, passes_to }

// The codes are those of the lists in use.
pub data No { wish: Wish }

pub No is Json { removed = ["keeps_old_codes"] }

// Returns the wishes that this refuses in `after`, whether or not anyone lists them there.
pub fn No.wishes_in(self, before: Lists, after: Lists) -> List<Wish> {
  claim every wish: Wish { result.has(wish) == is_about(self, wish, before, after) }

  received_codes = follow(@wish.received, before, after)
  follow(@wish.given, before, after)
    .flat_map(given => received_codes.map(received => Wish { given, received }))
}

pub spec fn is_about(no: No, wish: Wish, before: Lists, after: Lists) -> Bool {
  passes_to(no.wish.given, before, wish.given, after)
    and passes_to(no.wish.received, before, wish.received, after)
}

// Whether two wishes name the same garments, going by their owners and descriptions.
pub spec fn is_same_trade(wish: Wish, lists: Lists, other: Wish, other_lists: Lists) -> Bool {
  is_alike(wish.given, lists, other.given, other_lists)
    and is_alike(wish.received, lists, other.received, other_lists)
}
