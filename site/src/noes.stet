// A member's no to a trade, and which wishes it's about in other lists.
import json { Json }
import ./lists { Lists, Wish }
import ./recoding { follow, passes_to }

// The codes are those of the lists in use.
pub data No { wish: Wish }

pub No is Json { removed = ["keeps_old_codes"] }

// Returns the wishes that this refuses in `after`, whether or not anyone lists them there.
pub fn No.wishes_in(self, before: Lists, after: Lists) -> List<Wish> {
  claim every wish: Wish { result.has(wish) == is_about(self, wish, before, after) }

  received_codes = follow(@wish.received, before, after)
  follow(@wish.given, before, after)
    .flat_map(given => received_codes.map(received => Wish { given, received }))
}

pub spec fn is_about(no: No, wish: Wish, before: Lists, after: Lists) -> Bool {
  passes_to(no.wish.given, before, wish.given, after)
    and passes_to(no.wish.received, before, wish.received, after)
}
