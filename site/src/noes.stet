// A member's no to a trade, and which wishes it's about in other lists.
import ./lists { Lists, Wish }

// The codes are those of the lists in use.
pub data No { wish: Wish }

// Returns the wishes that this refuses in `after`, whether or not anyone lists them there.
pub fn No.wishes_in(self, before: Lists, after: Lists) -> List<Wish> {
  claim every wish: Wish { result.has(wish) == is_about(self, wish, before, after) }

  received_codes = codes_for(@wish.received, before, after)
  codes_for(@wish.given, before, after)
    .flat_map(given => received_codes.map(received => Wish { given, received }))
}

// Like a withdrawal, a no stays with its code, and also follows its garment if that's given
// another.
fn codes_for(code: Str, before: Lists, after: Lists) -> List<Text> {
  claim every other: Text { result.has(other) == leads_to(code, other, before, after) }

  if before.agrees_on(after, code) { return [code] }
  after.garments.keys().filter(other => other == code or before.is_recoded(after, code, other))
}

pub spec fn is_about(no: No, wish: Wish, before: Lists, after: Lists) -> Bool {
  leads_to(no.wish.given, wish.given, before, after)
    and leads_to(no.wish.received, wish.received, before, after)
}

spec fn leads_to(code: Str, other: Str, before: Lists, after: Lists) -> Bool {
  after.garments.get(other) is some(now)
    and (other == code
      or (before.garments.get(code) is some(was)
        and (was.owner, was.title) == (now.owner, now.title)
        and not before.agrees_on(after, code)
        and not before.agrees_on(after, other)))
}
