// A member's no to a trade, and which wishes it's about in other lists.
import ./lists { Lists, Wish }
import ./recoding { counterparts, is_alike, may_be }

// The codes are those of the lists in use. Like a withdrawal, a no follows a garment that's given
// another code, and also stays with the old one, unless the organizer has taken that part back.
pub data No { wish: Wish, keeps_old_codes: Bool = true }

pub fn No.without_old_codes(self) -> No { No { ..self, keeps_old_codes: false } }

// Returns the wishes that this refuses in `after`, whether or not anyone lists them there.
pub fn No.wishes_in(self, before: Lists, after: Lists) -> List<Wish> {
  claim every wish: Wish { result.has(wish) == is_about(self, wish, before, after) }

  received_codes = @codes_for(@wish.received, before, after)
  @codes_for(@wish.given, before, after)
    .flat_map(given => received_codes.map(received => Wish { given, received }))
}

fn No.codes_for(self, code: Str, before: Lists, after: Lists) -> List<Text> {
  claim every other: Text {
    result.has(other) == leads_to(self, code, other, before, after)
  }

  var codes = counterparts(code, before, after)
  if after.garments.has(code) and not codes.has(code) and (@keeps_old_codes or codes.is_empty()) {
    codes.push(code)
  }

  codes
}

pub spec fn is_about(no: No, wish: Wish, before: Lists, after: Lists) -> Bool {
  leads_to(no, no.wish.given, wish.given, before, after)
    and leads_to(no, no.wish.received, wish.received, before, after)
}

spec fn leads_to(no: No, code: Str, other: Str, before: Lists, after: Lists) -> Bool {
  may_be(code, before, other, after)
    or (other == code
      and after.garments.has(code)
      and (no.keeps_old_codes
        or not any to, _ in after.garments { may_be(code, before, to, after) }))
}

// Whether two wishes name the same garments, going by their owners and descriptions.
pub spec fn is_same_trade(wish: Wish, lists: Lists, other: Wish, other_lists: Lists) -> Bool {
  is_alike(wish.given, lists, other.given, other_lists)
    and is_alike(wish.received, lists, other.received, other_lists)
}
