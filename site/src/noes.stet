// A member's no to a trade, and which wishes it's about in other lists.
import ./lists { Lists, Wish }
import ./recoding { is_alike }

// The codes are those of the lists in use. Like a withdrawal, a no follows a garment that's given
// another code, and also stays with the old one, unless the organizer has taken that part back.
pub data No { wish: Wish, keeps_old_codes: Bool = true }

pub fn No.without_old_codes(self) -> No { No { ..self, keeps_old_codes: false } }

// Returns the wishes that this refuses in `after`, whether or not anyone lists them there.
pub fn No.wishes_in(self, before: Lists, after: Lists) -> List<Wish> {
  claim every wish: Wish { result.has(wish) == is_about(self, wish, before, after) }

  received_codes = @codes_for(@wish.received, before, after)
  @codes_for(@wish.given, before, after)
    .flat_map(given => received_codes.map(received => Wish { given, received }))
}

fn No.codes_for(self, code: Str, before: Lists, after: Lists) -> List<Text> {
  claim every other: Text {
    result.has(other) == leads_to(self, code, other, before, after)
  }

  if before.agrees_on(after, code) { return [code] }
  var codes = after.garments.keys().filter(other => before.is_recoded(after, code, other))
  if after.garments.has(code) and (@keeps_old_codes or codes.is_empty()) { codes.push(code) }
  codes
}

pub spec fn is_about(no: No, wish: Wish, before: Lists, after: Lists) -> Bool {
  leads_to(no, no.wish.given, wish.given, before, after)
    and leads_to(no, no.wish.received, wish.received, before, after)
}

spec fn leads_to(no: No, code: Str, other: Str, before: Lists, after: Lists) -> Bool {
  if other != code { return has_moved(code, other, before, after) }
  after.garments.has(code)
    and (no.keeps_old_codes
      or not any to, _ in after.garments { has_moved(code, to, before, after) })
}

// If a member has two garments alike, one that has kept its code hasn't moved.
spec fn has_moved(from: Str, to: Str, before: Lists, after: Lists) -> Bool {
  is_alike(from, before, to, after)
    and not is_alike(from, before, from, after)
    and not is_alike(to, before, to, after)
}

// Whether two wishes name the same garments, going by their owners and descriptions.
pub spec fn is_same_trade(wish: Wish, lists: Lists, other: Wish, other_lists: Lists) -> Bool {
  is_alike(wish.given, lists, other.given, other_lists)
    and is_alike(wish.received, lists, other.received, other_lists)
}
