// Which garments in new lists are those of the earlier ones, when their codes may have changed.
//
// Garments are alike if they have the same owner and description. A garment is found in other lists
// by being alike, and only its code can tell it from others that are alike too.
import ./lists { Garment, Lists }

fn are_alike(garment: Garment, other: Garment) -> Bool {
  garment.owner == other.owner and garment.title == other.title
}

// Whether a code still means the same garment.
pub fn keeps_its_garment(code: Str, before: Lists, after: Lists) -> Bool {
  was = before.garments.get(code) else return false
  now = after.garments.get(code) else return false
  are_alike(was, now)
}

// Returns the codes in `after` that a withdrawal or a no about `code` in `before` applies to.
pub fn follow(code: Str, before: Lists, after: Lists) -> List<Text> {
  claim every other: Text { result.has(other) == passes_to(code, before, other, after) }

  codes = counterparts(code, before, after)

  // If the garment has gone and a new one has its code, it's taken to be the same one, corrected.
  if codes.is_empty() and is_new(code, before, after) { [code] } else { codes }
}

// Whether `after` has a garment under this code that can't be any that was in `before`. That's a
// question about where it came from, so this looks for counterparts from the later lists back.
fn is_new(code: Str, before: Lists, after: Lists) -> Bool {
  after.garments.has(code) and counterparts(code, after, before).is_empty()
}

// Returns the codes in `other_lists` that may belong to the garment that has `code` in `lists`.
// Either lists may be the earlier.
fn counterparts(code: Str, lists: Lists, other_lists: Lists) -> List<Text> {
  claim every other: Text { result.has(other) == may_be(code, lists, other, other_lists) }

  (ours, theirs) = (codes_like(code, lists, lists), codes_like(code, lists, other_lists))
  if are_reshuffled(ours, theirs) { theirs } else { theirs.filter(other => other == code) }
}

// Returns the codes in `other_lists` of all that are like the garment that has `code` in `lists`.
pub fn codes_like(code: Str, lists: Lists, other_lists: Lists) -> List<Text> {
  claim every other: Text {
    result.has(other) == is_alike(code, lists, other, other_lists)
  }

  garment = lists.garments.get(code) else return []
  var codes = List<Text>()
  for other, candidate in other_lists.garments {
    if are_alike(garment, candidate) { codes.push(other) }
  }

  codes
}

// Whether some alike garments have both lost a code and gained one, so that their codes no longer
// say which is which.
pub fn are_reshuffled(codes: [Text], others: [Text]) -> Bool {
  codes.any(code => not others.has(code)) and others.any(other => not codes.has(other))
}

// The rest is for the claims. It shares nothing with the code above, so that it can check it.

// Whether a withdrawal or a no about `from` in `before` is about `to` in `after`. It goes with its
// garment, and stays with the code only if that garment has gone and the code's garment is new.
pub spec fn passes_to(from: Str, before: Lists, to: Str, after: Lists) -> Bool {
  opaque

  claim if result {
    after.garments.has(to) and is_alike_or_new(from, before, to, after)
  }

  claim if may_be(from, before, to, after) { result }

  may_be(from, before, to, after)
    or (from == to
      and after.garments.has(to)
      and (every later, _ in after.garments { not may_be(from, before, later, after) })
      and every earlier, _ in before.garments { not may_be(earlier, before, to, after) })
}

pub proof fn passes_only_to_alike(from: Str, before: Lists, to: Str, other: Str, after: Lists) {
  require passes_to(from, before, to, after) and passes_to(from, before, other, after)
  claim is_alike(to, after, other, after)
}

// Either `to` is described just as `from` was, or it has the same code and is an addition: all that
// were described as it is are still there, under other codes that they had before.
pub spec fn is_alike_or_new(from: Str, before: Lists, to: Str, after: Lists) -> Bool {
  is_alike(from, before, to, after)
    or (from == to and every code, _ in before.garments {
      if is_alike(code, before, to, after) { code != to and is_alike(code, before, code, after) }
    })
}

// Whether `to` in `after` may be the garment that was `from` in `before`. A member's garments that
// are described alike are told apart by their codes, unless they both lose a code and gain one.
pub spec fn may_be(from: Str, before: Lists, to: Str, after: Lists) -> Bool {
  is_alike(from, before, to, after)
    and (from == to or (loses_a_code(from, before, after) and loses_a_code(to, after, before)))
}

// Whether a garment like this one has a code in `lists` that none like it has in `other_lists`.
spec fn loses_a_code(code: Str, lists: Lists, other_lists: Lists) -> Bool {
  any lost, _ in lists.garments {
    is_alike(code, lists, lost, lists) and not is_alike(code, lists, lost, other_lists)
  }
}

pub spec fn is_alike(code: Str, lists: Lists, other: Str, other_lists: Lists) -> Bool {
  lists.garments.get(code) is some(ours)
    and other_lists.garments.get(other) is some(theirs)
    and (ours.owner, ours.title) == (theirs.owner, theirs.title)
}
