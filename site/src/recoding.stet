// Which garments in new lists are those of the earlier ones, when their codes may have changed.
import ./lists { Garment, Lists }

// Returns the codes in `after` that a withdrawal or a no about `code` in `before` applies to.
pub fn follow(code: Str, before: Lists, after: Lists) -> List<Text> {
  claim every other: Text { result.has(other) == passes_to(code, before, other, after) }

  codes = counterparts(code, before, after)
  is_corrected =
    codes.is_empty() and after.garments.has(code) and counterparts(code, after, before).is_empty()
  if is_corrected { [code] } else { codes }
}

// Returns the codes in `other_lists` that may belong to the garment that has `code` in `lists`.
fn counterparts(code: Str, lists: Lists, other_lists: Lists) -> List<Text> {
  claim every other: Text { result.has(other) == may_be(code, lists, other, other_lists) }

  garment = lists.garments.get(code) else return []
  (ours, theirs) = (codes_like(garment, lists), codes_like(garment, other_lists))
  if are_reshuffled(ours, theirs) { theirs } else { theirs.filter(other => other == code) }
}

// Whether the garment may be missing from `after`, though there are others that can't be told from
// it.
pub fn may_have_gone(code: Str, before: Lists, after: Lists) -> Bool {
  garment = before.garments.get(code) else return false
  (ours, theirs) = (codes_like(garment, before), codes_like(garment, after))
  are_reshuffled(ours, theirs) and theirs.size < ours.size
}

// Singles out one of some alike garments, in lists that may yet be edited or discarded. `twins` has
// the codes of the others.
pub data Choice { code: Text, twins: List<Text> }

pub fn Choice.new(code: Str, lists: Lists) -> Choice {
  require lists.garments.has(code)
  claim every other: Text {
    if is_alike(code, lists, other, lists) { result.is_of(other, lists) == (other == code) }
  }

  Choice { code, twins: twins_of(code, lists) }
}

// Whether this is still the one that was chosen, among those alike in these lists. None of them is,
// once they can't be told apart.
pub fn Choice.is_of(self, code: Str, lists: Lists) -> Bool {
  if code == @code { return not are_reshuffled(@twins, twins_of(code, lists)) }
  @twins.is_empty() and twins_of(code, lists).is_empty()
}

fn twins_of(code: Str, lists: Lists) -> List<Text> {
  claim every other: Text {
    result.has(other) == (other != code and is_alike(code, lists, other, lists))
  }

  garment = lists.garments.get(code) else return []
  codes_like(garment, lists).filter(other => other != code)
}

fn codes_like(garment: Garment, lists: Lists) -> List<Text> {
  claim every code: Text {
    result.has(code)
      == (lists.garments.get(code) is some(other)
        and (other.owner, other.title) == (garment.owner, garment.title))
  }

  var codes = List<Text>()
  for code, other in lists.garments {
    if other.owner == garment.owner and other.title == garment.title { codes.push(code) }
  }

  codes
}

fn are_reshuffled(codes: [Text], others: [Text]) -> Bool {
  codes.any(code => not others.has(code)) and others.any(other => not codes.has(other))
}

// Whether a withdrawal or a no about `from` in `before` is about `to` in `after`. It goes with its
// garment, and stays with the code only if that garment has gone and the code's garment is new.
pub spec fn passes_to(from: Str, before: Lists, to: Str, after: Lists) -> Bool {
  opaque

  claim if result {
    after.garments.has(to) and is_alike_or_new(from, before, to, after)
  }

  claim if may_be(from, before, to, after) { result }

  may_be(from, before, to, after)
    or (from == to
      and after.garments.has(to)
      and (every later, _ in after.garments { not may_be(from, before, later, after) })
      and every earlier, _ in before.garments { not may_be(earlier, before, to, after) })
}

pub proof fn passes_only_to_alike(from: Str, before: Lists, to: Str, other: Str, after: Lists) {
  require passes_to(from, before, to, after) and passes_to(from, before, other, after)
  claim is_alike(to, after, other, after)
}

// Either `to` is described just as `from` was, or it has the same code and is an addition: all that
// were described as it is are still there, under other codes that they had before.
pub spec fn is_alike_or_new(from: Str, before: Lists, to: Str, after: Lists) -> Bool {
  is_alike(from, before, to, after)
    or (from == to and every code, _ in before.garments {
      if is_alike(code, before, to, after) { code != to and is_alike(code, before, code, after) }
    })
}

// Whether `to` in `after` may be the garment that was `from` in `before`. A member's garments that
// are described alike are told apart by their codes, unless they both lose a code and gain one.
pub spec fn may_be(from: Str, before: Lists, to: Str, after: Lists) -> Bool {
  is_alike(from, before, to, after)
    and (from == to or (loses_a_code(from, before, after) and loses_a_code(to, after, before)))
}

// Whether a garment like this one has a code in `lists` that none like it has in `other_lists`.
spec fn loses_a_code(code: Str, lists: Lists, other_lists: Lists) -> Bool {
  any lost, _ in lists.garments {
    is_alike(code, lists, lost, lists) and not is_alike(code, lists, lost, other_lists)
  }
}

pub spec fn is_alike(code: Str, lists: Lists, other: Str, other_lists: Lists) -> Bool {
  lists.garments.get(code) is some(ours)
    and other_lists.garments.get(other) is some(theirs)
    and (ours.owner, ours.title) == (theirs.owner, theirs.title)
}
