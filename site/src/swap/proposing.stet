// Which garments a search may use, and taking the circles that it finds.
part of swap

// Returns the garments that a search may use.
pub fn Swap.open_codes(self) -> List<Text> {
  claim every code: Text {
    result.has(code)
      == (@lists.garments.has(code)
        and not @withdrawn.has(code)
        and every _, circle in @circles { not (circle.is_held() and circle.codes.has(code)) })
  }

  held =
    Set.of(@circles.values().filter(circle => circle.is_held()).flat_map(circle => circle.codes))
  @lists.garments.keys().filter(code => not held.has(code) and not @withdrawn.has(code))
}

pub fn Swap.has_room_for(self, codes: [Text]) -> Bool {
  @lists.allows(codes)
    and codes.all(code => not @withdrawn.has(code))
    and @circles.all((_, circle) => are_apart(codes, circle.codes))
}

// Adds a proposed circle under a new number. Returns false if that would break a rule.
pub fn Swap.propose(edit self, codes: [Text]) -> Bool {
  claim result == old @has_room_for(codes)
  claim if result { @circles.get(old @next_number) == Circle { codes } }
  claim if not result { identical(self, old self) }
  claim every number, circle in old @circles { @circles.get(number) == circle }
  claim every number, _ in @circles { (old @circles).has(number) or number == old @next_number }
  claim identical(@lists, old @lists) and identical(@withdrawn, old @withdrawn)
  claim identical(@noes, old @noes)

  if not @has_room_for(codes) { return false }
  @circles[@next_number] = Circle { codes }
  @next_number += 1
  true
}

// Takes a search's circles in place of the proposed ones. One that was already there keeps its
// number.
pub fn Swap.set_proposals(edit self, proposals: [List<Text>]) {
  claim identical(@lists, old @lists) and identical(@withdrawn, old @withdrawn)
  claim identical(@noes, old @noes)

  // A search leaves every asked or locked circle alone, and neither asks nor locks any.
  claim every number, circle in old @circles {
    if circle.is_held() { @circles.get(number) == circle }
  }

  claim every number, circle in @circles {
    if circle.is_held() { (old @circles).get(number) == circle }
  }

  // Each proposal is taken, unless it breaks a rule or shares a garment with a circle that's there.
  claim every codes in proposals {
    if breaks_no_rule(codes, @lists, @withdrawn) {
      any _, circle in @circles { overlap(codes, circle.codes) }
    }
  }

  claim every codes in proposals {
    if breaks_no_rule(codes, @lists, @withdrawn)
        and is_uncontested(codes, proposals, old @circles) {
      any _, circle in @circles { circle.codes == codes }
    }
  }

  // An earlier proposal stays just if it's proposed again, and nothing else is added.
  claim every number, circle in old @circles {
    if proposals.has(circle.codes) { @circles.get(number) == circle }
  }

  claim every _, circle in @circles { circle.is_held() or proposals.has(circle.codes) }

  @circles.retain((_, circle) => circle.is_held() or proposals.has(circle.codes))
  for done, codes in proposals {
    invariant every earlier in proposals[..done] {
      if breaks_no_rule(earlier, @lists, @withdrawn) {
        any _, circle in @circles { overlap(earlier, circle.codes) }
      }
    }

    _ = @propose(codes)
  }

  // If nothing contests a proposal, the circle that it overlaps can only be itself.
  prove every codes in proposals {
    if breaks_no_rule(codes, @lists, @withdrawn) {
      any _, circle in @circles { overlap(codes, circle.codes) }
    }
  }

  prove every codes in proposals {
    if is_uncontested(codes, proposals, old @circles) {
      every _, circle in @circles { circle.codes == codes or not overlap(codes, circle.codes) }
    }
  }
}

spec fn breaks_no_rule(codes: [Text], lists: Lists, withdrawn: Set<Text>) -> Bool {
  lists.allows(codes) and every code in codes { not withdrawn.has(code) }
}

// No asked or locked circle and no other proposal has any of these garments.
spec fn is_uncontested(codes: [Text], proposals: [List<Text>], circles: Map<Int, Circle>) -> Bool {
  (every other in proposals { other == codes or not overlap(codes, other) })
    and every _, circle in circles { not (circle.is_held() and overlap(codes, circle.codes)) }
}

spec fn overlap(codes: [Text], others: [Text]) -> Bool {
  any code in codes { others.has(code) }
}
