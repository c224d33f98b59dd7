// Withdrawing a garment, and putting it back.
part of swap

pub fn Swap.withdraw(edit self, code: Str) {
  claim every other: Text {
    @withdrawn.has(other) == (other == code or (old @withdrawn).has(other))
  }

  claim identical(@lists, old @lists) and identical(@noes, old @noes)
  claim gives_reason(old self, self, :withdrawal(code))

  // The garment's whole circle goes, and every other circle stays as it was.
  claim every number, circle in old @circles {
    if circle.codes.has(code) { not @circles.has(number) } else { @circles.get(number) == circle }
  }

  claim every number, _ in @circles { (old @circles).has(number) }

  @dissolve(:withdrawal(code), (_, circle) => circle.codes.has(code))
  @withdrawn.add(code)
}

// The circle that the garment was in doesn't come back with it.
pub fn Swap.put_back(edit self, code: Str) {
  claim every other: Text {
    @withdrawn.has(other) == (other != code and (old @withdrawn).has(other))
  }

  claim identical(@lists, old @lists) and identical(@circles, old @circles)
  claim identical(@noes, old @noes)

  @withdrawn.swap_remove(code)
}

// Returns the codes that would be withdrawn in these lists, in their order there.
pub fn Swap.withdrawn_in(self, lists: Lists) -> List<Text> {
  claim every code: Text {
    result.has(code) == any earlier in @withdrawn { passes_to(earlier, @lists, code, lists) }
  }

  followed = Set.of(@withdrawn.keys().flat_map(code => follow(code, @lists, lists)))
  lists.garments.keys().filter(code => followed.has(code))
}
