// What the members have listed, and which circles of trades their wishes allow (see circle.stet).
import ./lines { with_wish, without_wishes }

// `accepts` has the codes of the garments that the owner would take in return for this one.
pub data Garment { owner: Text, title: Text, accepts: List<Text> }

// A trade of one garment for another, from the side of the member who gives the first.
pub data Wish { given: Text, received: Text }

pub data Lists {
  text: Text = "",  // This is what the organizer pasted, which is kept for her to edit.
  addresses: Map<Text, Text> = Map(),  // Every member is here by name, even with no address.
  garments: Map<Text, Garment> = Map(),  // The keys are the garments' codes.
}

pub fn next_place(place: Size, size: Size) -> Size {
  require place < size
  claim result == (place + 1) % size

  if place + 1 == size { 0 } else { place + 1 }
}

pub fn previous_place(place: Size, size: Size) -> Size {
  require place < size
  claim result < size and next_place(result, size) == place

  if place == 0 { size - 1 } else { place - 1 }
}

// Whether the owner of `given` said that they'd take `received` for it.
pub fn Lists.would_trade(self, given: Str, received: Str) -> Bool {
  @garments.get(given) is some(garment) and garment.accepts.has(received)
}

pub fn Lists.owner_of(self, code: Str) -> Text? { @garments.get(code)?.owner }

// This is empty if the member has no address.
pub fn Lists.address_of(self, member: Str) -> Text { @addresses.get(member) else "" }

// A circle is allowed if everyone in it gets something that they accept, and nobody is in it twice.
pub fn Lists.allows(self, codes: [Text]) -> Bool {
  // The swap's claims rest on this function, so this says what it means without its helpers.
  claim result == (codes.size >= 2 and is_accepted(codes, self) and has_no_owner_twice(codes, self))

  codes.size >= 2 and every place in 0..codes.size {
    @would_trade(codes[place], codes[previous_place(place, codes.size)])
      and every earlier in 0..place { @owner_of(codes[earlier]) != @owner_of(codes[place]) }
  }
}

spec fn is_accepted(codes: [Text], lists: Lists) -> Bool {
  every place, code in codes {
    lists.garments.get(codes[(place + 1) % codes.size]) is some(next) and next.accepts.has(code)
  }
}

spec fn has_no_owner_twice(codes: [Text], lists: Lists) -> Bool {
  every place, code in codes {
    every other_place, other in codes {
      place == other_place or lists.garments.get(code)?.owner != lists.garments.get(other)?.owner
    }
  }
}

// This edits the garments and the text side by side. Reading the text again could change more,
// since it may have been saved when the page was less strict. That the two still agree is only
// tested.
pub fn Lists.remove_wishes(edit self, refused: [Wish]) {
  claim lacks_just(self, old self, refused)
  claim if refused.is_empty() { identical(self, old self) }

  if refused.is_empty() { return }
  @text = without_wishes(@text, refused)
  for wish in refused {
    if edit @garments.get(wish.given) is some(garment) {
      garment.accepts.retain(wanted => wanted != wish.received)
    }
  }
}

// These wishes are gone, and every other wish, garment and address is as it was.
pub spec fn lacks_just(after: Lists, before: Lists, refused: [Wish]) -> Bool {
  identical(after.addresses, before.addresses)
    and (every given, _ in after.garments { before.garments.has(given) })
    and every given, was in before.garments {
      after.garments.get(given) is some(now)
        and (now.owner, now.title) == (was.owner, was.title)
        and every received: Text {
          now.accepts.has(received)
            == (was.accepts.has(received) and not refused.has(Wish { given, received }))
        }
    }
}

// Like remove_wishes, this edits the garment and the text side by side.
pub fn Lists.add_wish(edit self, wish: Wish) {
  require @garments.has(wish.given)
  claim gains_just(self, old self, wish)

  @text = with_wish(@text, wish)
  @garments[wish.given].accepts.push(wish.received)
}

// This wish is its garment's last, and every other wish, garment and address is as it was.
pub spec fn gains_just(after: Lists, before: Lists, wish: Wish) -> Bool {
  identical(after.addresses, before.addresses)
    and (every code, _ in after.garments { before.garments.has(code) })
    and every code, was in before.garments {
      after.garments.get(code) is some(now)
        and (now.owner, now.title) == (was.owner, was.title)
        and now.accepts
          == if code == wish.given { was.accepts + [wish.received] } else { was.accepts }
    }
}

// Returns the wish that was lost, if `after` is just `before` without one. That's what a no leaves,
// but so may new lists from which she has deleted the wish by hand, and the two count alike.
pub fn wish_lost_between(before: Lists, after: Lists) -> Wish? {
  for given, garment in before.garments {
    received = garment.accepts.first_where(it => not after.would_trade(given, it)) else continue
    wish = Wish { given, received }
    var shorter = copy before
    shorter.remove_wishes([wish])
    return if shorter == after { wish } else { none }
  }

  none
}
