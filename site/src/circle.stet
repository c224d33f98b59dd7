// One loop of trades, and how far its members have got with agreeing to it.
//
// `loop` is a keyword, so the code calls a loop a circle. Each garment in it goes to the owner of
// the next, and the last goes to the owner of the first.
import ./lists { Wish, previous_place }

pub data Circle {
  codes: List<Text>,
  is_locked: Bool = false,
  was_asked: Bool = false,   // This outlasts a lock, so that unlocking goes back to it.
  yeses: Set<Text> = Set(),  // These are the codes of the garments whose owners have said yes.
}

pub table Stage | label: Str {
  proposed      | "Proposed"
  asked         | "Asked"
  locked        | "Locked"
}

pub fn Circle.stage(self) -> Stage {
  if @is_locked { :locked } else if @was_asked { :asked } else { :proposed }
}

// Whether its members are counting on it, so that a search has to work around it.
pub fn Circle.is_held(self) -> Bool {
  claim result == (@stage() is :asked | :locked)

  @is_locked or @was_asked
}

// Returns the codes of the garments whose owners haven't said yes.
pub fn Circle.unanswered(self) -> List<Text> {
  claim every code: Text {
    result.has(code) == (@codes.has(code) and not @yeses.has(code))
  }

  @codes.filter(code => not @yeses.has(code))
}

// Whether the owner of `wish.given` gets `wish.received` for it in this circle.
pub fn Circle.trades(self, wish: Wish) -> Bool {
  any place in 0..@codes.size {
    @codes[place] == wish.given and @codes[previous_place(place, @codes.size)] == wish.received
  }
}
