// What's saved of the organizer's work, and the check that every change to it has to pass.
import json { Json }
import ./consent { Consent, Move }
import ./market { CircleSize }
import ./swap { Swap }

pub data Saved {
  swap: Swap,
  longest: CircleSize = 4,
  needs_search: Bool = false,  // Something has changed that could let a search do better.
  latest_change: Text = "",    // Undo says this, since what it takes back may be out of sight.
}

pub Saved is Json

pub type Outcome = changed(before: Saved) | unchanged | blocked(reason: Text)

// Makes a change, but takes it back if it has dissolved a loop, or changed an address on a slip,
// without the consent that that needs.
pub fn Saved.attempt(edit self, consent: Consent, make_change: pure fn(edit Saved)) -> Outcome {
  claim every number, circle in old @swap.circles {
    if circle.is_locked and consent.circles.get(number) != circle {
      @swap.circles.get(number) is some(kept) and kept.codes == circle.codes
    }
  }

  // Unless she agreed, an asked loop goes only by a no, a withdrawal or being called off.
  claim every number, circle in old @swap.circles {
    if circle.stage() == :asked and consent.circles.get(number) != circle {
      @swap.circles.get(number)?.codes == circle.codes or any entry in @swap.to_tell {
        entry.number == number and entry.reason is :no(_) | :withdrawal(_) | :called_off
      }
    }
  }

  // An address that may be on a printed slip changes only as she agreed, for that very loop.
  claim every circle_number, circle in old @swap.circles {
    if circle.is_locked and @swap.circles.has(circle_number) {
      every code in circle.codes {
        member = (old @swap).lists.owner_of(code) else ""
        from = (old @swap).lists.addresses.get(member) else ""
        to = @swap.lists.addresses.get(member) else ""
        from.is_empty() or to == from or consent.moves.has(Move { circle_number, member, from, to })
      }
    }
  }

  claim if result is :blocked(_) { identical(self, old self) }

  var changed = copy self
  make_change(edit changed)
  if changed == self { return :unchanged }
  if not consent.covers_locked(@swap, changed.swap) {
    return :blocked("That would dissolve a loop that has just been locked")
  }

  if not consent.covers_asked(@swap, changed.swap) {
    return :blocked("That would dissolve a loop that has just been asked or answered")
  }

  if not consent.covers_moves(@swap, changed.swap) {
    return :blocked("That would change a locked loop's slips in a way that you weren't asked about")
  }

  :changed(replace(edit self, changed))
}
