// The organizer's leave to dissolve locked loops, or to change the addresses on their slips. No
// other file can make a Consent that names either.
import widgets/dialog
import ./swap { Circle, Swap }

// A change to an address on one locked circle's slips. `to` is empty if the address is removed.
pub data Move { circle_number: Int, member: Text, from: Text, to: Text }

// These are as they were when she was asked. Another tab may change them meanwhile.
pub type Consent { pub readonly circles: Map<Int, Circle>, pub readonly moves: List<Move> = [] }

pub const no_consent = Consent { circles: Map() }

// Asks a question about the circles with these numbers. Returns none unless she says yes.
pub fn ask(swap: Swap, numbers: [Int], title: Str, detail: Str, accept: Str) -> Consent? {
  claim if result is some(consent) {
    every number, circle in consent.circles {
      numbers.has(number) and swap.circles.get(number) == circle
    }
  }

  claim if result is some(consent) { consent.moves.is_empty() }

  var circles = copy swap.circles
  circles.retain((number, _) => numbers.has(number))
  is_sure = await dialog.confirm(title, detail: detail, accept: accept, is_destructive: true)
  if is_sure { Consent { circles } } else { none }
}

// Asks about these moves too. Returns none unless she says yes.
pub fn ask_about_moves(earlier: Consent, moves: [Move]) -> Consent? {
  claim result is none or dialog.confirm returned true
  claim if result is some(consent) {
    consent.circles == earlier.circles and consent.moves == moves
  }

  var by_member = Map<Text, List<Move>>()
  for move in moves { by_member.get_or_insert(move.member, []).push(move) }
  is_sure = await dialog.confirm(
    "Change {by_member.size.with_noun("address", "addresses")} on locked loops' slips?",
    detail: "The loops stay locked, but any slips that you've printed for them will be wrong.\n\n{by_member.values().map(describe).join("\n\n")}",
    accept: "Use the new addresses",
    is_destructive: true,
  )

  if is_sure { Consent { ..earlier, moves } } else { none }
}

// These are one member's moves, so they differ only in their circles.
fn describe(moves: List<Move>) -> Text {
  Move { member, from, to, .. } = moves[0]
  loops = moves.map(move => "Loop {move.circle_number}").join(", ")
  "{member}: from {quoted(from)} to {quoted(to)}. Print the slips again for {loops}."
}

// A line break isn't shown as a comma, since changing one to the other would look like no change.
fn quoted(address: Str) -> Text {
  if address.is_empty() { "no address" } else { "“{address.replace("\n", " / ")}”" }
}

// Returns how addresses change in the circles that are locked in `before` and are still in `after`.
// Adding an address that was missing isn't a move, since no slip has a wrong one.
pub fn moves_between(before: Swap, after: Swap) -> List<Move> {
  claim every move: Move {
    result.has(move)
      == (before.circles.get(move.circle_number) is some(circle)
        and circle.is_locked
        and after.circles.has(move.circle_number)
        and (any code in circle.codes { before.lists.owner_of(code) == move.member })
        and move.from == before.lists.address_of(move.member)
        and move.to == after.lists.address_of(move.member)
        and not move.from.is_empty()
        and move.to != move.from)
  }

  before.circles.keys()
    .filter(number => before.circles[number].is_locked and after.circles.has(number))
    .flat_map(circle_number => {
      before.circles[circle_number].codes
        .filter_map(code => before.lists.owner_of(code))
        .map(member => Move {
          circle_number,
          member,
          from: before.lists.address_of(member),
          to: after.lists.address_of(member),
        })
    })
    .filter(move => not move.from.is_empty() and move.to != move.from)
}

// Whether she agreed to each change of address on the slips of a circle that stays.
pub fn Consent.covers_moves(self, before: Swap, after: Swap) -> Bool {
  moves_between(before, after).all(move => @moves.has(move))
}

// Whether she agreed to lose each locked circle that's in `before` and not in `after`.
pub fn Consent.covers(self, before: Swap, after: Swap) -> Bool {
  before.circles.all((number, circle) => {
    not circle.is_locked
      or after.circles.get(number)?.codes == circle.codes
      or @circles.get(number) == circle
  })
}
