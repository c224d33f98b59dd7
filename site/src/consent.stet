// The organizer's leave to dissolve asked or locked loops, or to change the addresses on slips. No
// other file can make a Consent that names either.
import widgets/dialog
import ./circle { Circle }
import ./lists { Lists }
import ./summary { all_loop_names }
import ./swap { Swap }

// A change to an address on one locked circle's slips. `to` is empty if the address is removed.
pub data Move { circle_number: Int, member: Text, from: Text, to: Text }

// These are as they were when she was asked. Another tab may change them meanwhile.
pub type Consent { pub readonly circles: Map<Int, Circle>, pub readonly moves: List<Move> = [] }

pub const no_consent = Consent { circles: Map() }

// Asks a question about the circles with these numbers. Returns none unless she says yes.
pub fn ask(swap: Swap, numbers: [Int], title: Str, detail: Str, accept: Str) -> Consent? {
  claim result is none or dialog.confirm returned true
  claim if result is some(consent) {
    every number, circle in consent.circles {
      numbers.has(number) and swap.circles.get(number) == circle
    }
  }

  claim if result is some(consent) { consent.moves.is_empty() }

  var circles = copy swap.circles
  circles.retain((number, _) => numbers.has(number))
  is_sure = await dialog.confirm(title, detail: detail, accept: accept, is_destructive: true)
  if is_sure { Consent { circles } } else { none }
}

// Asks whether new lists may dissolve these circles, and names every one however many there are.
pub fn ask_about_dissolving(swap: Swap, locked: [Int], asked: [Int]) -> Consent? {
  var counts = List<Text>(), paragraphs = List<Text>()
  if not locked.is_empty() {
    counts.push(locked.size.with_noun("locked loop", "locked loops"))
    paragraphs.push(
      "These lists change what was agreed in {all_loop_names(locked)}. Tell those members not to mail anything, and throw away their slips."
    )
  }

  if not asked.is_empty() {
    counts.push(asked.size.with_noun("asked loop", "asked loops"))
    paragraphs.push(
      "These lists change what was asked in {all_loop_names(asked)}. Any yeses from those members will be lost, and you'll need to tell them."
    )
  }

  title = "Dissolve {counts.join(" and ")}?"
  await ask(swap, locked + asked, title, paragraphs.join("\n\n"), "Use the new lists")
}

// Asks about these moves too. Returns none unless she says yes.
pub fn ask_about_moves(earlier: Consent, moves: [Move]) -> Consent? {
  claim result is none or dialog.confirm returned true
  claim if result is some(consent) {
    consent.circles == earlier.circles and consent.moves == moves
  }

  var by_member = Map<Text, List<Move>>()
  for move in moves { by_member.get_or_insert(move.member, []).push(move) }
  is_sure = await dialog.confirm(
    "Change {by_member.size.with_noun("address", "addresses")} on locked loops' slips?",
    detail: "The loops stay locked, but any slips that you've printed for them will be wrong.\n\n{by_member.values().map(describe).join("\n\n")}",
    accept: "Use the new addresses",
    is_destructive: true,
  )

  if is_sure { Consent { ..earlier, moves } } else { none }
}

// These are one member's moves, so they differ only in their circles.
fn describe(moves: List<Move>) -> Text {
  Move { member, from, to, .. } = moves[0]
  loops = moves.map(move => "Loop {move.circle_number}").join(", ")
  "{member}: from {quoted(from)} to {quoted(to)}. Print the slips again for {loops}."
}

// A line break isn't shown as a comma, since changing one to the other would look like no change.
fn quoted(address: Str) -> Text {
  if address.is_empty() { "no address" } else { "“{address.replace("\n", " / ")}”" }
}

// Returns how addresses change in the circles that are locked in `before` and are still in `after`.
// Adding an address that was missing isn't a move, since no slip has a wrong one.
pub fn moves_between(before: Swap, after: Swap) -> List<Move> {
  claim every move: Move { result.has(move) == is_move(move, before, after) }

  var moves = List<Move>()
  for number, circle in before.circles {
    invariant every move: Move {
      moves.has(move) == (is_move(move, before, after) and not _rest.has(move.circle_number))
    }

    if circle.is_locked and after.circles.has(number) {
      moves.append(moves_in(number, circle.codes, before.lists, after.lists))
    }
  }

  moves
}

fn moves_in(circle_number: Int, codes: [Text], before: Lists, after: Lists) -> List<Move> {
  require before.allows(codes)
  claim every move: Move {
    result.has(move)
      == (move.circle_number == circle_number and is_move_in(move, codes, before, after))
  }

  var moves = List<Move>()
  for done, code in codes {
    invariant every move: Move {
      moves.has(move)
        == (move.circle_number == circle_number and is_move_in(move, codes[..done], before, after))
    }

    member = before.garments[code].owner
    (from, to) = (before.address_of(member), after.address_of(member))
    if not from.is_empty() and to != from { moves.push(Move { circle_number, member, from, to }) }
  }

  moves
}

spec fn is_move(move: Move, before: Swap, after: Swap) -> Bool {
  before.circles.get(move.circle_number) is some(circle)
    and circle.is_locked
    and after.circles.has(move.circle_number)
    and is_move_in(move, circle.codes, before.lists, after.lists)
}

spec fn is_move_in(move: Move, codes: [Text], before: Lists, after: Lists) -> Bool {
  (any code in codes { before.owner_of(code) == move.member })
    and move.from == before.address_of(move.member)
    and move.to == after.address_of(move.member)
    and not move.from.is_empty()
    and move.to != move.from
}

// Whether she agreed to each change of address on the slips of a circle that stays.
pub fn Consent.covers_moves(self, before: Swap, after: Swap) -> Bool {
  moves_between(before, after).all(move => @moves.has(move))
}

// Whether she agreed to lose each locked circle that's in `before` and not in `after`.
pub fn Consent.covers_locked(self, before: Swap, after: Swap) -> Bool {
  before.circles.all((number, circle) => {
    not circle.is_locked
      or after.circles.get(number)?.codes == circle.codes
      or @circles.get(number) == circle
  })
}

// The same for asked circles, but a no, a withdrawal or calling one off needs no question.
pub fn Consent.covers_asked(self, before: Swap, after: Swap) -> Bool {
  before.circles.all((number, circle) => {
    circle.stage() != :asked
      or after.circles.get(number)?.codes == circle.codes
      or @circles.get(number) == circle
      or after.to_tell.any(entry => entry.number == number and entry.reason != :new_lists)
  })
}
