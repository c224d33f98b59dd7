// What the buttons do. One that changes the swap calls a command here, which asks any question,
// makes the change by `desk.change`, and keeps the search and the unused edits in step with it.
import widgets/dialog
import widgets/toasts
import ./consent { ask, ask_about_dissolving, ask_about_moves, moves_between, no_consent }
import ./desk
import ./edits
import ./lists { Lists, Wish, wish_lost_between }
import ./market { CircleSize }
import ./parcels { Parcel }
import ./screens
import ./searching
import ./summary { locked_numbers, loop_names, lost_between, numbers_at }
import ./swap { Swap }

pub fn undo() {
  undone = copy desk.swap.lists
  if not desk.step_back() { return }
  searching.run.stop()

  // Undoing a no doesn't add its wish to the edits, since she may have taken it out herself.
  if wish_lost_between(desk.swap.lists, undone) is some(wish) { edits.warn_if_lacking(wish) }
}

pub fn redo() {
  before = copy desk.swap.lists
  if not desk.step_forward() { return }
  searching.run.stop()
  if wish_lost_between(before, desk.swap.lists) is some(wish) { edits.remove_wish(wish) }
}

pub action start_new_swap() {
  skip if running

  held = locked_numbers(desk.swap) + numbers_at(desk.swap, :asked)
  var consent = no_consent
  if edits.is_changed or not held.is_empty() or not (desk.is_example or edits.text.is_empty()) {
    untold = if desk.swap.to_tell.is_empty() { "" } else { " It also empties To tell." }
    consent = await ask(
      copy desk.swap,
      held,
      "Start a new swap?",
      "This clears the lists and every loop, so print your slips first.{untold}",
      "Clear and start",
    ) else return
  }

  is_done = desk.change("starting a new swap", consent: consent, make_change: saved => {
    saved.swap = Swap()
    saved.needs_search = false
  })

  if not is_done { return }
  searching.run.stop()
  edits.reset()
  screens.show(:lists)
}

pub action find_loops() {
  skip if running

  if edits.reading.error_count() > 0 { return }
  lists = copy edits.reading.lists
  after = swap_with(lists)
  locked = lost_between(desk.swap, after, :locked)
  asked = lost_between(desk.swap, after, :asked)
  var consent = no_consent
  if not (locked.is_empty() and asked.is_empty()) {
    consent = await ask_about_dissolving(copy desk.swap, locked, asked) else return
  }

  // Another tab may have changed the swap while that question was open.
  moves = moves_between(desk.swap, swap_with(lists))
  if not moves.is_empty() { consent = await ask_about_moves(consent, moves) else return }

  // Another tab may have changed the edits meanwhile, and using these lists would lose that.
  if edits.text != lists.text {
    return toasts.show("The lists have just been changed in another tab. Try again.", kind: :error)
  }

  is_done = desk.change("changing the lists", consent: consent, make_change: saved => {
    saved.swap.replace_lists(lists)
    saved.needs_search = true
  })

  if not is_done { return }
  search_again()
  edits.reset()
  screens.show(:loops)
}

fn swap_with(lists: Lists) -> Swap {
  var swap = copy desk.swap
  swap.replace_lists(lists)
  swap
}

pub action discard_edits() {
  skip if running

  if await dialog.confirm(
    "Discard your edits to the lists?",
    accept: "Discard",
    is_destructive: true,
  ) {
    edits.reset()
  }
}

pub fn search_again() { searching.run() }

pub fn set_longest(size: CircleSize) {
  desk.change("changing the longest loop", saved => {
    saved.longest = size
    saved.needs_search = true
  })

  search_again()
}

pub fn mark_asked(numbers: [Int]) {
  desk.change("marking {loop_names(numbers)} as asked", saved => saved.swap.mark_asked(numbers))
}

pub fn record_yes(parcel: Parcel) {
  Parcel { circle_number, code, sender, .. } = parcel
  desk.change("{sender}'s yes to Loop {circle_number}", saved => {
    saved.swap.record_yes(circle_number, code)
  })
}

pub fn take_back_yes(parcel: Parcel) {
  Parcel { circle_number, code, sender, .. } = parcel
  desk.change("taking back {sender}'s yes to Loop {circle_number}", saved => {
    saved.swap.take_back_yes(circle_number, code)
  })
}

// A member who says no to a trade no longer accepts it. Taking it off their list dissolves the
// loop, and keeps the search from proposing it in another.
pub fn record_no(parcel: Parcel) {
  Parcel { sender, code, in_return, .. } = parcel
  refused = Wish { given: code, received: in_return }
  desk.change("changing the lists", saved => {
    if saved.swap.record_no(refused) { saved.needs_search = true }
  })

  // Another tab may have just locked the loop.
  if desk.swap.lists.would_trade(code, in_return) {
    return toasts.show("That loop is locked now, so unlock it first.", kind: :error)
  }

  search_again()
  toasts.show("{sender} no longer accepts {in_return} for {code}.")
  edits.remove_wish(refused)
}

// The wish has its codes in `lists`, which needn't be in use yet.
pub fn take_back_no(wish: Wish, lists: Lists) {
  desk.change("taking back a no", saved => saved.swap.take_back_no(wish, lists))
}

pub fn take_up_hint(code: Str, hinted: Str) {
  had_edits = edits.is_changed
  desk.change(
    "taking up the hint about {hinted} for {code}",
    saved => saved.swap.take_up_hint(code, hinted),
  )

  if desk.swap.circle_with(code) is some(number)
      and desk.swap.circles[number].codes == [code, hinted] {
    other = desk.swap.lists.garments[hinted].owner
    toasts.show("Loop {number} pairs {code} with {hinted}, and is waiting for {other}.")
  } else {
    toasts.show("Another tab has just changed that hint, so it wasn't taken up.", kind: :error)
  }

  // Edits are left as they are. But saved ones that only repeat the lists in use aren't edits, and
  // would look like some if they didn't gain the wish too.
  if not had_edits { edits.set_text(desk.swap.lists.text) }
}

pub action lock(number: Int) {
  skip if running

  seen = copy desk.swap.circles.get(number) else return
  silent = seen.unanswered().map(code => desk.swap.lists.garments[code].owner)
  if seen.was_asked and not silent.is_empty() {
    is_sure = await dialog.confirm(
      "Lock Loop {number} without every yes?",
      detail: "There's no answer yet from {silent.join(", ")}.",
      accept: "Lock it",
    )

    if not is_sure { return }
  }

  // Another tab may have changed the loop meanwhile, as by taking back a yes.
  desk.change("locking Loop {number}", saved => {
    if saved.swap.circles.get(number) == seen { saved.swap.set_locked(number, true) }
  })

  if desk.swap.circles.get(number)?.is_locked != true {
    toasts.show(
      "Loop {number} has just been changed in another tab, so it wasn't locked.",
      kind: :error,
    )
  }
}

pub fn unlock(number: Int) {
  desk.change("unlocking Loop {number}", saved => {
    saved.swap.set_locked(number, false)
    if saved.swap.circles.get(number)?.was_asked == false { saved.needs_search = true }
  })
}

pub fn call_off(number: Int) {
  desk.change("calling off Loop {number}", saved => {
    saved.swap.call_off(number)
    saved.needs_search = true
  })

  if not desk.swap.circles.has(number) { toasts.show("Loop {number} is called off.") }
}

pub fn mark_told(number: Int) {
  desk.change("marking Loop {number} as told", saved => saved.swap.mark_told(number))
}

pub action withdraw(code: Text) {
  skip if running

  var consent = no_consent
  if desk.swap.circle_with(code) is some(number) and desk.swap.circles[number].is_locked {
    consent = await ask(
      copy desk.swap,
      [number],
      "Withdraw {code} and dissolve Loop {number}?",
      "This loop is locked. Tell its members not to mail anything for it, and throw away any slips that you've printed for it. The other loops stay as they are.",
      "Withdraw it",
    ) else return
  }

  outcome = desk.swap.circle_with(code).map(number => ", and Loop {number} is dissolved") else ""
  is_done = desk.change("withdrawing {code}", consent: consent, make_change: saved => {
    saved.swap.withdraw(code)
    if not outcome.is_empty() { saved.needs_search = true }
  })

  if is_done { toasts.show("{code} is withdrawn{outcome}.") }
}

pub fn put_back(code: Str) {
  desk.change("putting back {code}", saved => {
    saved.swap.put_back(code)
    saved.needs_search = true
  })
}
