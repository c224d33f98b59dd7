// The organizer's work in progress, which is saved in the browser. Every change to it is made here.
import storage
import extra/undo { History }
import widgets/dialog
import widgets/toasts
import ./consent { Consent, ask, no_consent }
import ./example { example_swap }
import ./lists { Lists, Wish }
import ./market { CircleSize }
import ./parcels { Parcel }
import ./saved { Saved }
import ./searching
import ./summary { loop_names }
import ./swap { Swap }
import ./waiting_for { members_to_wait_for }

var history = History<Saved>.new(max_steps: 100)

live store = storage.slot(
  "swap",
  Saved { swap: example_swap },
  area: :unsent,
  on.outside_change: @history.clear(),
)

pub live saved = @store.value
pub live swap = @store.value.swap
pub live waiting_for = members_to_wait_for(@swap)
pub live longest = @store.value.longest
pub live needs_search = @store.value.needs_search
pub live is_example = @swap.lists.text == example_swap.lists.text
pub live is_unreadable = @store.is_unreadable
pub live is_saved = not @store.has_failed
pub live can_undo = @history.can_undo()
pub live can_redo = @history.can_redo()

// Returns false if the change is blocked.
pub fn change(
  description: Str,
  make_change: pure fn(edit Saved),
  consent: Consent = no_consent,
) -> ignorable Bool {
  outcome = @store.change(saved => {
    attempted = saved.attempt(consent, make_change)
    if attempted is :changed(_) { saved.latest_change = description }
    attempted
  })

  if outcome is :changed(before) { @history.record(before) }
  :blocked(reason) = outcome else return true
  toasts.show("{reason}, so nothing was changed.", kind: :error)
  false
}

pub fn undo() {
  var version = copy @store.value
  if not @history.undo(edit version) { return }
  toasts.show("Undid {@store.value.latest_change}.")
  go_back_to(version)
}

pub fn redo() {
  var version = copy @store.value
  if not @history.redo(edit version) { return }
  toasts.show("Redid {version.latest_change}.")
  go_back_to(version)
}

fn go_back_to(version: Saved) {
  searching.search_again.stop()
  @store.set(Saved { ..version, swap: version.swap.in_place_of(@swap) })
}

pub fn clear(consent: Consent) -> Bool {
  is_done = change("starting a new swap", consent: consent, make_change: saved => {
    saved.swap = Swap()
    saved.needs_search = false
  })

  if is_done { searching.search_again.stop() }
  is_done
}

pub fn use_lists(lists: Lists, consent: Consent) -> Bool {
  is_done = change("changing the lists", consent: consent, make_change: saved => {
    saved.swap.replace_lists(lists)
    saved.needs_search = true
  })

  if is_done { searching.search_again() }
  is_done
}

// Returns false if the trade is in a locked loop, as it may be if another tab has just locked it.
pub fn record_no(refused: Wish) -> Bool {
  change("changing the lists", saved => {
    if saved.swap.record_no(refused) { saved.needs_search = true }
  })

  if @swap.lists.would_trade(refused.given, refused.received) { return false }
  searching.search_again()
  true
}

// The wish has its codes in `lists`, which needn't be in use yet.
pub fn take_back_no(wish: Wish, lists: Lists) {
  change("taking back a no", saved => saved.swap.take_back_no(wish, lists))
}

pub fn mark_asked(numbers: [Int]) {
  change("marking {loop_names(numbers)} as asked", saved => saved.swap.mark_asked(numbers))
}

pub fn record_yes(parcel: Parcel) {
  Parcel { circle_number, code, sender, .. } = parcel
  change("{sender}'s yes to Loop {circle_number}", saved => {
    saved.swap.record_yes(circle_number, code)
  })
}

pub fn take_back_yes(parcel: Parcel) {
  Parcel { circle_number, code, sender, .. } = parcel
  change("taking back {sender}'s yes to Loop {circle_number}", saved => {
    saved.swap.take_back_yes(circle_number, code)
  })
}

pub fn take_up_hint(code: Str, hinted: Str) {
  change(
    "taking up the hint about {hinted} for {code}",
    saved => saved.swap.take_up_hint(code, hinted),
  )
  if @swap.circle_with(code) is some(number) and @swap.circles[number].codes == [code, hinted] {
    other = @swap.lists.garments[hinted].owner
    toasts.show("Loop {number} pairs {code} with {hinted}, and is waiting for {other}.")
  } else {
    toasts.show("Another tab has just changed that hint, so it wasn't taken up.", kind: :error)
  }
}

pub action lock(number: Int) {
  skip if running

  seen = copy @swap.circles.get(number) else return
  silent = seen.unanswered().map(code => @swap.lists.garments[code].owner)
  if seen.was_asked and not silent.is_empty() {
    is_sure = await dialog.confirm(
      "Lock Loop {number} without every yes?",
      detail: "There's no answer yet from {silent.join(", ")}.",
      accept: "Lock it",
    )

    if not is_sure { return }
  }

  // Another tab may have changed the loop meanwhile, as by taking back a yes.
  change("locking Loop {number}", saved => {
    if saved.swap.circles.get(number) == seen { saved.swap.set_locked(number, true) }
  })

  if @swap.circles.get(number)?.is_locked != true {
    toasts.show(
      "Loop {number} has just been changed in another tab, so it wasn't locked.",
      kind: :error,
    )
  }
}

pub fn unlock(number: Int) {
  change("unlocking Loop {number}", saved => {
    saved.swap.set_locked(number, false)
    if saved.swap.circles.get(number)?.was_asked == false { saved.needs_search = true }
  })
}

pub fn call_off(number: Int) {
  change("calling off Loop {number}", saved => {
    saved.swap.call_off(number)
    saved.needs_search = true
  })

  if not @swap.circles.has(number) { toasts.show("Loop {number} is called off.") }
}

pub fn mark_told(number: Int) {
  change("marking Loop {number} as told", saved => saved.swap.mark_told(number))
}

pub action withdraw(code: Text) {
  skip if running

  var consent = no_consent
  if @swap.circle_with(code) is some(number) and @swap.circles[number].is_locked {
    consent = await ask(
      copy @swap,
      [number],
      "Withdraw {code} and dissolve Loop {number}?",
      "This loop is locked. Tell its members not to mail anything for it, and throw away any slips that you've printed for it. The other loops stay as they are.",
      "Withdraw it",
    ) else return
  }

  outcome = @swap.circle_with(code).map(number => ", and Loop {number} is dissolved") else ""
  is_done = change("withdrawing {code}", consent: consent, make_change: saved => {
    saved.swap.withdraw(code)
    if not outcome.is_empty() { saved.needs_search = true }
  })

  if is_done { toasts.show("{code} is withdrawn{outcome}.") }
}

pub fn put_back(code: Str) {
  change("putting back {code}", saved => {
    saved.swap.put_back(code)
    saved.needs_search = true
  })
}

pub fn set_longest(size: CircleSize) {
  change("changing the longest loop", saved => {
    saved.longest = size
    saved.needs_search = true
  })

  searching.search_again()
}
