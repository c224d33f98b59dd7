// The organizer's work in progress, which is saved in the browser, and its earlier versions. Views
// read it here, and change it by commands.stet.
import storage
import extra/undo { History }
import widgets/toasts
import ./consent { Consent, no_consent }
import ./example { example_swap }
import ./saved { Saved }
import ./waiting_for { members_to_wait_for }

var history = History<Saved>.new(max_steps: 100)

live store = storage.slot(
  "swap",
  Saved { swap: example_swap },
  area: :unsent,
  on.outside_change: @history.clear(),
)

pub live saved = @store.value
pub live swap = @store.value.swap
pub live waiting_for = members_to_wait_for(@swap)
pub live longest = @store.value.longest
pub live needs_search = @store.value.needs_search
pub live is_example = @swap.lists.text == example_swap.lists.text
pub live is_unreadable = @store.is_unreadable
pub live is_saved = not @store.has_failed
pub live can_undo = @history.can_undo()
pub live can_redo = @history.can_redo()

// Returns false if the change is blocked.
pub fn change(
  description: Str,
  make_change: pure fn(edit Saved),
  consent: Consent = no_consent,
) -> ignorable Bool {
  outcome = @store.change(saved => {
    attempted = saved.attempt(consent, make_change)
    if attempted is :changed(_) { saved.latest_change = description }
    attempted
  })

  if outcome is :changed(before) { @history.record(before) }
  :blocked(reason) = outcome else return true
  toasts.show("{reason}, so nothing was changed.", kind: :error)
  false
}

// Returns false if there's no earlier version.
pub fn step_back() -> Bool {
  var version = copy @saved
  if not @history.undo(edit version) { return false }
  toasts.show("Undid {@saved.latest_change}.")
  restore(version)
  true
}

// Returns false if there's no later version.
pub fn step_forward() -> Bool {
  var version = copy @saved
  if not @history.redo(edit version) { return false }
  toasts.show("Redid {version.latest_change}.")
  restore(version)
  true
}

fn restore(version: Saved) {
  @store.set(Saved { ..version, swap: version.swap.in_place_of(@swap) })
}
