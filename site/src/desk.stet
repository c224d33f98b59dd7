// The organizer's work in progress, which is saved in the browser. Every change to it is made here.
import json { Json }
import storage
import worker
import widgets/dialog
import widgets/toasts
import ./example { example_swap }
import ./market { CircleSize }
import ./search { search }
import ./swap { Swap }

data Saved {
  swap: Swap,
  longest: CircleSize = 4,
  needs_search: Bool = false,  // Something has changed that could let a search do better.
}

Saved is Json

live store = storage.slot("swap", Saved { swap: example_swap }, area: :unsent)

pub live swap = @store.value.swap
pub live longest = @store.value.longest
pub live needs_search = @store.value.needs_search

fn change(make_change: pure fn(edit Saved)) { @store.change(make_change) }

pub fn lock(number: Int) { change(saved => saved.swap.set_locked(number, true)) }

pub fn unlock(number: Int) {
  change(saved => {
    saved.swap.set_locked(number, false)
    saved.needs_search = true
  })
}

pub action withdraw(code: Text) {
  skip if running

  if @swap.circle_with(code) is some(number) and @swap.circles[number].is_locked {
    is_sure = await dialog.confirm(
      "Withdraw {code} and dissolve Loop {number}?",
      detail: "This loop is locked. Tell its members not to mail anything for it, and throw away any slips that you've printed for it. The other loops stay as they are.",
      accept: "Withdraw it",
      is_destructive: true,
    )
    if not is_sure { return }
  }

  outcome = @swap.circle_with(code).map(number => ", and Loop {number} is dissolved") else ""
  change(saved => {
    saved.swap.withdraw(code)
    if not outcome.is_empty() { saved.needs_search = true }
  })

  toasts.show("{code} is withdrawn{outcome}.")
}

pub fn set_longest(size: CircleSize) {
  change(saved => {
    saved.longest = size
    saved.needs_search = true
  })

  search_again()
}

pub action search_again() {
  restart if running

  loop {
    before = copy @store.value
    seed = Random.below(1_000_000)

    // A worker keeps the page responsive, but one can't always be loaded, as when she's offline.
    answer = await worker.run(() => search(before.swap, before.longest, seed))
    found = answer else search(before.swap, before.longest, seed)

    // If the organizer has changed something meanwhile, this answers an old question.
    if @store.value != before { continue }
    change(saved => {
      saved.swap.set_proposals(found)
      saved.needs_search = false
    })

    return toasts.show(describe_search(before.swap, @swap))
  }
}

fn describe_search(before: Swap, after: Swap) -> Text {
  added = after.circles.count((number, _) => not before.circles.has(number))
  dropped = before.circles.keys().filter(number => not after.circles.has(number))
  news = if added == 0 {
    "Found no new loops."
  } else {
    "Found {added.with_noun("new loop", "new loops")}."
  }

  if dropped.is_empty() { return news }
  "{news} No longer proposed: {dropped.map(number => "Loop {number}").join(", ")}."
}
