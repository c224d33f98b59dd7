// Runs the search in the background, and puts the loops that it finds in the swap.
import worker
import widgets/toasts
import ./desk
import ./search { search }
import ./summary { loop_names }
import ./swap { Swap }

pub action run() {
  restart if running

  loop {
    before = copy desk.saved
    seed = Random.below(1_000_000)

    // A worker keeps the page responsive, but one can't always be loaded, as when she's offline.
    answer = await worker.run(() => search(before.swap, before.longest, seed))
    found = answer else search(before.swap, before.longest, seed)

    // If the organizer has changed something meanwhile, this answers an old question.
    if desk.saved != before { continue }
    desk.change("the search", saved => {
      saved.swap.set_proposals(found)
      saved.needs_search = false
    })

    return toasts.show(describe_search(before.swap, desk.swap))
  }
}

fn describe_search(before: Swap, after: Swap) -> Text {
  added = after.circles.count((number, _) => not before.circles.has(number))
  dropped = before.circles.keys().filter(number => not after.circles.has(number))
  news = if added == 0 {
    "Found no new loops."
  } else {
    "Found {added.with_noun("new loop", "new loops")}."
  }

  if dropped.is_empty() { return news }
  "{news} No longer proposed: {loop_names(dropped)}."
}
