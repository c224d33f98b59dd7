// Edits to the lists that aren't in use yet. They're saved too, so that a reload doesn't lose them.
import json { Json }
import storage
import widgets/dialog
import widgets/toasts
import ./desk
import ./lines { without_wish }
import ./parcels { Parcel }
import ./reading { read_lists }
import ./screens
import ./summary { loop_names, locks_broken_by }

data Edits { text: Text? = none }
Edits is Json

live edits = storage.slot("draft", Edits {})

pub live text = @edits.value.text else desk.swap.lists.text
pub live is_changed = @text != desk.swap.lists.text
pub live reading = read_lists(@text)

pub fn set_text(typed: Str) {
  if typed == @text { return }
  @edits.set(if typed == desk.swap.lists.text { Edits {} } else { Edits { text: typed } })
}

pub action discard() {
  skip if running

  if await dialog.confirm(
    "Discard your edits to the lists?",
    accept: "Discard",
    is_destructive: true,
  ) {
    @edits.set(Edits {})
  }
}

pub action find_loops() {
  skip if running

  if @reading.error_count() > 0 { return }
  lists = copy @reading.lists
  broken = locks_broken_by(desk.swap, lists)
  if not broken.is_empty() {
    is_sure = await dialog.confirm(
      "Dissolve {broken.size.with_noun("locked loop", "locked loops")}?",
      detail: "These lists change what was agreed in {loop_names(broken)}. Tell those members not to mail anything, and throw away their slips.",
      accept: "Use the new lists",
      is_destructive: true,
    )
    if not is_sure { return }
  }

  desk.use_lists(lists)
  @edits.set(Edits {})
  screens.show(:loops)
}

// A member who says no to a trade no longer accepts it. Taking it off their list dissolves the
// loop, and keeps the search from offering it to them in another.
pub fn decline(parcel: Parcel) {
  Parcel { sender, code, in_return, .. } = parcel
  if not desk.decline(code, in_return) {
    return toasts.show("That loop is locked now, so unlock it first.", kind: :error)
  }

  if @is_changed { set_text(without_wish(@text, code, in_return)) }
  toasts.show("{sender} no longer accepts {in_return} for {code}.")

  // The wish would come back with the mending, if it's on a line that can't be read.
  if @reading.error_count() > 0 {
    toasts.show("When you mend the lists, check that {code} doesn't accept {in_return}.")
  }
}

pub action start_new_swap() {
  skip if running

  if @is_changed or not (desk.is_example or @text.is_empty()) {
    is_sure = await dialog.confirm(
      "Start a new swap?",
      detail: "This clears the lists and every loop, so print your slips first.",
      accept: "Clear and start",
      is_destructive: true,
    )
    if not is_sure { return }
  }

  desk.clear()
  @edits.set(Edits {})
  screens.show(:lists)
}
