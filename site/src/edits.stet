// Edits to the lists that aren't in use yet. They're saved too, so that a reload doesn't lose them.
import json { Json }
import storage
import widgets/dialog
import widgets/toasts
import ./consent { ask, ask_about_moves, moves_between, no_consent }
import ./desk
import ./lines { without_wishes }
import ./lists { Lists, Wish }
import ./parcels { Parcel }
import ./reading { read_lists }
import ./screens
import ./summary { all_loop_names, locked_numbers, lost_between, numbers_at }
import ./swap { Swap }

data Edits { text: Text? = none }
Edits is Json

live store = storage.slot("draft", Edits {})

pub live text = @store.value.text else desk.swap.lists.text
pub live is_changed = @text != desk.swap.lists.text
pub live reading = read_lists(@text)

// Lists that are in use needn't be kept here too, unless the swap couldn't be saved.
fn save(typed: Str) {
  is_kept_in_swap = typed == desk.swap.lists.text and desk.is_saved
  @store.set(if is_kept_in_swap { Edits {} } else { Edits { text: typed } })
}

pub fn set_text(typed: Str) {
  if typed != @text { save(typed) }
}

pub action discard() {
  skip if running

  if await dialog.confirm(
    "Discard your edits to the lists?",
    accept: "Discard",
    is_destructive: true,
  ) {
    save(desk.swap.lists.text)
  }
}

pub action find_loops() {
  skip if running

  if @reading.error_count() > 0 { return }
  lists = copy @reading.lists
  after = swap_with(lists)
  locked = lost_between(desk.swap, after, :locked)
  asked = lost_between(desk.swap, after, :asked)
  var consent = no_consent
  if not (locked.is_empty() and asked.is_empty()) {
    (title, detail) = dissolving_question(locked, asked)
    consent =
      await ask(copy desk.swap, locked + asked, title, detail, "Use the new lists") else return
  }

  // Another tab may have changed the swap while that question was open.
  moves = moves_between(desk.swap, swap_with(lists))
  if not moves.is_empty() { consent = await ask_about_moves(consent, moves) else return }

  // Another tab may have changed the edits meanwhile, and using these lists would lose that.
  if @text != lists.text {
    return toasts.show("The lists have just been changed in another tab. Try again.", kind: :error)
  }

  if not desk.use_lists(lists, consent) { return }
  save(desk.swap.lists.text)
  screens.show(:loops)
}

fn swap_with(lists: Lists) -> Swap {
  var swap = copy desk.swap
  swap.replace_lists(lists)
  swap
}

// Returns its title and its text, which names every loop however many there are.
fn dissolving_question(locked: [Int], asked: [Int]) -> (Text, Text) {
  var counts = List<Text>(), paragraphs = List<Text>()
  if not locked.is_empty() {
    counts.push(locked.size.with_noun("locked loop", "locked loops"))
    paragraphs.push(
      "These lists change what was agreed in {all_loop_names(locked)}. Tell those members not to mail anything, and throw away their slips."
    )
  }

  if not asked.is_empty() {
    counts.push(asked.size.with_noun("asked loop", "asked loops"))
    paragraphs.push(
      "These lists change what was asked in {all_loop_names(asked)}. Any yeses from those members will be lost, and you'll need to tell them."
    )
  }

  ("Dissolve {counts.join(" and ")}?", paragraphs.join("\n\n"))
}

// A member who says no to a trade no longer accepts it. Taking it off their list dissolves the
// loop, and keeps the search from offering it to them in another.
pub fn decline(parcel: Parcel) {
  Parcel { sender, code, in_return, .. } = parcel
  refused = Wish { given: code, received: in_return }
  if not desk.record_no(refused) {
    return toasts.show("That loop is locked now, so unlock it first.", kind: :error)
  }

  toasts.show("{sender} no longer accepts {in_return} for {code}.")
  follow_no(refused)
}

fn follow_no(wish: Wish) {
  if @is_changed { set_text(without_wishes(@text, [wish])) }

  // The wish is still in the edits, if it's on a line that can't be read.
  if @reading.error_count() > 0 {
    toasts.show("When you mend the lists, check that {wish.given} doesn't accept {wish.received}.")
  }
}

// Edits are left as they are. But a saved draft that only repeats the lists in use isn't an edit,
// and would look like one if it didn't gain the wish too.
pub fn take_up_hint(code: Str, hinted: Str) {
  has_edits = @is_changed
  desk.take_up_hint(code, hinted)
  if not has_edits { set_text(desk.swap.lists.text) }
}

// Undo doesn't add a wish to the edits, since she may have taken it out of them herself.
pub fn undo() {
  before = copy desk.swap.lists
  desk.undo()
  Wish { given, received } = desk.swap.lists.no_leading_to(before) else return
  if @is_changed and not @reading.lists.would_trade(given, received) {
    toasts.show("Your edits to the lists still leave out {received} for {given}. Add it there too.")
  }
}

pub fn redo() {
  before = copy desk.swap.lists
  desk.redo()
  if before.no_leading_to(desk.swap.lists) is some(wish) { follow_no(wish) }
}

pub action start_new_swap() {
  skip if running

  held = locked_numbers(desk.swap) + numbers_at(desk.swap, :asked)
  var consent = no_consent
  if @is_changed or not held.is_empty() or not (desk.is_example or @text.is_empty()) {
    untold = if desk.swap.to_tell.is_empty() { "" } else { " It also empties To tell." }
    consent = await ask(
      copy desk.swap,
      held,
      "Start a new swap?",
      "This clears the lists and every loop, so print your slips first.{untold}",
      "Clear and start",
    ) else return
  }

  if not desk.clear(consent) { return }
  save(desk.swap.lists.text)
  screens.show(:lists)
}
