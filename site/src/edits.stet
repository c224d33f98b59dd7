// Edits to the lists that aren't in use yet. They're saved too, so that a reload doesn't lose them.
import json { Json }
import storage
import widgets/toasts
import ./desk
import ./lines { without_wishes }
import ./lists { Wish }
import ./reading { read_lists }

data Edits { text: Text? = none }
Edits is Json

// Browsers have the edits under this key, so it can't be renamed.
live store = storage.slot("draft", Edits {})

pub live text = @store.value.text else desk.swap.lists.text
pub live is_changed = @text != desk.swap.lists.text
pub live reading = read_lists(@text)

// Lists that are in use needn't be kept here too, unless the swap couldn't be saved.
fn save(typed: Str) {
  is_kept_in_swap = typed == desk.swap.lists.text and desk.is_saved
  @store.set(if is_kept_in_swap { Edits {} } else { Edits { text: typed } })
}

pub fn set_text(typed: Str) {
  if typed != @text { save(typed) }
}

// Goes back to the text of the lists that are in use.
pub fn reset() { save(desk.swap.lists.text) }

pub fn remove_wish(wish: Wish) {
  if @is_changed { set_text(without_wishes(@text, [wish])) }

  // The wish is still in the edits, if it's on a line that can't be read.
  if @reading.error_count() > 0 {
    toasts.show("When you mend the lists, check that {wish.given} doesn't accept {wish.received}.")
  }
}

pub fn warn_if_lacking(wish: Wish) {
  Wish { given, received } = wish
  if @is_changed and not @reading.lists.would_trade(given, received) {
    toasts.show("Your edits to the lists still leave out {received} for {given}. Add it there too.")
  }
}
