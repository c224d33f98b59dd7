// The second half of a double click would undo a toggle, or land on a card that has just moved
// under the pointer.
pub fn is_repeat(click: PointerEvent) -> Bool { click.click_count > 1 }
