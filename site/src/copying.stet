import widgets/toasts

// Returns false if the browser refuses.
pub fn copy_message(message: Str) -> ignorable Bool {
  is_copied = await Clipboard.write(message)
  if is_copied {
    toasts.show("The message is copied.", kind: :success)
  } else {
    toasts.show("This browser wouldn't copy the message.", kind: :error)
  }

  is_copied
}
