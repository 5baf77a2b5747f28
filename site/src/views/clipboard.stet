import widgets/toasts

// `what` names the text in the notice, as in "job 3".
pub action copy_text(text: Text, what: Text) {
  overlap if running

  if await Clipboard.write(text) {
    toasts.show("Copied {what}.", kind: :success)
  } else {
    toasts.show("This browser wouldn't copy {what}.", kind: :error)
  }
}
