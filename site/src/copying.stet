// Copies something to send to a friend.
import widgets/toasts

// `text` has `link` in it, which is shown if the browser won't copy.
pub fn copy_or_show(text: Str, link: Str, success: Str) {
  if await Clipboard.write(text) {
    toasts.show(success, kind: :success)
  } else {
    toasts.show("This browser wouldn't copy it. The link is {link}", kind: :error, duration: 0s)
  }
}
