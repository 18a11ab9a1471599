// A damaged save is mentioned, and its text is kept. A slot would keep one that it couldn't read at
// all, but ours salvage what they can, so that's done here.
import widgets/toasts

// The damaged text that was last mentioned, for each key.
var mentioned = Map<Text, Text>()

pub fn mention(key: Str, warning: Str, is_damaged: fn(Str) -> Bool) {
  text = Storage.get(:unsent, key) else Storage.get(:local, key) else return
  if text == @mentioned.get(key) or not is_damaged(text) { return }
  @mentioned[key] = text
  toasts.show(warning, kind: :warning, duration: 0s)
}

// This comes before a save, which will replace the text. No earlier copy is replaced.
pub fn set_aside(key: Str, is_damaged: fn(Str) -> Bool) {
  text = Storage.get(:unsent, key) else return
  if not is_damaged(text) { return }

  var spare_key = "{key}.unread", copies = 1
  while Storage.get(:unsent, spare_key) is some(kept) and kept != text {
    copies += 1
    spare_key = "{key}.unread.{copies}"
  }

  // If there's no room for a copy, the patch that's about to be saved matters more.
  _ = Storage.set(:unsent, spare_key, text)
}
