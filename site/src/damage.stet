// A damaged save is mentioned, and its text is kept. A slot would keep one that it couldn't read at
// all, but ours salvage what they can, so that's done here.
import json
import widgets/toasts
import ./rules/logbook { Logbook }
import ./rules/practice

// Each is stored under its name.
pub table Save | warning: Str {
  logbook      | "Some of your logbook couldn't be read."
  practice     | "Some of your practice couldn't be read."
}

var mentioned = Map<Save, Text>()

fn is_damaged(save: Save, text: Str) -> Bool {
  match save {
    :logbook => json.try_decode<Logbook>(text) is none
    :practice => practice.is_damaged(text)
  }
}

pub fn mention() {
  for save in Save.all {
    text = Storage.get(:unsent, save.name) else Storage.get(:local, save.name) else continue
    if text == @mentioned.get(save) or not is_damaged(save, text) { continue }
    @mentioned[save] = text
    toasts.show(save.warning, kind: :warning, duration: 0s)
  }
}

// This comes before a save, which will replace the text. No earlier copy is replaced.
pub fn set_aside(save: Save) {
  text = Storage.get(:unsent, save.name) else return
  if not is_damaged(save, text) { return }
  mention()

  var key = "{save.name}.unread", copies = 1
  while Storage.get(:unsent, key) is some(kept) and kept != text {
    copies += 1
    key = "{save.name}.unread.{copies}"
  }

  // If there's no room for a copy, the patch that's about to be saved matters more.
  _ = Storage.set(:unsent, key, text)
}
