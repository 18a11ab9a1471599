// A damaged logbook is mentioned, and its text is kept. The slot would keep one that it couldn't
// read at all, but it salvages what it can, so that's done here.
import json
import storage
import widgets/toasts
import ./rules/logbook { Logbook }

var mentioned: Text? = none

live other_tabs = storage.watch("logbook", on.outside_change: mention())

fn is_damaged(text: Str) -> Bool { json.try_decode<Logbook>(text) is none }

pub fn mention() {
  text = Storage.get(:unsent, "logbook") else Storage.get(:local, "logbook") else return
  if text == @mentioned or not is_damaged(text) { return }
  @mentioned = text
  toasts.show("Some of your logbook couldn't be read.", kind: :warning, duration: 0s)
}

// This comes before a save, which will replace the text. No earlier copy is replaced.
pub fn set_aside() {
  text = Storage.get(:unsent, "logbook") else return
  if not is_damaged(text) { return }
  mention()

  var key = "logbook.unread", copies = 1
  while Storage.get(:unsent, key) is some(kept) and kept != text {
    copies += 1
    key = "logbook.unread.{copies}"
  }

  // If there's no room for a copy, the patch that's about to be saved matters more.
  _ = Storage.set(:unsent, key, text)
}
