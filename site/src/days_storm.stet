// The storm that a tab has at the plain address. That's today's, unless the tab has committed in an
// earlier day's and has yet to see it whole. Its number is kept in the tab's session storage.
import ./address
import ./calendar
import ./rules/bands { Band }
import ./rules/rainbow { Rainbow }
import ./rules/storm { StormNumber }
import ./saves

const key = "days-storm"

// This doesn't follow the clock, so that midnight can't take a storm away from someone.
pub var rainbow = Rainbow.after_storm(kept_storm() else calendar.todays_storm())

live is_at_plain_address = address.rainbow is none
var opened_at_plain_address = @is_at_plain_address

// Keeps the day's storm over a reload, if that's where the commit was. A tab that has only come to
// it by a link has no day's storm to keep.
pub fn keep_after_commit_in(patched: Rainbow) {
  if patched == @rainbow and (@opened_at_plain_address or @is_at_plain_address) {
    _ = Storage.set(:session, key, "{patched.number}")
  }
}

// Once the day's storm has been seen whole, a reload gives today's.
pub fn forget_after_finishing(finished: Rainbow) {
  if finished == @rainbow { _ = Storage.set(:session, key, none) }
}

fn kept_storm() -> StormNumber? {
  number = try StormNumber.of(try (try Storage.get(:session, key)).to_int())
  if was_finished_elsewhere(number) { none } else { number }
}

// Another tab can't clear this one's session storage, so the logbook has to tell. This goes by the
// entry alone, as the logbook's "7 of 7" does. To resume the storm would mean making up its jobs as
// the page opens, when it may not be the one to play.
fn was_finished_elsewhere(number: StormNumber) -> Bool {
  entry = saves.storms.entries.get(number) else return false
  entry.patches.size >= Band.all.size and not entry.is_on_report
}
