// This tab's commits and moves on, on their way to the browser's storage. Each stays unsaved until
// it's been read back from there.
import time
import ./other_tab
import ./rules/logbook { Logbook }
import ./rules/rainbow { Rainbow, Series }
import ./rules/shift { Shift }
import ./rules/unsaved { Unsaved }
import ./save_warning
import ./saves

var unsaved = Unsaved()

// The logbook that this tab plays by.
pub fn added_to_saved(series: Series) -> Logbook {
  @unsaved.added_to(series, saves.logbook_of(series))
}

// Reads the saves again, and forgets the work that's in them. Work that has lost to another tab's
// is dropped, with a message that names its rainbow unless that's `on_bench`.
pub fn settle(on_bench: Rainbow?) {
  saves.read_again()
  for series in @unsaved.series() {
    for clash in @unsaved.settle(series, saves.logbook_of(series)) {
      other_tab.tell_of_patch(if clash.rainbow == on_bench { :bench } else { :elsewhere(clash) })
    }
  }

  if @unsaved.is_empty() { save_warning.withdraw(:patches) }
}

// Returns false if another tab got there first.
pub fn save_commit(rainbow: Rainbow, shift: Shift, day: time.Date) -> Bool {
  enter_and_save(
    rainbow,
    repeats_warning: true,
    saved => @unsaved.commit(rainbow, saved, shift, day),
  )
}

pub fn save_move_on(rainbow: Rainbow, shift: Shift) {
  enter_and_save(rainbow, repeats_warning: false, saved => @unsaved.move_on(rainbow, saved, shift))
}

// Enters a step against the newest saved logbook, and then tries to save all the work that's
// waiting. Without `repeats_warning`, a warning that's been dismissed doesn't come back.
fn enter_and_save<R: Owned>(
  rainbow: Rainbow,
  repeats_warning: Bool,
  enter: fn(take Logbook) -> R,
) -> R {
  settle(rainbow)
  should_warn = repeats_warning or @unsaved.is_empty()
  outcome = enter(saves.logbook_of(rainbow.series))
  for series in @unsaved.series() {
    saves.write(series, added_to_saved(series))
    settle(rainbow)
  }

  if should_warn and not @unsaved.is_empty() { save_warning.raise(:patches) }
  outcome
}
