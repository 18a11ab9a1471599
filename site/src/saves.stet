// The logbooks that are in the browser's storage. The storms have one save, and the rounds another.
import json { Json }
import storage
import ./damage
import ./rules/logbook { Logbook, salvage }
import ./rules/practice { Practice }
import ./rules/rainbow { Series }

const storms_key = "logbook"
const rounds_key = "practice"

table Save | key: Str   | damage_warning: Str {
  storms   | storms_key | "Some of your logbook couldn't be read."
  rounds   | rounds_key | "Some of your practice couldn't be read."
}

fn Save.is_damaged(self, text: Str) -> Bool {
  match self {
    :storms => logbook.is_damaged(text)
    :rounds => practice.is_damaged(text)
  }
}

// `:unsent` is the area that outlasts a killed browser. A logbook that an earlier build kept in the
// usual area stands in until the first save, which carries it over.
live earlier = storage.slot(storms_key, Logbook(), from_text: read_saved)

// Each slot is made here, with a constant for its key, or Stet couldn't check that old saves still
// open.
live storms_slot = storage.slot(
  storms_key,
  @earlier.value,
  from_text: read_saved,
  area: :unsent,
  shows_notice: false,
)

live rounds_slot = storage.slot(
  rounds_key,
  Practice(),
  from_text: read_rounds,
  to_text: Practice.text,
  area: :unsent,
  shows_notice: false,
)

// A slot's reader has to give an optional, though `salvage` always gives something. These two are
// also the only callers that app.stet allows it, so no other text can be turned into patches.
fn read_saved(text: Str) -> Logbook? { salvage(text) }

fn read_rounds(text: Str) -> Practice? { practice.salvage(text) }

live storms_text = stored_text(:storms)
live rounds_text = stored_text(:rounds)

// Follows the text that a slot is kept as, and looks after any damage to it.
helper stored_text(save: Save) {
  pub var latest: Text? = none

  // Nothing reads this, but it has to stay. It hears other tabs when the slot has stopped, and
  // hears of damage that leaves the slot's value as it was.
  live watcher = storage.watch(save.key, on.outside_change: read_again())

  pub fn refresh() {
    @latest = Storage.get(:unsent, save.key)
    damage.mention(save.key, save.damage_warning, text => save.is_damaged(text))
  }

  pub fn keep_if_damaged() { damage.set_aside(save.key, text => save.is_damaged(text)) }
}

pub live storms = as_stored(@storms_slot, @storms_text, read_saved) else @earlier.value
pub live rounds = as_stored(@rounds_slot, @rounds_text, read_rounds) else Practice()

// A slot whose save has failed holds on to what it couldn't save, and stops hearing other tabs.
// Until it next saves, this goes by the stored text instead.
fn as_stored<T: Json + Copy + Owned>(
  slot: storage.slot<T>,
  text: stored_text,
  read: fn(Str) -> T?,
) -> T? {
  if slot.has_failed { read(try text.latest) } else { slot.value }
}

// A tab that was asleep may have missed another's save.
pub fn read_again() {
  @storms_slot.read_again()
  @rounds_slot.read_again()
  @storms_text.refresh()
  @rounds_text.refresh()
}

pub fn logbook_of(series: Series) -> Logbook {
  match series {
    :storms => @storms
    :practice(paint) => @rounds.logbook(paint)
  }
}

// Tries to replace one series' logbook. Read again beforehand, and afterward to see if it worked.
pub fn write(series: Series, logbook: Logbook) {
  match series {
    :storms => {
      @storms_text.keep_if_damaged()
      @storms_slot.set(logbook)
    }
    :practice(paint) => {
      @rounds_text.keep_if_damaged()
      var changed = copy @rounds
      changed.set_logbook(paint, logbook)
      @rounds_slot.set(changed)
    }
  }
}
