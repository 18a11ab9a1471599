// The logbooks that are in the browser's storage.
import storage
import ./damage
import ./rules/logbook { Logbook, salvage }
import ./rules/practice { Practice }
import ./rules/rainbow { Series }

// `:unsent` is the area that outlasts a killed browser. A logbook that an earlier build kept in the
// usual area stands in until the first save, which carries it over.
live earlier = storage.slot("logbook", Logbook(), from_text: read_saved)

live storms_slot =
  storage.slot("logbook", @earlier.value, from_text: read_saved, area: :unsent, shows_notice: false)

live rounds_slot = storage.slot(
  "practice",
  Practice(),
  from_text: read_rounds,
  to_text: Practice.text,
  area: :unsent,
  shows_notice: false,
)

fn read_saved(text: Str) -> Logbook? { salvage(text) }

fn read_rounds(text: Str) -> Practice? { practice.salvage(text) }

// A slot whose save has failed holds on to what it couldn't save, and stops hearing other tabs.
// Until it next saves, these go by the stored text instead.
pub live storms = if @storms_slot.has_failed {
  (if @storms_text is some(text) { read_saved(text) } else { none }) else @earlier.value
} else {
  @storms_slot.value
}

pub live rounds = if @rounds_slot.has_failed {
  read_rounds(@rounds_text else "") else Practice()
} else {
  @rounds_slot.value
}

var storms_text: Text? = none
var rounds_text: Text? = none

live storms_elsewhere = storage.watch("logbook", on.outside_change: read_again())
live rounds_elsewhere = storage.watch("practice", on.outside_change: read_again())

// A tab that was asleep may have missed another's save.
pub fn read_again() {
  @storms_slot.read_again()
  @rounds_slot.read_again()
  @storms_text = Storage.get(:unsent, "logbook")
  @rounds_text = Storage.get(:unsent, "practice")
  damage.mention()
}

pub fn logbook_of(series: Series) -> Logbook {
  match series {
    :storms => @storms
    :practice(paint) => @rounds.logbook(paint)
  }
}

// Tries to replace one series' logbook. Read again beforehand, and afterward to see if it worked.
pub fn write(series: Series, logbook: Logbook) {
  match series {
    :storms => {
      damage.set_aside(:logbook)
      @storms_slot.set(logbook)
    }
    :practice(paint) => {
      damage.set_aside(:practice)
      var changed = copy @rounds
      changed.enter(paint, it => it = logbook)
      @rounds_slot.set(changed)
    }
  }
}
