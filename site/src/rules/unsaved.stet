// A tab's work that isn't in the browser's storage yet. It's kept apart from what's saved, and
// entered afresh in the newest logbook, so it can't hide or replace another tab's.
import time
import ./logbook { Logbook }
import ./rainbow { Rainbow, Series }
import ./shift { Shift }
import ./storm { StormNumber }

// A rainbow as this tab left it.
data Draft { shift: Shift, day: time.Date, is_on_report: Bool }

fn Draft.enter(self, edit logbook: Logbook, number: StormNumber) {
  logbook.record(number, @shift, @day)
  if not @is_on_report { logbook.move_on(number, @shift) }
}

pub type Unsaved { drafts: Map<Rainbow, Draft> }

pub fn Unsaved.new() -> Unsaved { Unsaved { drafts: Map() } }

pub fn Unsaved.is_empty(self) -> Bool { @drafts.is_empty() }

// Those that have something to save.
pub fn Unsaved.series(self) -> Set<Series> { Set.of(@drafts.map((rainbow, _) => rainbow.series)) }

// The logbook that the tab plays by, and tries to save.
pub fn Unsaved.added_to(self, series: Series, take saved: Logbook) -> Logbook {
  var logbook = saved
  for rainbow, draft in @drafts {
    if rainbow.series == series { draft.enter(edit logbook, rainbow.number) }
  }

  logbook
}

// Takes a commit, unless another tab got there first.
pub fn Unsaved.commit(
  edit self,
  rainbow: Rainbow,
  take saved: Logbook,
  shift: Shift,
  day: time.Date,
) -> Bool {
  var logbook = @added_to(rainbow.series, saved)
  if not logbook.record(rainbow.number, shift, day) { return false }
  @drafts[rainbow] = Draft { shift, day, is_on_report: true }
  true
}

pub fn Unsaved.move_on(edit self, rainbow: Rainbow, take saved: Logbook, shift: Shift) {
  var logbook = @added_to(rainbow.series, saved)
  entry = copy logbook.entries.get(rainbow.number) else return
  logbook.move_on(rainbow.number, shift)
  if logbook.entries.get(rainbow.number) != entry {
    @drafts[rainbow] = Draft { shift, day: entry.day, is_on_report: false }
  }
}

// An unsaved patch whose gap has a different one saved. Gaps count from 0.
pub data Clash { rainbow: Rainbow, gap: Int }

// Forgets the work that has been saved, and the work that has lost to another tab's.
pub fn Unsaved.settle(edit self, series: Series, saved: Logbook) -> List<Clash> {
  logbook = @added_to(series, saved)
  var clashes = List<Clash>()
  for rainbow, draft in copy @drafts {
    number = rainbow.number
    if rainbow.series != series or logbook.entries.get(number) != saved.entries.get(number) {
      continue
    }

    @drafts.swap_remove(rainbow)
    if saved.first_clash(number, draft.shift) is some(gap) { clashes.push(Clash { rainbow, gap }) }
  }

  clashes
}
