// A tab's work that isn't in the browser's storage yet. It's kept apart from what's saved, and
// entered afresh in the newest logbook, so it can't hide or replace another tab's.
import time
import ./comparing { has_patch }
import ./logbook { Logbook }
import ./mixing { Recipe }
import ./numbering { RainbowNumber }
import ./rainbow { Rainbow, Series }
import ./shift { Shift }

// A rainbow as this tab left it.
data Draft { shift: Shift, day: time.Date, is_on_report: Bool }

// The patches that someone would come back to, in the draft's rainbow.
spec fn found_in(logbook: Logbook, number: RainbowNumber, draft: Draft) -> [Recipe] {
  logbook.resume(number, draft.shift.jobs).shift.patches
}

spec fn is_in(found: [Recipe], draft: Draft) -> Bool {
  every gap, patch in draft.shift.patches { has_patch(found, gap, patch) }
}

spec fn is_beaten_at(gap: Int, found: [Recipe], draft: Draft) -> Bool {
  0 <= gap < min(found.size, draft.shift.patches.size)
    and not has_patch(draft.shift.patches, gap, found[gap])
}

// Every saved patch stays. All of the draft's are there too, unless a different one was saved.
spec fn is_merged(draft: Draft, number: RainbowNumber, saved: Logbook, merged: Logbook) -> Bool {
  (was, now) = (found_in(saved, number, draft), found_in(merged, number, draft))
  now.starts_with(was)
    and if any gap in 0..was.size { is_beaten_at(gap, was, draft) } {
      merged.entries.get(number) == saved.entries.get(number)
    } else {
      is_in(now, draft)
    }
}

fn Draft.enter(self, edit logbook: Logbook, number: RainbowNumber) {
  claim is_merged(self, number, old logbook, logbook)
  claim every other: RainbowNumber {
    other == number or logbook.entries.get(other) == (old logbook).entries.get(other)
  }

  logbook.record(number, @shift, @day)
  if not @is_on_report { logbook.move_on(number, @shift) }
}

pub type Unsaved { drafts: Map<Rainbow, Draft> }

pub fn Unsaved.new() -> Unsaved { Unsaved { drafts: Map() } }

pub fn Unsaved.is_empty(self) -> Bool { @drafts.is_empty() }

// Those that have something to save.
pub fn Unsaved.series(self) -> Set<Series> { Set.of(@drafts.map((rainbow, _) => rainbow.series)) }

// The logbook that the tab plays by, and tries to save.
pub fn Unsaved.added_to(self, series: Series, take saved: Logbook) -> Logbook {
  claim every number: RainbowNumber {
    if @drafts.get(Rainbow { series, number }) is some(draft) {
      is_merged(draft, number, saved, result)
    } else {
      result.entries.get(number) == saved.entries.get(number)
    }
  }

  spec before = saved
  var logbook = saved
  for rainbow, draft in @drafts {
    invariant every number: RainbowNumber {
      key = Rainbow { series, number }
      if @drafts.get(key) is some(entered) and not _rest.has(key) {
        is_merged(entered, number, before, logbook)
      } else {
        logbook.entries.get(number) == before.entries.get(number)
      }
    }

    if rainbow.series == series { draft.enter(edit logbook, rainbow.number) }
  }

  logbook
}

// Takes a commit, unless another tab got there first.
pub fn Unsaved.commit(
  edit self,
  rainbow: Rainbow,
  take saved: Logbook,
  shift: Shift,
  day: time.Date,
) -> Bool {
  spec before = (old self).added_to(rainbow.series, old saved)
  spec known = before.resume(rainbow.number, shift.jobs).shift
  claim result
    == (known.patches.size < shift.patches.size
      and every gap, patch in known.patches { has_patch(shift.patches, gap, patch) })
  claim if result { @drafts.get(rainbow)?.shift == shift } else { identical(self, old self) }
  claim every other, draft in old @drafts { other == rainbow or @drafts.get(other) == draft }

  var logbook = @added_to(rainbow.series, saved)
  if not logbook.record(rainbow.number, shift, day) { return false }
  @drafts[rainbow] = Draft { shift, day, is_on_report: true }
  true
}

pub fn Unsaved.move_on(edit self, rainbow: Rainbow, take saved: Logbook, shift: Shift) {
  var logbook = @added_to(rainbow.series, saved)
  entry = copy logbook.entries.get(rainbow.number) else return
  logbook.move_on(rainbow.number, shift)
  if logbook.entries.get(rainbow.number) != entry {
    @drafts[rainbow] = Draft { shift, day: entry.day, is_on_report: false }
  }
}

// An unsaved patch whose gap has a different one saved. Gaps count from 0.
pub data Clash { rainbow: Rainbow, gap: Int }

// Forgets the work that has been saved, and the work that has lost to another tab's.
pub fn Unsaved.settle(edit self, series: Series, saved: Logbook) -> List<Clash> {
  // No patch is forgotten, unless it's been saved or its rainbow is reported.
  claim every rainbow, draft in old @drafts {
    @drafts.get(rainbow) == draft
      or (rainbow.series == series
        and (is_in(found_in(saved, rainbow.number, draft), draft)
          or any clash in result { clash.rainbow == rainbow }))
  }

  // No tab is blamed, unless a different patch has been saved in that gap.
  claim every clash in result {
    clash.rainbow.series == series
      and (old @drafts).get(clash.rainbow) is some(draft)
      and is_beaten_at(clash.gap, found_in(saved, clash.rainbow.number, draft), draft)
  }

  logbook = @added_to(series, saved)
  var clashes = List<Clash>()
  for rainbow, draft in copy @drafts {
    number = rainbow.number
    if rainbow.series != series or logbook.entries.get(number) != saved.entries.get(number) {
      continue
    }

    @drafts.swap_remove(rainbow)
    if saved.first_clash(number, draft.shift) is some(gap) { clashes.push(Clash { rainbow, gap }) }
  }

  clashes
}
