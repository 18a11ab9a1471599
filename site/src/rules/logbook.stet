// The record of the rainbows in one series that have been worked on, each under its number. The
// storms have a Logbook, and so does each paint's practice.
import json { Json }
import time
import ./comparing { begins_with, first_difference, has_patch }
import ./job { Job }
import ./judging { Score }
import ./mixing { Recipe }
import ./numbering { RainbowNumber }
import ./play { Play }
import ./rainbow { Rainbow, Series }
import ./shift { Shift, can_be_poured }

// These are parts, and not modules, so that they can use what's private here.
part logbook_news, logbook_salvage

pub data Entry {
  patches: List<Recipe>,
  // This is kept so that a list of rainbows needn't make each one up again.
  average: Score,
  day: time.Date,
  // Whether the player has yet to move on from the latest patch.
  is_on_report: Bool = false,
}

pub Entry is Json { omits_defaults = true }

pub type Logbook { pub readonly entries: Map<RainbowNumber, Entry> }
pub Logbook is Json

pub fn Logbook.new() -> Logbook { Logbook { entries: Map() } }

spec fn saved_patches(logbook: Logbook, number: RainbowNumber) -> [Recipe] {
  if logbook.entries.get(number) is some(entry) { entry.patches } else { [] }
}

// Whether a gap has a saved patch that counts. Neither it nor any before it may be damaged.
pub spec fn is_patched(saved: [Recipe], jobs: [Job], gap: Int) -> Bool {
  0 <= gap < min(saved.size, jobs.size) and every i in 0..=gap { can_be_poured(saved[i], jobs[i]) }
}

spec fn was_left_on_report(logbook: Logbook, number: RainbowNumber, jobs: [Job]) -> Bool {
  logbook.entries.get(number) is some(entry)
    and entry.is_on_report
    and is_patched(entry.patches, jobs, entry.patches.size - 1)
}

// The rainbow, as it was left.
pub fn Logbook.resume(self, number: RainbowNumber, jobs: [Job]) -> Play {
  require not jobs.is_empty()
  spec saved = saved_patches(self, number)
  claim identical(result.shift.jobs[..], jobs)
  claim every gap in 0..jobs.size {
    (gap < result.shift.patches.size) == is_patched(saved, jobs, gap)
  }

  claim every gap, patch in result.shift.patches { patch == saved[gap] }
  claim if was_left_on_report(self, number, jobs) {
    result.phase == :reviewing and result.shift.at == saved.size - 1
  } else if result.shift.is_finished() {
    result.phase == :finished
  } else {
    result.phase == :pouring and result.shift.bucket.is_empty()
  }

  entry = @entries.get(number) else return Play(Shift(jobs))
  entry.resume(jobs)
}

pub fn Entry.resume(self, jobs: [Job]) -> Play {
  require not jobs.is_empty()

  is_on_report = @is_on_report and @patches.size <= jobs.size
  Play(Shift(jobs, @patches, is_on_report), is_on_report)
}

// Enters a commit. The first patch to go up in a gap is the one that stays.
pub fn Logbook.record(
  edit self,
  number: RainbowNumber,
  shift: Shift,
  day: time.Date,
) -> ignorable Bool {
  spec was = saved_patches(old self, number)
  spec is_too_late =
    is_patched(was, shift.jobs, shift.patches.size - 1) or (old self).is_ahead_of(number, shift)
  claim every gap, patch in was {
    if is_patched(was, shift.jobs, gap) { saved_patches(self, number).get(gap) == patch }
  }

  // Whatever a tab records, nobody comes back to find a gap open again, or patched differently.
  claim @resume(number, shift.jobs).shift.patches
    .starts_with((old self).resume(number, shift.jobs).shift.patches)

  // Unless another tab got there first, even with the same recipe, all of the shift's are saved.
  claim result == (not shift.patches.is_empty() and not is_too_late)
  claim if not result {
    identical(self, old self)
  } else {
    @entries.get(number) is some(entry)
      and entry.patches.size == shift.patches.size
      and entry.average == judging.average(shift.scores())
      and entry.day == day
      and every gap, patch in entry.patches {
        has_patch(shift.patches, gap, patch)
          and (is_patched(was, shift.jobs, gap) or patch == shift.patches[gap])
      }
  }

  // Whoever leaves now comes back to this patch's report.
  claim if result {
    @resume(number, shift.jobs).phase == :reviewing
      and @resume(number, shift.jobs).shift.at == shift.patches.size - 1
  }

  claim every other: RainbowNumber {
    other == number or @entries.get(other) == (old @entries).get(other)
  }

  saved = @resume(number, shift.jobs).shift.patches
  if saved.size >= shift.patches.size or not begins_with(shift.patches, saved) { return false }
  average = judging.average(shift.scores()) else return false
  patches = saved + shift.patches[saved.size..]
  @entries[number] = Entry { patches, average, day, is_on_report: true }
  true
}

// Enters that the player has moved on from the shift's latest patch.
pub fn Logbook.move_on(edit self, number: RainbowNumber, shift: Shift) {
  spec saved = saved_patches(old self, number)
  spec is_latest = saved.size == shift.patches.size
    and every gap, patch in saved { has_patch(shift.patches, gap, patch) }

  // Nobody comes back to a bucket that they've moved on from, to try out the next gap's paints.
  claim if is_latest { @resume(number, shift.jobs).phase is :pouring | :finished }

  // A tab that's behind can't skip the report of a patch that it hasn't seen.
  claim if not is_latest { identical(self, old self) }

  // No patch, average or day is changed, and nor is any other rainbow.
  claim every any_number: RainbowNumber {
    if any_number == number and is_latest and (old @entries).get(number) is some(was) {
      @entries.get(number) == Entry { ..was, is_on_report: false }
    } else {
      @entries.get(any_number) == (old @entries).get(any_number)
    }
  }

  if edit @entries.get(number) is some(entry) {
    if entry.patches.size == shift.patches.size and begins_with(shift.patches, entry.patches) {
      entry.is_on_report = false
    }
  }
}
