// The record of every storm that's been worked on, which is kept in the browser.
import json { Json }
import time
import ./job { Job }
import ./judging { Score }
import ./mixing { Recipe }
import ./shift { Shift, can_be_poured }
import ./storm { StormNumber }

// The average is kept so that a list of storms needn't make each one up again.
pub data Entry { patches: List<Recipe>, average: Score, day: time.Date }
pub Entry is Json

pub type Logbook { pub readonly entries: Map<StormNumber, Entry> }
pub Logbook is Json

pub fn Logbook.new() -> Logbook { Logbook { entries: Map() } }

spec fn saved_patches(logbook: Logbook, storm: StormNumber) -> [Recipe] {
  if logbook.entries.get(storm) is some(entry) { entry.patches } else { [] }
}

// Whether a gap has a saved patch that counts. Neither it nor any before it may be damaged.
spec fn is_patched(saved: [Recipe], jobs: [Job], gap: Int) -> Bool {
  0 <= gap < min(saved.size, jobs.size) and every i in 0..=gap { can_be_poured(saved[i], jobs[i]) }
}

// The storm's shift, as it was left.
pub fn Logbook.resume(self, storm: StormNumber, jobs: [Job]) -> Shift {
  require not jobs.is_empty()
  spec saved = saved_patches(self, storm)
  claim identical(result.jobs[..], jobs)
  claim every gap in 0..jobs.size { (gap < result.patches.size) == is_patched(saved, jobs, gap) }
  claim every gap, patch in result.patches { patch == saved[gap] }

  if @entries.get(storm) is some(entry) { Shift(jobs, entry.patches) } else { Shift(jobs) }
}

// Whether there's a patch here that the shift lacks, as when it's being played in another tab too.
pub fn Logbook.is_ahead_of(self, storm: StormNumber, shift: Shift) -> Bool {
  claim result == any gap, patch in saved_patches(self, storm) {
    is_patched(saved_patches(self, storm), shift.jobs, gap) and shift.patches.get(gap) != patch
  }

  saved = @resume(storm, shift.jobs).patches
  saved.size > shift.patches.size or saved != shift.patches[..saved.size]
}

// The first patch to go up in a gap is the one that stays.
pub fn Logbook.record(edit self, storm: StormNumber, shift: Shift, day: time.Date) {
  spec was = saved_patches(old self, storm)
  claim every gap, patch in was {
    if is_patched(was, shift.jobs, gap) { saved_patches(self, storm).get(gap) == patch }
  }

  // Whatever a tab records, nobody comes back to find a gap open again, or patched differently.
  claim @resume(storm, shift.jobs).patches.starts_with((old self).resume(storm, shift.jobs).patches)

  // Unless that would replace a patch, all of the shift's are saved.
  claim if shift.patches.is_empty() or (old self).is_ahead_of(storm, shift) {
    identical(self, old self)
  } else {
    @entries.get(storm) is some(entry)
      and entry.patches == shift.patches
      and entry.average == judging.average(shift.scores())
      and entry.day == day
  }

  claim every other: StormNumber {
    other == storm or @entries.get(other) == (old @entries).get(other)
  }

  if @is_ahead_of(storm, shift) { return }
  average = judging.average(shift.scores()) else return
  @entries[storm] = Entry { patches: shift.patches, average, day }
}
