// The record of every storm that's been worked on, which is kept in the browser.
import json { Json }
import time
import ./job { Job }
import ./judging { Score }
import ./mixing { Recipe }
import ./shift { Shift }
import ./storm { StormNumber }

// The average is kept so that a list of storms needn't make each one up again.
pub data Entry { patches: List<Recipe>, average: Score, day: time.Date }
pub Entry is Json

pub type Logbook { pub readonly entries: Map<StormNumber, Entry> }
pub Logbook is Json

pub fn Logbook.new() -> Logbook { Logbook { entries: Map() } }

// The storm's shift, as it was left.
pub fn Logbook.resume(self, storm: StormNumber, jobs: [Job]) -> Shift {
  require not jobs.is_empty()

  if @entries.get(storm) is some(entry) { Shift(jobs, entry.patches) } else { Shift(jobs) }
}

// Whether there's a patch here that the shift lacks, as when it's being played in another tab too.
pub fn Logbook.is_ahead_of(self, storm: StormNumber, shift: Shift) -> Bool {
  saved = @resume(storm, shift.jobs).patches
  saved.size > shift.patches.size or saved != shift.patches[..saved.size]
}

// The first patch to go up in a gap is the one that stays.
pub fn Logbook.record(edit self, storm: StormNumber, shift: Shift, day: time.Date) {
  claim every other, entry in old @entries { other == storm or @entries.get(other) == entry }

  if @is_ahead_of(storm, shift) { return }
  average = judging.average(shift.scores()) else return
  @entries[storm] = Entry { patches: shift.patches, average, day }
}
