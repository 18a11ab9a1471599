// The record of the rainbows in one series that have been worked on, each under its number. The
// storms have a Logbook, and so does each paint's practice.
import json { Json }
import time
import ./job { Job }
import ./judging { Score }
import ./mixing { Recipe }
import ./numbering { RainbowNumber }
import ./play { Play }
import ./rainbow { Rainbow, Series }
import ./shift { Shift, can_be_poured }

pub data Entry {
  patches: List<Recipe>,
  // This is kept so that a list of rainbows needn't make each one up again.
  average: Score,
  day: time.Date,
  // Whether the player has yet to move on from the latest patch.
  is_on_report: Bool = false,
}

pub Entry is Json { omits_defaults = true }

pub type Logbook { pub readonly entries: Map<RainbowNumber, Entry> }
pub Logbook is Json

pub fn Logbook.new() -> Logbook { Logbook { entries: Map() } }

spec fn saved_patches(logbook: Logbook, number: RainbowNumber) -> [Recipe] {
  if logbook.entries.get(number) is some(entry) { entry.patches } else { [] }
}

// Whether a gap has a saved patch that counts. Neither it nor any before it may be damaged.
pub spec fn is_patched(saved: [Recipe], jobs: [Job], gap: Int) -> Bool {
  0 <= gap < min(saved.size, jobs.size) and every i in 0..=gap { can_be_poured(saved[i], jobs[i]) }
}

spec fn was_left_on_report(logbook: Logbook, number: RainbowNumber, jobs: [Job]) -> Bool {
  logbook.entries.get(number) is some(entry)
    and entry.is_on_report
    and is_patched(entry.patches, jobs, entry.patches.size - 1)
}

// The rainbow, as it was left.
pub fn Logbook.resume(self, number: RainbowNumber, jobs: [Job]) -> Play {
  require not jobs.is_empty()
  spec saved = saved_patches(self, number)
  claim identical(result.shift.jobs[..], jobs)
  claim every gap in 0..jobs.size {
    (gap < result.shift.patches.size) == is_patched(saved, jobs, gap)
  }

  claim every gap, patch in result.shift.patches { patch == saved[gap] }
  claim if was_left_on_report(self, number, jobs) {
    result.phase == :reviewing and result.shift.at == saved.size - 1
  } else if result.shift.is_finished() {
    result.phase == :finished
  } else {
    result.phase == :pouring and result.shift.bucket.is_empty()
  }

  entry = @entries.get(number) else return Play(Shift(jobs))
  entry.resume(jobs)
}

pub fn Entry.resume(self, jobs: [Job]) -> Play {
  require not jobs.is_empty()

  is_on_report = @is_on_report and @patches.size <= jobs.size
  Play(Shift(jobs, @patches, is_on_report), is_on_report)
}

// The order of pouring never matters, so two patches with the same scoops are the same patch.
pub spec fn has_patch(patches: [Recipe], gap: Int, patch: Recipe) -> Bool {
  patches.get(gap) is some(own) and is_permutation(patch, own)
}

fn has_same_scoops(patch: Recipe, other: Recipe) -> Bool {
  claim result == is_permutation(patch, other)

  patch.sorted_by(scoop => Int(scoop)) == other.sorted_by(scoop => Int(scoop))
}

// The first gap that both have patched, and not alike.
fn first_difference(patches: [Recipe], others: [Recipe]) -> Int? {
  spec shared = min(patches.size, others.size)
  claim every gap in 0..(result else shared) { has_patch(others, gap, patches[gap]) }
  claim if result is some(gap) {
    0 <= gap < shared and not has_patch(others, gap, patches[gap])
  }

  for gap in 0..min(patches.size, others.size) {
    if not has_same_scoops(patches[gap], others[gap]) { return gap }
  }

  none
}

fn begins_with(patches: [Recipe], first: [Recipe]) -> Bool {
  claim result == every gap, patch in first { has_patch(patches, gap, patch) }

  first.size <= patches.size and first_difference(first, patches) is none
}

// Whether there's a patch here that the shift lacks, as when it's being played in another tab too.
fn Logbook.is_ahead_of(self, number: RainbowNumber, shift: Shift) -> Bool {
  claim result == any gap, patch in saved_patches(self, number) {
    is_patched(saved_patches(self, number), shift.jobs, gap)
      and not has_patch(shift.patches, gap, patch)
  }

  not begins_with(shift.patches, @resume(number, shift.jobs).shift.patches)
}

// The first gap that has one patch here, and a different one in the shift.
pub fn Logbook.first_clash(self, number: RainbowNumber, shift: Shift) -> Int? {
  first_difference(@resume(number, shift.jobs).shift.patches, shift.patches)
}

// Enters a commit. The first patch to go up in a gap is the one that stays.
pub fn Logbook.record(
  edit self,
  number: RainbowNumber,
  shift: Shift,
  day: time.Date,
) -> ignorable Bool {
  spec was = saved_patches(old self, number)
  spec is_too_late =
    is_patched(was, shift.jobs, shift.patches.size - 1) or (old self).is_ahead_of(number, shift)
  claim every gap, patch in was {
    if is_patched(was, shift.jobs, gap) { saved_patches(self, number).get(gap) == patch }
  }

  // Whatever a tab records, nobody comes back to find a gap open again, or patched differently.
  claim @resume(number, shift.jobs).shift.patches
    .starts_with((old self).resume(number, shift.jobs).shift.patches)

  // Unless another tab got there first, even with the same recipe, all of the shift's are saved.
  claim result == (not shift.patches.is_empty() and not is_too_late)
  claim if not result {
    identical(self, old self)
  } else {
    @entries.get(number) is some(entry)
      and entry.patches.size == shift.patches.size
      and entry.average == judging.average(shift.scores())
      and entry.day == day
      and every gap, patch in entry.patches {
        has_patch(shift.patches, gap, patch)
          and (is_patched(was, shift.jobs, gap) or patch == shift.patches[gap])
      }
  }

  // Whoever leaves now comes back to this patch's report.
  claim if result {
    @resume(number, shift.jobs).phase == :reviewing
      and @resume(number, shift.jobs).shift.at == shift.patches.size - 1
  }

  claim every other: RainbowNumber {
    other == number or @entries.get(other) == (old @entries).get(other)
  }

  saved = @resume(number, shift.jobs).shift.patches
  if saved.size >= shift.patches.size or not begins_with(shift.patches, saved) { return false }
  average = judging.average(shift.scores()) else return false
  patches = saved + shift.patches[saved.size..]
  @entries[number] = Entry { patches, average, day, is_on_report: true }
  true
}

// Enters that the player has moved on from the shift's latest patch.
pub fn Logbook.move_on(edit self, number: RainbowNumber, shift: Shift) {
  spec saved = saved_patches(old self, number)
  spec is_latest = saved.size == shift.patches.size
    and every gap, patch in saved { has_patch(shift.patches, gap, patch) }

  // Nobody comes back to a bucket that they've moved on from, to try out the next gap's paints.
  claim if is_latest { @resume(number, shift.jobs).phase is :pouring | :finished }

  // A tab that's behind can't skip the report of a patch that it hasn't seen.
  claim if not is_latest { identical(self, old self) }

  // No patch, average or day is changed, and nor is any other rainbow.
  claim every any_number: RainbowNumber {
    if any_number == number and is_latest and (old @entries).get(number) is some(was) {
      @entries.get(number) == Entry { ..was, is_on_report: false }
    } else {
      @entries.get(any_number) == (old @entries).get(any_number)
    }
  }

  if edit @entries.get(number) is some(entry) {
    if entry.patches.size == shift.patches.size and begins_with(shift.patches, entry.patches) {
      entry.is_on_report = false
    }
  }
}

// What other tabs have done to a rainbow that's open in this one. They've `gone_on` from a patch
// that's up here, or `overruled` a guess that was being made here.
pub type News = nothing | gone_on | overruled

pub fn Logbook.news_for(self, number: RainbowNumber, play: Play) -> News {
  spec patches = saved_patches(self, number)
  spec gap = play.shift.at
  spec is_beaten = is_patched(patches, play.shift.jobs, gap)
    and not has_patch(play.shift.patches, gap, patches[gap])

  // A guess is never dropped without a word, whether it's in the bucket or has just been committed.
  claim if is_beaten { result == :overruled }
  claim if play.phase == :pouring {
    result == if @is_ahead_of(number, play.shift) { :overruled } else { :nothing }
  }

  // Only a new patch cuts the stirring short, or takes away a note that's being read again.
  claim if play.phase is :stirring | :painting or play.is_over {
    (result != :nothing) == @is_ahead_of(number, play.shift)
  }

  saved = @resume(number, play.shift.jobs)
  if @is_ahead_of(number, play.shift) {
    is_kept = play.shift.is_committed() and begins_with(saved.shift.patches, play.shift.patches)
    return if is_kept { :gone_on } else { :overruled }
  }

  has_moved_on = saved.shift.patches.size == play.shift.patches.size and saved.phase != :reviewing
  if has_moved_on and play.is_patch_up() and not play.is_over { :gone_on } else { :nothing }
}

// A saved logbook, with its entries left unread.
data UnreadLogbook is Json { entries: List<json.RawJson> }

// Reads a saved logbook an entry at a time, so that damage to one doesn't lose the others.
pub fn salvage(text: Str) -> Logbook {
  unread = json.try_decode<UnreadLogbook>(text) else return Logbook()
  readable = unread.entries.filter_map(raw => json.try_decode<(RainbowNumber, Entry)>(raw.text()))
  from_readable(:storms, readable)
}

// Makes a logbook of the entries that could be read from a save.
pub fn from_readable(series: Series, readable: [(RainbowNumber, Entry)]) -> Logbook {
  // No rainbow that can be read is lost, and none is made up.
  claim every numbered in readable { result.entries.has(numbered.0) }
  claim every number, entry in result.entries { readable.has((number, entry)) }

  var entries = Map<RainbowNumber, Entry>()
  for (number, entry) in readable {
    // If a number comes twice, one of the two has been damaged.
    if not entries.has(number) or could_belong_to(entry, Rainbow { series, number }) {
      entries[number] = entry
    }
  }

  Logbook { entries }
}

fn could_belong_to(entry: Entry, rainbow: Rainbow) -> Bool {
  shift = Shift(rainbow.jobs(), entry.patches)
  shift.patches == entry.patches and judging.average(shift.scores()) == entry.average
}

pub fn is_damaged(text: Str) -> Bool { json.try_decode<Logbook>(text) is none }
