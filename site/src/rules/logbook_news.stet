// How a logbook differs from a tab's own play, when another tab has been on the same rainbow.
part of logbook

// Whether there's a patch here that the shift lacks, as when it's being played in another tab too.
fn Logbook.is_ahead_of(self, number: RainbowNumber, shift: Shift) -> Bool {
  claim result == any gap, patch in saved_patches(self, number) {
    is_patched(saved_patches(self, number), shift.jobs, gap)
      and not has_patch(shift.patches, gap, patch)
  }

  not begins_with(shift.patches, @resume(number, shift.jobs).shift.patches)
}

// The first gap that has one patch here, and a different one in the shift.
pub fn Logbook.first_clash(self, number: RainbowNumber, shift: Shift) -> Int? {
  first_difference(@resume(number, shift.jobs).shift.patches, shift.patches)
}

// What other tabs have done to a rainbow that's open in this one. They've `gone_on` from a patch
// that's up here, or `overruled` a guess that was being made here.
pub type News = nothing | gone_on | overruled

pub fn Logbook.news_for(self, number: RainbowNumber, play: Play) -> News {
  spec patches = saved_patches(self, number)
  spec gap = play.shift.at
  spec is_beaten = is_patched(patches, play.shift.jobs, gap)
    and not has_patch(play.shift.patches, gap, patches[gap])

  // A guess is never dropped without a word, whether it's in the bucket or has just been committed.
  claim if is_beaten { result == :overruled }
  claim if play.phase == :pouring {
    result == if @is_ahead_of(number, play.shift) { :overruled } else { :nothing }
  }

  // Only a new patch cuts the stirring short, or takes away a note that's being read again.
  claim if play.phase is :stirring | :painting or play.is_over {
    (result != :nothing) == @is_ahead_of(number, play.shift)
  }

  saved = @resume(number, play.shift.jobs)
  if @is_ahead_of(number, play.shift) {
    is_kept = play.shift.is_committed() and begins_with(saved.shift.patches, play.shift.patches)
    return if is_kept { :gone_on } else { :overruled }
  }

  has_moved_on = saved.shift.patches.size == play.shift.patches.size and saved.phase != :reviewing
  if has_moved_on and play.is_patch_up() and not play.is_over { :gone_on } else { :nothing }
}
