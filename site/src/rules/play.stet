// A shift, and how far the job on its bench has got.
import ./judging { Score }
import ./pigments { Pigment }
import ./shift { Shift, can_be_poured }

// What happens to each job, in order, and then the end of the day.
pub type Phase = pouring | stirring | painting | reviewing | tinkering | finished

pub type Play {
  pub readonly shift: Shift,
  pub readonly phase: Phase,
  // Whether the whole rainbow has been seen, so that any report now is being read again.
  pub readonly is_over: Bool = false,
}
  // Every later phase comes only after a commit, and a gap that has its patch is never poured for.
  claim (@phase == :pouring) == (@shift.at == @shift.patches.size)
  claim if @phase == :finished { @shift.patches.size == @shift.jobs.size }
  // What's stirred, put up and reported on is the patch, and not something that was poured since.
  claim if @phase is :stirring | :painting | :reviewing {
    @shift.bucket == @shift.patches[@shift.at]
  }
  claim if @phase is :stirring | :painting { @shift.at == @shift.patches.size - 1 }
  claim every method { identical(@shift.jobs, old @shift.jobs) }
  claim every method { @shift.at >= old @shift.at or @shift.is_finished() }
  claim every method except [commit] { @shift.patches == old @shift.patches }

pub fn Play.new(take shift: Shift, is_on_report: Bool = false) -> Play {
  proved require if shift.is_committed() {
    if is_on_report { shift.bucket == shift.patches[shift.at] } else { shift.is_finished() }
  }

  claim identical(result.shift, shift)
  claim if shift.is_committed() {
    result.phase == if is_on_report { :reviewing } else { :finished }
  }

  if not shift.is_committed() { return Play { shift, phase: :pouring } }
  if is_on_report { return Play { shift, phase: :reviewing } }
  Play { shift, phase: :finished, is_over: true }
}

pub fn Play.can_pour(self) -> Bool { @phase == :pouring or @phase == :tinkering }

pub fn Play.is_revealing(self) -> Bool { @phase == :stirring or @phase == :painting }

pub fn Play.is_patch_up(self) -> Bool { @shift.is_committed() and not @is_revealing() }

// A score is held back until its patch is up.
pub fn Play.scores(self) -> List<Score> {
  claim result.size == @shift.patches.size - (if @phase is :stirring | :painting { 1 } else { 0 })
  claim every i in 0..result.size { result[i] == @shift.jobs[i].score(@shift.patches[i]) }

  @shift.scores()[..if @is_revealing() { @shift.at } else { @shift.patches.size }]
}

pub fn Play.pour(edit self, pigment: Pigment) -> ignorable Bool {
  claim result
    == (@phase is :pouring | :tinkering
      and can_be_poured(old @shift.bucket + [pigment], @shift.jobs[@shift.at]))
  claim @shift.bucket == if result { old @shift.bucket + [pigment] } else { old @shift.bucket }

  @can_pour() and @shift.pour(pigment)
}

pub fn Play.take_back(edit self, pigment: Pigment) {
  claim if @phase is :pouring | :tinkering and (old @shift.bucket).has(pigment) {
    is_permutation(@shift.bucket + [pigment], old @shift.bucket)
  } else {
    @shift.bucket == old @shift.bucket
  }

  if @can_pour() { @shift.take_back(pigment) }
}

pub fn Play.empty_bucket(edit self) {
  claim if @phase is :pouring | :tinkering {
    @shift.bucket.is_empty()
  } else {
    identical(self, old self)
  }

  if @can_pour() { @shift.empty_bucket() }
}

pub fn Play.commit(edit self) -> ignorable Bool {
  claim result == (old @phase == :pouring and not (old @shift.bucket).is_empty())
  claim if result {
    @phase == :stirring and @shift.patches == old @shift.patches + [old @shift.bucket]
  } else {
    identical(self, old self)
  }

  if not @shift.commit() { return false }
  @phase = :stirring
  true
}

// Ends the stirring, or the painting that follows it.
pub fn Play.finish_step(edit self) {
  match @phase {
    :stirring => @phase = :painting
    :painting => @phase = :reviewing
    else => {}
  }
}

// Once the patch is up, its bucket can be played with.
pub fn Play.tinker(edit self) {
  if @phase == :reviewing { @phase = :tinkering }
}

pub fn Play.review(edit self, index: Int) {
  if @is_patch_up() and @shift.revisit(index) { @phase = :reviewing }
}

pub fn Play.move_on(edit self) -> ignorable Bool {
  claim result == (old @phase is :reviewing | :tinkering | :finished)

  // Nobody is stranded at a patch that's up.
  claim if old @phase is :reviewing | :tinkering { @phase is :pouring | :finished }

  if not @is_patch_up() { return false }
  @shift.next_job()
  @is_over = @shift.is_finished()
  @phase = if @is_over { :finished } else { :pouring }
  true
}
