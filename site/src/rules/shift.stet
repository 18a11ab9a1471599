// The crew's work on one rainbow: the patches that are up, and the bucket that's being filled.
import colors { Color }
import ./job { Job, longest_recipe }
import ./judging { Score }
import ./mixing { Recipe, mix }
import ./pigments { Pigment }

// There's always room to double the best recipe.
pub const bucket_size = 2 * longest_recipe

pub fn fits(scoops: [Pigment], job: Job) -> Bool {
  scoops.size <= bucket_size and scoops.all(scoop => job.cans.has(scoop))
}

// What the claims mean by fitting. It's apart from `fits`, so that a slip there can't change them.
pub spec fn can_be_poured(scoops: [Pigment], job: Job) -> Bool {
  scoops.size <= 16 and every scoop in scoops { job.cans.has(scoop) }
}

// Nobody is set a gap that the bucket is too small to match.
pub proof fn the_best_recipe_can_be_poured(job: Job) {
  claim can_be_poured(job.best(), job) and can_be_poured(job.best() + job.best(), job)
}

pub type Shift {
  pub readonly jobs: List<Job>,
  // The recipes that have been committed, for the first few jobs.
  pub readonly patches: List<Recipe>,
  // The job that's on the bench.
  pub readonly at: Int,
  pub readonly bucket: List<Pigment>,
}
  claim @patches.size <= @jobs.size and 0 <= @at < @jobs.size
  // Paint only comes from the cans on offer.
  claim can_be_poured(@bucket, @jobs[@at])
  claim every i in 0..@patches.size { can_be_poured(@patches[i], @jobs[i]) }
  // Until the rainbow is whole, the bench holds the next job or the latest one. Going further back
  // would let someone see a job's cans, and then try them out in an old bucket.
  claim @at <= @patches.size
  claim @patches.size == @jobs.size or @at >= @patches.size - 1
  claim every method { @at >= old @at or @patches.size == @jobs.size }
  // The jobs never change, and only a commit changes the patches.
  claim every method { identical(@jobs, old @jobs) }
  claim every method except [commit] { @patches == old @patches }

// Starts after the `saved` patches, leaving off at any that doesn't fit its job. With
// `is_on_report`, the last of them is still on the bench.
pub fn Shift.new(jobs: [Job], saved: [Recipe] = [], is_on_report: Bool = false) -> Shift {
  require not jobs.is_empty()
  claim result.patches.size <= saved.size and result.patches == saved[..result.patches.size]

  // A saved patch is only dropped if it, or one before it, can't have been poured.
  claim if result.patches.size < min(jobs.size, saved.size) {
    not can_be_poured(saved[result.patches.size], jobs[result.patches.size])
  }

  claim identical(result.jobs[..], jobs)
  claim if result.is_finished() or (is_on_report and 0 < saved.size <= result.patches.size) {
    result.at == result.patches.size - 1 and result.bucket == result.patches[result.at]
  } else {
    result.at == result.patches.size and result.bucket.is_empty()
  }

  var count = 0
  while count < min(jobs.size, saved.size) and fits(saved[count], jobs[count]) { count += 1 }
  if count == jobs.size or (is_on_report and count > 0 and count == saved.size) {
    return Shift { jobs, patches: saved[..count], at: count - 1, bucket: saved[count - 1] }
  }

  Shift { jobs, patches: saved[..count], at: count, bucket: [] }
}

pub fn Shift.job(self) -> read Job { @jobs[@at] }

pub fn Shift.is_committed(self) -> Bool { @at < @patches.size }

pub fn Shift.is_finished(self) -> Bool { @patches.size == @jobs.size }

pub fn Shift.scores(self) -> List<Score> {
  claim result.size == @patches.size
  claim every i in 0..result.size { result[i] == @jobs[i].score(@patches[i]) }

  List.filled_by(@patches.size, i => @jobs[i].score(@patches[i]))
}

pub fn Shift.patch_color(self, index: Int) -> Color? {
  claim if 0 <= index < @patches.size { result == mix(@patches[index]) } else { result is none }

  mix(try @patches.get(index))
}

// The bucket's color once it's stirred.
pub fn Shift.stirred(self) -> Color? {
  // No stirring is allowed until you commit.
  claim if @at >= @patches.size { result is none }
  claim if @at < @patches.size and not @bucket.is_empty() { result == mix(@bucket) }

  if not @is_committed() or @bucket.is_empty() { return none }
  mix(copy @bucket)
}

pub fn Shift.pour(edit self, pigment: Pigment) -> ignorable Bool {
  claim result == can_be_poured(old @bucket + [pigment], @jobs[@at])
  claim @bucket == if result { old @bucket + [pigment] } else { old @bucket }
  claim identical(self, Shift { ..old self, bucket: @bucket })

  if not @job().cans.has(pigment) or @bucket.size == bucket_size { return false }
  @bucket.push(pigment)
  true
}

// Nothing has been stirred, so the latest scoop of a paint can be lifted out again.
pub fn Shift.take_back(edit self, pigment: Pigment) {
  spec was = old @bucket
  claim if not was.has(pigment) { @bucket == was }
  claim every i in 0..was.size {
    if was[i] == pigment and not was[i + 1..].has(pigment) { @bucket == was[..i] + was[i + 1..] }
  }

  // No other paint is lost, and none is gained.
  claim if was.has(pigment) { is_permutation(@bucket + [pigment], was) }
  claim identical(self, Shift { ..old self, bucket: @bucket })

  if @bucket.find_last_where(scoop => scoop == pigment) is some(i) { _ = @bucket.remove(i) }
}

pub fn Shift.empty_bucket(edit self) {
  claim identical(self, Shift { ..old self, bucket: [] })

  @bucket.clear()
}

// Puts the bucket up as the job's patch. After that it can be played with, but the patch stays.
pub fn Shift.commit(edit self) -> ignorable Bool {
  claim result == (@at == old @patches.size and not @bucket.is_empty())
  claim if result { @patches == old @patches + [@bucket] } else { identical(self, old self) }
  claim identical(self, Shift { ..old self, patches: @patches })

  if @is_committed() or @bucket.is_empty() { return false }
  @patches.push(@bucket)
  true
}

pub fn Shift.next_job(edit self) {
  claim if old @at < @patches.size < @jobs.size {
    @at == @patches.size and @bucket.is_empty()
  } else {
    identical(self, old self)
  }

  if not @is_committed() or @is_finished() { return }
  @bucket.clear()
  @at += 1
}

// Puts a patch's recipe back in the bucket. An earlier job has to wait until they're all done.
pub fn Shift.revisit(edit self, index: Int) -> ignorable Bool {
  claim result == (0 <= index < @patches.size and (index == old @at or @patches.size == @jobs.size))
  claim if result { @at == index and @bucket == @patches[index] } else { identical(self, old self) }

  patch = @patches.get(index) else return false
  if index != @at and not @is_finished() { return false }
  @bucket = patch
  @at = index
  true
}
