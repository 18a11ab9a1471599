// The crew's work on one rainbow: the patches that are up, and the bucket that's being filled.
import colors { Color }
import ./job { Job, longest_recipe }
import ./judging { Score }
import ./mixing { Recipe, mix }
import ./pigments { Pigment }

// There's always room to double the best recipe.
pub const bucket_size = 2 * longest_recipe

fn fits(scoops: [Pigment], job: Job) -> Bool {
  scoops.size <= bucket_size and scoops.all(scoop => job.cans.has(scoop))
}

// Nobody is set a gap that the bucket is too small to match.
pub proof fn the_best_recipe_can_be_poured(job: Job) {
  claim fits(job.best, job) and 2 * job.best.size <= bucket_size
}

pub type Shift {
  pub readonly jobs: List<Job>,
  // The recipes that have been committed, for the first few jobs.
  pub readonly patches: List<Recipe>,
  // The job that's on the bench.
  pub readonly at: Int,
  pub readonly bucket: List<Pigment>,
}
  claim @patches.size <= @jobs.size and 0 <= @at < @jobs.size
  // Paint only comes from the cans on offer.
  claim fits(@bucket, @jobs[@at])
  claim every i in 0..@patches.size { fits(@patches[i], @jobs[i]) }
  // Until the rainbow is whole, the bench holds the next job or the latest one. Going further back
  // would let someone see a job's cans, and then try them out in an old bucket.
  claim @at <= @patches.size
  claim @patches.size == @jobs.size or @at >= @patches.size - 1

// Starts after the `saved` patches, leaving off at any that doesn't fit its job.
pub fn Shift.new(jobs: [Job], saved: [Recipe] = []) -> Shift {
  require not jobs.is_empty()
  claim result.patches.size <= saved.size and result.patches == saved[..result.patches.size]

  var count = 0
  while count < min(jobs.size, saved.size) and fits(saved[count], jobs[count]) { count += 1 }
  if count == jobs.size {
    return Shift { jobs, patches: saved[..count], at: count - 1, bucket: saved[count - 1] }
  }

  Shift { jobs, patches: saved[..count], at: count, bucket: [] }
}

pub fn Shift.job(self) -> read Job { @jobs[@at] }

pub fn Shift.is_committed(self) -> Bool { @at < @patches.size }

pub fn Shift.is_finished(self) -> Bool { @patches.size == @jobs.size }

pub fn Shift.scores(self) -> List<Score> {
  List.filled_by(@patches.size, i => @jobs[i].score(@patches[i]))
}

// The bucket's color once it's stirred. This is the only way that the page learns it.
pub fn Shift.stirred(self) -> Color? {
  // No stirring is allowed until you commit.
  claim if @at >= @patches.size { result is none }
  claim if @at < @patches.size and not @bucket.is_empty() { result == mix(@bucket) }

  if not @is_committed() or @bucket.is_empty() { return none }
  mix(copy @bucket)
}

pub fn Shift.pour(edit self, pigment: Pigment) -> ignorable Bool {
  claim result == (@job().cans.has(pigment) and old @bucket.size < bucket_size)
  claim @bucket == if result { old @bucket + [pigment] } else { old @bucket }
  claim identical(self, Shift { ..old self, bucket: @bucket })

  if not @job().cans.has(pigment) or @bucket.size == bucket_size { return false }
  @bucket.push(pigment)
  true
}

// Nothing has been stirred, so the latest scoop of a paint can be lifted out again.
pub fn Shift.take_back(edit self, pigment: Pigment) {
  claim identical(self, Shift { ..old self, bucket: @bucket })

  if @bucket.find_last_where(scoop => scoop == pigment) is some(i) { _ = @bucket.remove(i) }
}

pub fn Shift.empty_bucket(edit self) {
  claim identical(self, Shift { ..old self, bucket: [] })

  @bucket.clear()
}

// Puts the bucket up as the job's patch. After that it can be played with, but the patch stays.
pub fn Shift.commit(edit self) -> ignorable Bool {
  claim result == (not (old self).is_committed() and not @bucket.is_empty())
  claim if result { @patches == old @patches + [@bucket] } else { identical(self, old self) }
  claim identical(self, Shift { ..old self, patches: @patches })

  if @is_committed() or @bucket.is_empty() { return false }
  @patches.push(@bucket)
  true
}

pub fn Shift.next_job(edit self) {
  claim @patches == old @patches and @at >= old @at

  if not @is_committed() or @is_finished() { return }
  @bucket.clear()
  @at += 1
}

// Puts a patch's recipe back in the bucket. An earlier job has to wait until they're all done.
pub fn Shift.revisit(edit self, index: Int) {
  claim @patches == old @patches
  claim @at == old @at or @patches.size == @jobs.size

  patch = @patches.get(index) else return
  if index != @at and not @is_finished() { return }
  @bucket = patch
  @at = index
}
