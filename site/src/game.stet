// The state of the game.
import storage
import ./address
import ./motion
import ./rules/judging { verdict }
import ./rules/logbook { Logbook }
import ./rules/pigments { Pigment }
import ./rules/shift { Shift }
import ./rules/storm { StormNumber, jobs_after }
import ./sound

// What happens to each job, in order, and then the end of the day.
pub type Phase = pouring | stirring | painting | reviewing | tinkering | finished

// How long the stirring takes, and then the painting.
const step_time = 1.4s

live saved = storage.slot("logbook", Logbook())
pub live logbook = @saved.value

pub var storm = address.storm
pub var shift = @logbook.resume(@storm, jobs_after(@storm))
pub var phase = first_phase(@shift)
var phase_began = Clock.now()

pub live can_pour = @phase == :pouring or @phase == :tinkering
pub live is_revealing = @phase == :stirring or @phase == :painting
pub live is_patch_up = @shift.is_committed() and not @is_revealing

// A score is held back until its patch is up.
pub live scores = @shift.scores()[..if @is_revealing { @shift.at } else { @shift.patches.size }]

// The address may change, or another tab may put up a patch.
task keep_up {
  restart on address.storm, @logbook

  if @storm != address.storm or @logbook.is_ahead_of(@storm, @shift) { start(address.storm) }
}

fn start(number: StormNumber) {
  commit.stop()
  @storm = number
  @shift = @logbook.resume(number, jobs_after(number))
  enter(first_phase(@shift))
}

fn first_phase(resumed: Shift) -> Phase {
  if resumed.is_finished() { :finished } else { :pouring }
}

fn save() {
  (number, work, day) = (@storm, @shift, address.local_date())
  @saved.change(it => it.record(number, work, day))
}

fn enter(next: Phase) {
  @phase = next
  @phase_began = Clock.now()
}

// How far a phase has got, from 0 before it begins to 1 once it's over.
pub fn progress(of: Phase) -> F64 {
  if @phase != of {
    return if Int(@phase) < Int(of) { 0.0 } else { 1.0 }
  }

  (F64((Clock.now() - @phase_began).ms()) / F64(step_time.ms())).clamp(0.0, 1.0)
}

pub fn pour(pigment: Pigment) {
  if @can_pour and @shift.pour(pigment) { sound.plop(@shift.bucket.size) }
}

pub fn take_back(pigment: Pigment) {
  if @can_pour { @shift.take_back(pigment) }
}

pub fn empty_bucket() {
  if @can_pour { @shift.empty_bucket() }
}

// The recipe is saved before it's stirred, so a reload can't take it back.
pub action commit() {
  skip if running

  if not @shift.commit() { return }
  save()
  if not motion.is_reduced() {
    enter(:stirring)
    await sleep(step_time)
    enter(:painting)
    await sleep(step_time)
  }

  enter(:reviewing)
  sound.announce(verdict(@scores[@shift.at]))
}

// Once the patch is up, its bucket can be played with.
pub fn tinker() {
  if @phase == :reviewing { enter(:tinkering) }
}

pub fn review(index: Int) {
  if not @is_patch_up { return }
  @shift.revisit(index)
  enter(:reviewing)
}

pub fn move_on() {
  if not @is_patch_up { return }
  @shift.next_job()
  enter(if @shift.is_finished() { :finished } else { :pouring })
}
