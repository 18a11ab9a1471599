// The state of the game.
import router
import ./motion
import ./rules/pigments { Pigment }
import ./rules/shift { Shift }
import ./rules/storm { StormNumber, jobs_after }

// What happens to each job, in order.
pub type Phase = pouring | stirring | painting | reviewing | tinkering

// How long the stirring takes, and then the painting.
const step_time = 1.4s

pub var storm: StormNumber = storm_in_address() else todays_storm()
pub var shift = Shift(jobs_after(@storm))
pub var phase = Phase.pouring
var phase_began = Clock.now()

pub live can_pour = @phase == :pouring or @phase == :tinkering
pub live is_revealing = @phase == :stirring or @phase == :painting
pub live is_patch_up = @shift.is_committed() and not @is_revealing

// A score is held back until its patch is up.
pub live scores = @shift.scores()[..if @is_revealing { @shift.at } else { @shift.patches.size }]

fn storm_in_address() -> StormNumber? { StormNumber.of(try (try router.query("storm")).to_int()) }

// Each day's storm is numbered by the days since 1970, on the player's own calendar.
fn todays_storm() -> StormNumber {
  local_ms = Clock.now().ms() + Window.utc_offset_minutes() * 60_000
  StormNumber.of(local_ms / 24h.ms()) else 1
}

fn enter(next: Phase) {
  @phase = next
  @phase_began = Clock.now()
}

// How far a phase has got, from 0 before it begins to 1 once it's over.
pub fn progress(of: Phase) -> F64 {
  if @phase != of {
    return if Int(@phase) < Int(of) { 0.0 } else { 1.0 }
  }

  (F64((Clock.now() - @phase_began).ms()) / F64(step_time.ms())).clamp(0.0, 1.0)
}

pub fn pour(pigment: Pigment) {
  if @can_pour { @shift.pour(pigment) }
}

pub fn take_back(pigment: Pigment) {
  if @can_pour { @shift.take_back(pigment) }
}

pub fn empty_bucket() {
  if @can_pour { @shift.empty_bucket() }
}

// The recipe is final from the first line. The rest is for show.
pub action commit() {
  skip if running

  if not @shift.commit() { return }
  if not motion.is_reduced() {
    enter(:stirring)
    await sleep(step_time)
    enter(:painting)
    await sleep(step_time)
  }

  enter(:reviewing)
}

// Once the patch is up, its bucket can be played with.
pub fn tinker() {
  if @phase == :reviewing { enter(:tinkering) }
}

pub fn review(index: Int) {
  if not @is_patch_up { return }
  @shift.revisit(index)
  enter(:reviewing)
}

pub fn move_on() {
  if not @is_patch_up or @shift.is_finished() { return }
  @shift.next_job()
  enter(:pouring)
}
