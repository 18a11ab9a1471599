// The rainbow that's on the bench, and what the player can do there.
import ./address
import ./calendar
import ./days_storm
import ./motion
import ./recovery
import ./rules/judging { verdict }
import ./rules/pigments { Pigment }
import ./rules/play { Phase, Play }
import ./rules/rainbow { Rainbow }
import ./saves
import ./sound
import ./unsaved_work

// Files start in the order of the imports. This comes last, so that its message lies over the
// warning of a failed save when both come at once.
import ./other_tab

// How long the stirring takes, and then the painting.
const step_time = 1.4s

// The rainbow that the address asks for.
live asked_for = address.rainbow else days_storm.rainbow

pub var rainbow = @asked_for
pub var play = as_saved(@rainbow)
var step_began = Clock.now()

// The game turns to a new address a moment after it changes, and until then no rainbow is staying.
pub live staying_on_bench: Rainbow? = if @rainbow == @asked_for { @rainbow } else { none }

pub live shift = @play.shift
pub live phase = @play.phase
pub live can_pour = @play.can_pour()
pub live is_revealing = @play.is_revealing()
pub live scores = @play.scores()

// The address may change, or another tab may put up a patch or move on from one.
task keep_up {
  restart on @asked_for, saves.storms, saves.rounds

  catch_up()
}

pub fn catch_up() {
  unsaved_work.settle(@staying_on_bench)
  if @staying_on_bench is none {
    other_tab.withdraw_from_bench()
    return start(@asked_for)
  }

  news = unsaved_work.added_to_saved(@rainbow.series).news_for(@rainbow.number, @play)
  if news == :overruled and not recovery.may_be_under_way { other_tab.tell_of_patch(:bench) }
  if news != :nothing { start(@rainbow) }
}

fn start(wanted: Rainbow) {
  commit.stop()
  @rainbow = wanted
  @play = as_saved(wanted)
}

fn as_saved(wanted: Rainbow) -> Play {
  unsaved_work.added_to_saved(wanted.series).resume(wanted.number, wanted.jobs())
}

// The recipe is saved before it's stirred, so a reload can't take it back.
fn commit_and_save() -> Bool {
  if not @play.commit() { return false }
  if not unsaved_work.save_commit(@rainbow, @shift, calendar.today()) {
    other_tab.tell_of_patch(:bench)
    start(@rainbow)
    return false
  }

  other_tab.withdraw_from_bench()
  days_storm.keep_after_commit_in(@rainbow)
  true
}

// How far the stirring or the painting has got, from 0 before it begins to 1 once it's over.
pub fn progress(of: Phase) -> F64 {
  if @phase != of {
    return if Int(@phase) < Int(of) { 0.0 } else { 1.0 }
  }

  (F64((Clock.now() - @step_began).ms()) / F64(step_time.ms())).clamp(0.0, 1.0)
}

pub fn pour(pigment: Pigment) {
  if @play.pour(pigment) { sound.plop(@shift.bucket.size) }
}

pub fn take_back(pigment: Pigment) { @play.take_back(pigment) }

pub fn empty_bucket() { @play.empty_bucket() }

pub action commit() {
  skip if running

  if not commit_and_save() { return }
  motion.bring_rainbow_into_sight()
  while @is_revealing {
    @step_began = Clock.now()
    if not motion.is_reduced() { await sleep(step_time) }
    @play.finish_step()
  }

  sound.announce(verdict(@scores[@shift.at]))
}

pub fn tinker() { @play.tinker() }

pub fn review(index: Int) { @play.review(index) }

pub fn move_on() {
  if not @play.move_on() { return }
  if @phase == :finished {
    days_storm.forget_after_finishing(@rainbow)
    motion.bring_rainbow_into_sight()
  }

  other_tab.withdraw_from_bench()
  unsaved_work.save_move_on(@rainbow, @shift)
}
