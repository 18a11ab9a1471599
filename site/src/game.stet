// The state of the game.
import storage
import widgets/toasts
import ./address
import ./damage
import ./motion
import ./rules/judging { verdict }
import ./rules/logbook { Logbook, salvage }
import ./rules/pigments { Pigment }
import ./rules/play { Phase, Play }
import ./rules/practice { Practice }
import ./rules/rainbow { Rainbow, Series }
import ./save_warning
import ./sound

// How long the stirring takes, and then the painting.
const step_time = 1.4s

// What a killed browser had lost comes back a moment after the page opens. It looks like another
// tab's save, except that there's no storage event.
var may_be_recovering = true

task wait_for_signs_of_life {
  await Window.wait_for(["storage", "pointerdown", "keydown"])
  @may_be_recovering = false
}

task wait_for_recovery {
  await sleep(5s)
  @may_be_recovering = false
}

// `:unsent` is the area that outlasts a killed browser. A logbook that an earlier build kept in the
// usual area stands in until the first save, which carries it over.
live earlier = storage.slot("logbook", Logbook(), from_text: read_saved)

live saved =
  storage.slot("logbook", @earlier.value, from_text: read_saved, area: :unsent, shows_notice: false)

pub live logbook = @saved.value

fn read_saved(text: Str) -> Logbook? { salvage(text) }

live rounds = storage.slot(
  "practice",
  Practice(),
  from_text: read_rounds,
  to_text: Practice.text,
  area: :unsent,
  shows_notice: false,
)

fn read_rounds(text: Str) -> Practice? { practice.salvage(text) }

pub fn logbook_of(series: Series) -> Logbook {
  match series {
    :storms => @logbook
    :practice(paint) => @rounds.value.logbook(paint)
  }
}

pub var rainbow = address.rainbow
pub var play = as_saved(@rainbow)
var step_began = Clock.now()
var was_overruled = false

pub live shift = @play.shift
pub live phase = @play.phase
pub live can_pour = @play.can_pour()
pub live is_revealing = @play.is_revealing()
pub live scores = @play.scores()

// The address may change, or another tab may put up a patch or move on from one.
task keep_up {
  restart on address.rainbow, @logbook, @rounds.value

  catch_up()
}

// A tab that was asleep may have missed another's save.
pub fn read_again() {
  @saved.read_again()
  @rounds.read_again()
  damage.mention()
}

pub fn catch_up() {
  read_again()
  if @rainbow != address.rainbow {
    @was_overruled = false
    return start(address.rainbow)
  }

  news = logbook_of(@rainbow.series).news_for(@rainbow.number, @play)
  if news == :overruled and not @may_be_recovering { @was_overruled = true }
  if news != :nothing { start(@rainbow) }
}

// This doesn't time out, since the player is most likely looking at the other tab.
task tell_of_other_tab {
  run while @was_overruled

  message = "This gap was patched in another tab, and that patch stands."
  _ = await toasts.show_with_button(message, "OK", kind: :warning, duration: 0s)
  @was_overruled = false
}

fn start(wanted: Rainbow) {
  commit.stop()
  @rainbow = wanted
  @play = as_saved(wanted)
}

fn as_saved(wanted: Rainbow) -> Play {
  logbook_of(wanted.series).resume(wanted.number, wanted.jobs())
}

// Changes the logbook of the rainbow that's being patched, and saves no other.
fn save<R: Owned>(change: pure fn(edit Logbook) -> R) -> R {
  match @rainbow.series {
    :storms => {
      damage.set_aside(:logbook)
      @saved.change(change)
    }
    :practice(paint) => {
      damage.set_aside(:practice)
      @rounds.change(it => it.enter(paint, change))
    }
  }
}

live has_unsaved = @saved.has_failed or @rounds.has_failed

// The recipe is saved before it's stirred, so a reload can't take it back.
fn commit_and_save() -> Bool {
  if not @play.commit() { return false }
  (number, work, day) = (@rainbow.number, @shift, address.local_date())
  @was_overruled = not save(it => it.record(number, work, day))
  if @has_unsaved { save_warning.raise(:patches) } else { save_warning.withdraw(:patches) }
  if @was_overruled { start(@rainbow) }
  not @was_overruled
}

// How far the stirring or the painting has got, from 0 before it begins to 1 once it's over.
pub fn progress(of: Phase) -> F64 {
  if @phase != of {
    return if Int(@phase) < Int(of) { 0.0 } else { 1.0 }
  }

  (F64((Clock.now() - @step_began).ms()) / F64(step_time.ms())).clamp(0.0, 1.0)
}

pub fn pour(pigment: Pigment) {
  if @play.pour(pigment) { sound.plop(@shift.bucket.size) }
}

pub fn take_back(pigment: Pigment) { @play.take_back(pigment) }

pub fn empty_bucket() { @play.empty_bucket() }

pub action commit() {
  skip if running

  if not commit_and_save() { return }
  while @is_revealing {
    @step_began = Clock.now()
    if not motion.is_reduced() { await sleep(step_time) }
    @play.finish_step()
  }

  sound.announce(verdict(@scores[@shift.at]))
}

pub fn tinker() { @play.tinker() }

pub fn review(index: Int) { @play.review(index) }

pub fn move_on() {
  if not @play.move_on() { return }
  @was_overruled = false
  (number, work, had_unsaved) = (@rainbow.number, @shift, @has_unsaved)
  save(it => it.move_on(number, work))

  // Moving on doesn't bring back a warning that's been dismissed.
  if not @has_unsaved {
    save_warning.withdraw(:patches)
  } else if not had_unsaved {
    save_warning.raise(:patches)
  }
}
