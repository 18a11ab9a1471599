// The state of the game.
import widgets/toasts
import ./address
import ./motion
import ./rules/judging { verdict }
import ./rules/logbook { Logbook }
import ./rules/pigments { Pigment }
import ./rules/play { Phase, Play }
import ./rules/rainbow { Rainbow, Series }
import ./rules/unsaved { Clash, Unsaved }
import ./save_warning
import ./saves
import ./sound

// How long the stirring takes, and then the painting.
const step_time = 1.4s

const overruled_message = "This gap was patched in another tab, and that patch stands."

// What a killed browser had lost comes back a moment after the page opens. If another tab puts
// it back, it looks just like that tab's own patch.
var may_be_recovering = true

task wait_for_signs_of_life {
  await Window.wait_for(["pointerdown", "keydown", "click"])
  @may_be_recovering = false
}

task wait_for_recovery {
  await sleep(5s)
  @may_be_recovering = false
}

var unsaved = Unsaved()
pub live logbook = logbook_of(:storms)

pub fn logbook_of(series: Series) -> Logbook { @unsaved.added_to(series, saves.logbook_of(series)) }

pub var rainbow = address.rainbow
pub var play = as_saved(@rainbow)
var step_began = Clock.now()
var was_overruled = false

pub live shift = @play.shift
pub live phase = @play.phase
pub live can_pour = @play.can_pour()
pub live is_revealing = @play.is_revealing()
pub live scores = @play.scores()

// The address may change, or another tab may put up a patch or move on from one.
task keep_up {
  restart on address.rainbow, saves.storms, saves.rounds

  catch_up()
}

pub fn read_again() {
  saves.read_again()
  for series in @unsaved.series() {
    for clash in @unsaved.settle(series, saves.logbook_of(series)) { tell_of(clash) }
  }

  if @unsaved.is_empty() { save_warning.withdraw(:patches) }
}

// A rainbow that's staying on the bench gets its message from `catch_up`.
fn tell_of(clash: Clash) {
  if clash.rainbow == @rainbow == address.rainbow { return }
  message = "{clash.rainbow.title()}, gap {clash.gap + 1}: {overruled_message}"
  toasts.show(message, kind: :warning, duration: 0s)
}

pub fn catch_up() {
  read_again()
  if @rainbow != address.rainbow {
    @was_overruled = false
    return start(address.rainbow)
  }

  news = logbook_of(@rainbow.series).news_for(@rainbow.number, @play)
  if news == :overruled and not @may_be_recovering { @was_overruled = true }
  if news != :nothing { start(@rainbow) }
}

// This doesn't time out, since the player is most likely looking at the other tab.
task tell_of_other_tab {
  run while @was_overruled

  _ = await toasts.show_with_button(overruled_message, "OK", kind: :warning, duration: 0s)
  @was_overruled = false
}

fn start(wanted: Rainbow) {
  commit.stop()
  @rainbow = wanted
  @play = as_saved(wanted)
}

fn as_saved(wanted: Rainbow) -> Play {
  logbook_of(wanted.series).resume(wanted.number, wanted.jobs())
}

// Work stays unsaved until it's been read back from the browser.
fn save() {
  for series in @unsaved.series() {
    saves.write(series, logbook_of(series))
    read_again()
  }
}

// The recipe is saved before it's stirred, so a reload can't take it back.
fn commit_and_save() -> Bool {
  if not @play.commit() { return false }
  read_again()
  saved = saves.logbook_of(@rainbow.series)
  @was_overruled = not @unsaved.commit(@rainbow, saved, @shift, address.local_date())
  save()
  if not @unsaved.is_empty() { save_warning.raise(:patches) }
  if @was_overruled { start(@rainbow) } else { address.keep(@rainbow) }
  not @was_overruled
}

// How far the stirring or the painting has got, from 0 before it begins to 1 once it's over.
pub fn progress(of: Phase) -> F64 {
  if @phase != of {
    return if Int(@phase) < Int(of) { 0.0 } else { 1.0 }
  }

  (F64((Clock.now() - @step_began).ms()) / F64(step_time.ms())).clamp(0.0, 1.0)
}

pub fn pour(pigment: Pigment) {
  if @play.pour(pigment) { sound.plop(@shift.bucket.size) }
}

pub fn take_back(pigment: Pigment) { @play.take_back(pigment) }

pub fn empty_bucket() { @play.empty_bucket() }

pub action commit() {
  skip if running

  if not commit_and_save() { return }
  motion.bring_rainbow_into_sight()
  while @is_revealing {
    @step_began = Clock.now()
    if not motion.is_reduced() { await sleep(step_time) }
    @play.finish_step()
  }

  sound.announce(verdict(@scores[@shift.at]))
}

pub fn tinker() { @play.tinker() }

pub fn review(index: Int) { @play.review(index) }

pub fn move_on() {
  if not @play.move_on() { return }
  if @phase == :finished {
    address.let_go(@rainbow)
    motion.bring_rainbow_into_sight()
  }

  @was_overruled = false
  read_again()
  was_all_saved = @unsaved.is_empty()
  @unsaved.move_on(@rainbow, saves.logbook_of(@rainbow.series), @shift)
  save()

  // Moving on doesn't bring back a warning that's been dismissed.
  if was_all_saved and not @unsaved.is_empty() { save_warning.raise(:patches) }
}
