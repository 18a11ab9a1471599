import icons { Icon }
import widgets/toasts
import ./bench/mat { Mat }
import ./bench/order { Order }
import ./bench/report { Report }
import ./bench/summary { Summary }
import ./bench/tinker { Tinker }
import ./book/book_dialog { BookDialog }
import ./friends_patch { FriendsPatch }
import ./game
import ./help_dialog { HelpDialog }
import ./keys
import ./logbook_dialog { LogbookDialog }
import ./marking
import ./rules/job { Job }
import ./rules/logbook { Logbook, salvage }
import ./rules/mixing { can_color, swamping_example }
import ./rules/pigments { Pigment }
import ./rules/practice
import ./rules/rainbow { Rainbow }
import ./rules/results { card_for, results_of, trial_of }
import ./rules/round { jobs_to_practice }
import ./rules/shift { Shift }
import ./rules/storm { jobs_after }
import ./rules/unsaved { Unsaved }
import ./save_warning
import ./saves
import ./scene/scene { Scene }
import ./sound

// No stirring until you commit. Every mixed color, spectrum and score starts from how paints absorb
// light, so these are the only ways for any view or handler to learn one. The first four don't see
// the bucket, and each of the others claims to give nothing for a job that hasn't been committed.
// The last is the paint book's, and takes its patches only from what's been saved.
claim never uses Pigment.absorption except [
  can_color, swamping_example, jobs_after, jobs_to_practice,
  Shift.stirred, Shift.scores, Shift.patch_color, results_of, trial_of, card_for,
  marking.sheets_of,
]

// The best recipe stays hidden until then too.
claim never uses Job.best except [jobs_after, jobs_to_practice, results_of, marking.sheets_of]

// Nothing gets round those by committing a copy of the shift, or making up one that has a patch.
claim never uses Shift.commit except [game.commit_and_save]
claim never uses Shift.new except [Logbook.resume, salvage, practice.salvage, marking.sheets_of]
claim never uses salvage except [saves.read_saved]
claim never uses practice.salvage except [saves.read_rounds]

claim never uses Logbook.resume except [
  game.as_saved,
  Logbook.first_clash,
  Logbook.is_ahead_of,
  Logbook.news_for,
  Logbook.record,
]

claim never uses Logbook.record except [Unsaved.commit, Unsaved.added_to]
claim never uses Unsaved.commit except [game.commit_and_save]
claim never uses Unsaved.move_on except [game.move_on]

// Nothing else is written to the browser, so a saved patch can't be wiped to get another guess.
claim never uses Storage.set except [game.commit_and_save, game.move_on, sound.toggle]

type Paper = help | logbook | book

// The dialog that's open.
var reading: Paper? = none

view Page() {
  <main class="light" on.keydown={keys.press(event)}>
    <div class="outdoors">
      <Scene/>
      <header>
        <hgroup>
          <h1>"Paint for the Rainbow"</h1>
          <p>{subtitle(game.rainbow)}</p>
        </hgroup>
        <Tools/>
      </header>
    </div>
    <Bench/>
    if @reading == :help { <HelpDialog on.close={@reading = none}/> }
    if @reading == :logbook { <LogbookDialog on.close={@reading = none}/> }
    if @reading == :book { <BookDialog on.close={@reading = none}/> }
    if @reading is none { <FriendsPatch/> }
    <toasts.ToastList class.has-save-warning={save_warning.is_showing}/>
  </main>
}

fn subtitle(rainbow: Rainbow) -> Text {
  match rainbow.series {
    :storms => "After {rainbow.title()}"
    :practice(_) => "Practicing {rainbow.title()}"
  }
}

view Tools() {
  <div class="tools">
    <button aria-label="How to play" on.click={@reading = :help}>
      <Icon name={icons.circle_question_mark}/>
      <span class="wide-only">"How to play"</span>
    </button>
    <button aria-label="Logbook" on.click={@reading = :logbook}>
      <Icon name={icons.book_open}/>
      <span class="wide-only">"Logbook"</span>
    </button>
    <button aria-label="Paint book" on.click={@reading = :book}>
      <Icon name={icons.palette}/>
      <span class="wide-only">"Paint book"</span>
    </button>
    <button aria-label="Mute" aria-pressed={sound.is_muted} on.click={sound.toggle()}>
      <Icon name={if sound.is_muted { icons.volume_x } else { icons.volume_2 }}/>
    </button>
  </div>
}

view Bench() {
  <div class="bench">
    if game.phase != :finished { <Mat/> }
    match game.phase {
      :pouring | :stirring | :painting => <Order/>
      :reviewing => <Report/>
      :tinkering => <Tinker/>
      :finished => <Summary/>
    }
  </div>
}
