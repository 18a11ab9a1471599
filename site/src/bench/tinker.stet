// A committed bucket, which is stirred after every scoop. This is how the paints are learned.
import ../game
import ../rules/results { results_of, trial_of }
import ../rules/shift { bucket_size }
import ./cans { Cans }
import ./report { MoveOn }
import ./spectrum { Spectrum }

pub view Tinker() {
  live trial = trial_of(game.shift)

  results = results_of(game.shift) else return

  <section class="panel">
    <header>
      <h2 tabindex="-1" autofocus>"Stir all you like"</h2>
      <p>"The patch is already up, so this won't change your score."</p>
    </header>
    <div class="trial">
      <Cans/>
      <Spectrum mixed={@trial} target={results.best}/>
    </div>
    <footer>
      <p role="status">
        if @trial is some(trial) {
          "This would score " <strong>"{trial.score}%"</strong> "."
          if trial.recipe.size == bucket_size { " The bucket is full." }
        } else {
          "The bucket is empty."
        }
      </p>
      <button on.click={game.review(game.shift.at)}>"Back to the note"</button>
      <MoveOn/>
    </footer>
  </section>
}
