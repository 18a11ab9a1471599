// A committed bucket, which is stirred after every scoop. This is how the paints are learned.
import ../game
import ../rules/mixing { Recipe }
import ../rules/shift { bucket_size }
import ./cans { Cans }
import ./report { MoveOn }
import ./spectrum { Spectrum }

pub view Tinker() {
  live job = game.shift.job()
  live recipe = Recipe.of(game.shift.bucket)

  <section class="panel">
    <header>
      <h2 tabindex="-1" autofocus>"Stir all you like"</h2>
      <p>"The patch is already up, so this won't change your score."</p>
    </header>
    <div class="trial">
      <Cans/>
      <Spectrum mixed={@recipe} target={@job.best}/>
    </div>
    <footer>
      <p role="status">
        if @recipe is some(recipe) {
          "This would score " <strong>"{@job.score(recipe)}%"</strong> "."
          if recipe.size == bucket_size { " The bucket is full." }
        } else {
          "The bucket is empty."
        }
      </p>
      <button on.click={game.review(game.shift.at)}>"Back to the note"</button>
      <MoveOn/>
    </footer>
  </section>
}
