// Where a recipe is ordered.
import ../game
import ../rules/job { longest_recipe }
import ../rules/shift { bucket_size }
import ./cans { Cans }

pub view Order() {
  live shift = game.shift
  live is_idle = @shift.bucket.is_empty() or game.is_revealing

  <section class="panel">
    <header>
      <h2 tabindex="-1" autofocus={@shift.at > 0}>"Gap {@shift.at + 1} of {@shift.jobs.size}"</h2>
      <p>
        if @shift.at == 0 {
          "Press a can to pour a scoop. Careful: strong paints swamp weak ones."
        } else {
          "It can be done in {longest_recipe} scoops or fewer. You may not need every can."
        }
      </p>
    </header>
    <Cans/>
    <footer>
      <p role="status">
        if game.is_revealing {
          if game.phase == :stirring { "Stirring…" } else { "Up it goes…" }
        } else if @shift.bucket.is_empty() {
          "No stirring until you commit."
        } else if @shift.bucket.size == bucket_size {
          "The bucket is full."
        } else {
          "{@shift.bucket.size} of {bucket_size} scoops"
        }
      </p>
      <button class="ghost" aria-disabled={@is_idle} on.click={game.empty_bucket()}>"Empty"</button>
      <button class="primary" aria-disabled={@is_idle} on.click={game.commit()}>
        "Commit and stir"
      </button>
    </footer>
  </section>
}
