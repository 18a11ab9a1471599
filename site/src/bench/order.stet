// Where a recipe is ordered.
import ../game
import ../rules/job { longest_recipe }
import ../rules/shift { bucket_size }
import ./cans { Cans }

pub view Order() {
  live shift = game.shift

  <section class="panel">
    <header>
      <h2>"Gap {@shift.at + 1} of {@shift.jobs.size}"</h2>
      <p>
        if @shift.at == 0 {
          "Pour scoops to make the missing color. Strong paints swamp weak ones!"
        } else {
          "It can be done in {longest_recipe} scoops or fewer. You may not need every can."
        }
      </p>
    </header>
    <Cans/>
    <footer>
      <p id="level">
        if @shift.bucket.size == bucket_size {
          "The bucket is full."
        } else {
          "{@shift.bucket.size} of {bucket_size} scoops"
        }
      </p>
      <button class="ghost" aria-disabled={@shift.bucket.is_empty()} on.click={game.empty_bucket()}>
        "Empty"
      </button>
    </footer>
  </section>
}
