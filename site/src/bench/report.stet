// How a patch did, beside the best recipe.
import icons { Icon }
import ../address
import ../copying { copy_or_show }
import ../game
import ../rules/judging { average, verdict }
import ../rules/mixing { can_color }
import ../rules/results { Batch, results_of }
import ../scoops { Scoops }
import ./spectrum { Spectrum }

action copy_link() {
  skip if running

  at = game.shift.at
  link = address.link_to_patch(game.rainbow, at, game.shift.patches[at])
  await copy_or_show(link, link, "A link to this patch is copied.")
}

pub view Report() {
  results = results_of(game.shift) else return
  (patch, best, note) = (results.patch, results.best, results.note)

  <section class="panel">
    <header>
      <h2 tabindex="-1" autofocus>"{patch.score}% · {verdict(patch.score).label}"</h2>
      if game.scores.size > 1 and average(game.scores) is some(so_far) {
        <p>"Your average is {so_far}%."</p>
      }
    </header>
    <div class="findings">
      <div class="recipes">
        <RecipeCard id="yours" title="Your patch" batch={patch}/>
        <RecipeCard id="best" title="Best recipe" batch={best}/>
      </div>
      <aside class="note" aria-label="The foreman's note">
        <h3>{note.headline}</h3>
        <p>{note.detail}</p>
      </aside>
      <Spectrum mixed={patch} target={best}/>
    </div>
    <footer>
      <button on.click={copy_link()}>"Copy link"</button>
      <button on.click={game.tinker()}>"Tinker with it"</button>
      <MoveOn/>
    </footer>
  </section>
}

pub view MoveOn() {
  <button class="primary" on.click={game.move_on()}>
    if game.shift.is_finished() { "See the rainbow" } else { "Next gap" }
    <Icon name={icons.arrow_right}/>
  </button>
}

// Every bar has the same length, so that two recipes' proportions can be compared.
view RecipeCard(title: Str, batch: Batch, ...div) {
  recipe = batch.recipe

  <div class="recipe" ...>
    <div class="swatch" style.background-color="{batch.color}"></div>
    <h3>{title}</h3>
    <div class="bar" aria-hidden="true">
      for i, scoop in recipe.sorted_by(scoop => Int(scoop)) key i {
        <span style.background-color="{can_color(scoop)}"></span>
      }
    </div>
    <Scoops recipe={recipe}/>
  </div>
}
