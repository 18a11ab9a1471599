// How to play.
import widgets/dialog
import widgets/shortcuts
import ./keys
import ./rules/job { longest_recipe }
import ./rules/mixing { swamping_example }

pub view HelpDialog(on.close) {
  <dialog.Dialog aria-label="How to play" on.close={on.close()}>
    <h2 tabindex="-1" autofocus>"How to play"</h2>
    <p>
      "A storm has torn seven gaps in the rainbow. For each one, pour the scoops that you think will "
      "make its color. You get one try, and there's no stirring until you commit."
    </p>
    <p>
      "Paints mix by absorbing light, so a strong one swamps a weak one. Here's a single scoop of "
      "fierce Thunder Blue, with more and more weak Primrose Yellow."
    </p>
    <ol>
      for (yellows, color) in swamping_example() key yellows {
        <li><span style.background-color="{color}"></span>"{yellows} yellow"</li>
      }
    </ol>
    <ul>
      <li>"Every color can be matched exactly, in {longest_recipe} scoops or fewer."</li>
      <li>"Only the proportions matter, and not the order or the size of the batch."</li>
      <li>"You're scored on the color that you make, whatever the recipe."</li>
    </ul>
    <p>
      "The "
      <strong>"Paint book"</strong>
      " shows which paints keep fooling you. A patch loses 100 "
      "minus its score, all charged to the paint that its note names. Choose a paint there to see "
      "its worst patches."
    </p>
    <p>
      <strong>"Practice"</strong> ", on a paint's page, gives you a round of three gaps that all "
      "offer that paint, and at least two need it. Rounds stay out of the logbook and the book's "
      "counts. The paint's page has their scores, so you can see whether you're improving."
    </p>
    <p>
      <strong>"Copy link"</strong> ", on a patch's report, lets you send that patch to a friend. "
      "They get a card with your recipe, its color and its score, once their own patch for that "
      "gap is up. Opening a link never changes anyone's patches or scores."
    </p>
    if not keys.commands.is_empty() {
      <details>
        <summary>"Keys that work now"</summary>
        <shortcuts.Sheet commands={keys.commands}/>
      </details>
    }
    <footer><button class="primary" on.click={on.close()}>"Back to work"</button></footer>
  </dialog.Dialog>
}
