// One paint's page in the book.
import ../rules/book { worst_patches }
import ../rules/ledger { Mark, Sheet }
import ../rules/mixing { can_color }
import ../rules/pigments { Pigment }
import ../rules/rainbow { Rainbow }
import ../rules/round { PracticePaint }
import ../scoops { Scoops }
import ../spot { Spot }
import ./rounds { Rounds }

// `on.open` is sent when a round has been opened.
pub view PaintPage(paint: Pigment, sheets: List<Sheet>, on.open) {
  live worst = worst_patches(paint, sheets)

  <div class="title">
    <span class="swatch" style.background-color="{can_color(paint)}"></span>
    <h3 tabindex="-1" autofocus>{paint.label}</h3>
    <small>{paint.strength.name}</small>
  </div>
  if PracticePaint.of(paint) is some(practiced) {
    <Rounds paint={practiced} on.open={on.open()}/>
  } else {
    <p class="muted">"No rainbow color uses it, so it's best left in its can."</p>
  }
  <h4>"The worst patches that blamed it"</h4>
  if @worst.is_empty() {
    <p class="muted">"No note has blamed it yet."</p>
  } else {
    <ol class="worst">
      for mark in @worst key (mark.number, mark.gap) {
        <Patch mark={mark}/>
      }
    </ol>
  }
}

view Patch(mark: Mark) {
  <li>
    <Spot class="colors" patch={mark.color} target={mark.target}/>
    <h5>"{Rainbow.after_storm(mark.number).title()}, {mark.band.name}, {mark.score}%"</h5>
    <dl>
      <dt>"Your patch"</dt>
      <dd><Scoops recipe={mark.recipe}/></dd>
      <dt>"Best recipe"</dt>
      <dd><Scoops recipe={mark.best}/></dd>
    </dl>
  </li>
}
