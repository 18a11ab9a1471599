// A spot of a patch, on a card of its target. The caller's sheet gives the card its size, and sets
// `--spot-width`.
import colors { Color }

pub view Spot(patch: Color, target: Color, ...span) {
  <span class="target" style.background-color="{target}" ...>
    <span class="patch" style.background-color="{patch}"></span>
  </span>
}
