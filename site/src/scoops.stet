// A recipe in words, such as "3 Puddle Blue + 1 Lime Green".
import ./rules/mixing { Recipe, scoops_of }
import ./rules/pigments { Pigment }

// The paints are in the order that their cans stand in.
pub view Scoops(recipe: Recipe) {
  <p>
    for i, can in Pigment.all.filter(paint => recipe.has(paint)) key i {
      if i > 0 { " + " }
      <span>"{scoops_of(recipe, can)} {can.label}"</span>
    }
  </p>
}
