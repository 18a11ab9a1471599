// A patch as a link spells it, such as "2cloud-1plum".
import ./advice { scoops_of }
import ./mixing { Recipe }
import ./pigments { Pigment }

// The paints are in the order that their cans stand in.
pub fn spell(recipe: Recipe) -> Text {
  paints = Pigment.all.filter(paint => recipe.has(paint))
  paints.map(paint => "{scoops_of(recipe, paint)}{paint.name}").join("-")
}
