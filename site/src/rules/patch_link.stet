// A patch as a link spells it, such as "2cloud-1plum".
import ./advice { scoops_of }
import ./job { Job }
import ./mixing { Recipe }
import ./pigments { Pigment }
import ./shift { bucket_size }

// `at` is its job's position in the order of play, from 0.
pub data SentPatch { at: Int, recipe: Recipe }

// The paints are in the order that their cans stand in.
pub fn spell(recipe: Recipe) -> Text {
  paints = Pigment.all.filter(paint => recipe.has(paint))
  paints.map(paint => "{scoops_of(recipe, paint)}{paint.name}").join("-")
}

// Reads the values that a link gives for `gap` and `patch`.
pub fn read_patch(gap: Str, patch: Str, jobs: [Job]) -> SentPatch? {
  at = (try gap.parse_digits(10)) - 1
  SentPatch { at, recipe: try read_recipe(patch, try jobs.get(at)) }
}

fn read_recipe(text: Str, job: Job) -> Recipe? {
  var scoops = List<Pigment>()
  for part in text.split('-') {
    (count, paint) = try read_amount(part)
    if not job.cans.has(paint) or scoops.has(paint) { return none }
    if count < 1 or count > bucket_size - scoops.size { return none }
    scoops += List.filled(count, paint)
  }

  Recipe.of(scoops)
}

// Reads a part such as "2cloud".
fn read_amount(part: Str) -> (Int, Pigment)? {
  paint = try Pigment.all.first_where(it => part.ends_with(it.name))
  digits = try part.strip_suffix(paint.name)
  (try digits.parse_digits(10), paint)
}
