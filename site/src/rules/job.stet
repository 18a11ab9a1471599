// One gap in the rainbow, and the cans that there are to fill it.
import colors { Color }
import ./bands { Band }
import ./judging { Score }
import ./mixing { Recipe, mix }
import ./pigments { Pigment }

// No target takes more scoops than this.
pub const longest_recipe = 8

pub type Job {
  pub readonly band: Band,
  pub readonly cans: List<Pigment>,
  recipe: Recipe,
  pub readonly target: Color,
}
  // Every target is made from a whole-number recipe, using the cans on offer.
  claim @target == mix(@recipe)
  claim every scoop in @recipe { @cans.has(scoop) }
  claim @recipe.size <= longest_recipe

pub fn Job.new(band: Band, cans: [Pigment], best: Recipe) -> Job {
  proved require best.size <= longest_recipe, best.all(scoop => cans.has(scoop))
  claim result.band == band and result.cans == cans and result.best() == best

  Job { band, cans, recipe: best, target: mix(best) }
}

// The answer. It's read through a function so that app.stet can claim who calls it.
pub fn Job.best(self) -> read Recipe { @recipe }

pub fn Job.score(self, recipe: Recipe) -> Score {
  // Any recipe that makes the target's color is perfect, and no other is.
  claim (result == 100) == (mix(recipe) == @target)

  judging.score(mix(recipe), @target)
}

pub proof fn recipes_are_judged_by_color(job: Job, recipe: Recipe, other: Recipe) {
  claim if job.score(recipe) returns points {
    if mix(other) == mix(recipe) { job.score(other) == points }
  }
}
