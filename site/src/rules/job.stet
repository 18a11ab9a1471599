// One gap in the rainbow, and the cans that there are to fill it.
import colors { Color }
import ./bands { Band }
import ./judging { Score }
import ./mixing { Recipe, mix }
import ./pigments { Pigment }

// No target takes more scoops than this.
pub const longest_recipe = 8

pub type Job {
  pub readonly band: Band,
  pub readonly cans: List<Pigment>,
  pub readonly best: Recipe,
  pub readonly target: Color,
}
  // Every target is made from a whole-number recipe, using the cans on offer.
  claim @target == mix(@best)
  claim every scoop in @best { @cans.has(scoop) }
  claim @best.size <= longest_recipe

pub fn Job.new(band: Band, cans: [Pigment], best: Recipe) -> Job {
  require best.size <= longest_recipe, best.all(scoop => cans.has(scoop))

  Job { band, cans, best, target: mix(best) }
}

pub fn Job.score(self, recipe: Recipe) -> Score {
  // Any recipe that makes the target's color is perfect, and no other is.
  claim (result == 100) == (mix(recipe) == @target)

  judging.score(mix(recipe), @target)
}

pub proof fn recipes_are_judged_by_color(job: Job, recipe: Recipe, other: Recipe) {
  claim if job.score(recipe) returns points {
    if mix(other) == mix(recipe) { job.score(other) == points }
  }
}
