import ./helpers { every_recipe, green_job, scoops }
import ./storm { jobs_after }

test "a strong blue that swamped a weak yellow was underestimated" {
  recipe = scoops([(3, :primrose), (1, :thunder)])
  expect underestimated(green_job(), recipe) == :thunder
  expect crowded_out(green_job(), recipe) == :primrose
}

test "a weak paint can be underestimated too" {
  recipe = scoops([(15, :primrose), (1, :thunder)])
  expect underestimated(green_job(), recipe) == :primrose
  expect crowded_out(green_job(), recipe) == :thunder
}

test "the blame goes to the paint that did most harm, and not to the most scoops" {
  recipe = scoops([(3, :cloud), (7, :primrose), (1, :soot), (1, :thunder)])
  expect underestimated(green_job(), recipe) == :soot
}

test "black is blamed for a dark gray patch, and not the white that was nearly right" {
  best = scoops([(5, :cloud), (1, :primrose), (1, :thunder)])
  job = Job(:blue, [:cloud, :soot, :primrose, :thunder], best)
  expect underestimated(job, scoops([(3, :cloud), (1, :soot)])) == :soot
}

test "a single paint takes all the blame" {
  expect underestimated(green_job(), [:cloud, :cloud]) == :cloud
}

test "nothing is blamed in a larger batch of the best recipe" {
  recipe = scoops([(1, :thunder), (14, :primrose), (1, :thunder)])
  expect underestimated(green_job(), recipe) is none and crowded_out(green_job(), recipe) is none
}

test "every patch that's off color has a paint to blame, and one that it lacked" (
  first: Pigment,
  rest: List<Pigment>,
) {
  recipe = [first] + rest
  if green_job().score(recipe) == 100 { return }
  expect underestimated(green_job(), recipe) is not none
  expect crowded_out(green_job(), recipe) is not none
}

// What the best recipe would score if its only fault were too much of this paint. Scoops of it are
// added to a large batch, until it has the share that it has in `recipe`.
fn score_of_one_mistake(job: Job, recipe: Recipe, pigment: Pigment) -> Int {
  if recipe.all(scoop => scoop == pigment) { return job.score(recipe) }
  var batch = job.best().flat_map(scoop => List.filled(10, scoop))
  while scoops_of(batch, pigment) * recipe.size < scoops_of(recipe, pigment) * batch.size {
    batch.push(pigment)
  }

  job.score(batch)
}

test "an eyesore isn't blamed on a slip that nobody would see, if it had a real mistake" {
  for job in jobs_after(each(1..=12)) {
    for recipe in every_recipe(job.cans, 6).filter(recipe => job.score(recipe) < 50) {
      culprit = underestimated(job, recipe) else panic("an eyesore is off color")
      if job.cans.any(can => score_of_one_mistake(job, recipe, can) < 50) {
        expect score_of_one_mistake(job, recipe, culprit) < 90
      }
    }
  }
}

test "white isn't blamed for a patch that's too dark, if there was too much of anything else" {
  for job in jobs_after(each(1..=12)) {
    for recipe in every_recipe(job.cans, 6) {
      if not differences(mix(recipe), job.target).has("darker") { continue }
      if recipe.any(scoop => scoop != :cloud and excess(scoop, recipe, job.best()) > 0) {
        expect underestimated(job, recipe) != :cloud
      }
    }
  }
}

fn shade(lightness: F64, chroma: F64, hue: F64) -> Color {
  colors.oklab(lightness, chroma * hue.to_radians().cos(), chroma * hue.to_radians().sin())
}

test "differences are named, with the largest first" {
  green = shade(0.7, 0.12, 146.0)
  expect differences(green, green).is_empty()
  expect differences(shade(0.6, 0.09, 146.0), green) == ["darker", "duller"]
  expect differences(shade(0.72, 0.17, 146.0), green) == ["more vivid", "lighter"]
  expect differences(shade(0.7, 0.12, 170.0), green) == ["bluer"]
  expect differences(shade(0.7, 0.12, 120.0), green) == ["yellower"]
}

test "a hue is followed past the end of the circle" {
  expect differences(shade(0.6, 0.15, 350.0), shade(0.6, 0.15, 20.0)) == ["more purple"]
  expect differences(shade(0.6, 0.15, 5.0), shade(0.6, 0.15, 314.0)) == ["redder"]
}

test "a red patch on a blue band isn't called bluer, nor a blue one on an orange band redder" {
  expect differences(mix([:poppy]), colors.rgb(0, 129, 183))[0] == "redder"
  expect differences(mix([:thunder]), colors.rgb(255, 174, 110))[0] == "bluer"
}

// The paint that each of the note's words for a hue brings to mind.
const namesakes: List<(Text, Pigment)> = [
  ("redder", :poppy), ("yellower", :primrose), ("greener", :lime), ("bluer", :thunder),
  ("more purple", :plum),
]

fn degrees_between(first: Color, second: Color) -> F64 {
  (shade_of(first).hue - shade_of(second).hue).to_radians().cos().acos().to_degrees()
}

test "a patch of a plain color is called by that color, on a target of any other" {
  for (word, paint) in namesakes {
    for hue in 0..360 {
      target = shade(0.7, 0.11, F64(hue))
      if degrees_between(mix([paint]), target) > 30.0 {
        expect differences(mix([paint]), target).has(word)
      }
    }
  }
}

// A paint's hue may be a little off the one that its word stands for, so there's some leeway.
test "a patch is never said to lean toward a color that it has moved away from" {
  for (word, paint) in namesakes {
    for made_hue in 0..360 by 5 {
      for target_hue in 0..360 by 5 {
        (made, target) = (shade(0.7, 0.11, F64(made_hue)), shade(0.7, 0.11, F64(target_hue)))
        if differences(made, target).has(word) {
          expect degrees_between(made, mix([paint])) < degrees_between(target, mix([paint])) + 25.0
        }
      }
    }
  }
}
