// What storms and rounds share in searching for a job: a recipe to try, and whether it's worth
// setting. A change here changes the rainbow that a link gives.
import random { Rng }
import ./job { Job, longest_recipe }
import ./mixing { Recipe, scoops_of }
import ./pigments { Pigment }

// A recipe that takes no thought has to score less than this.
const lazy_limit = 88

pub fn random_recipe(edit rng: Rng, paints: [Pigment]) -> Recipe {
  claim result.size <= longest_recipe
  claim every scoop in result { paints.has(scoop) }
  claim every paint in paints { result.has(paint) }

  var scoops: List<Pigment> = paints
  size = paints.size + 1 + rng.below(longest_recipe - paints.size)
  while scoops.size < size {
    // Repeating an earlier scoop favors lopsided recipes, which strong paints need.
    scoops.push(scoops[rng.below(scoops.size)])
  }

  scoops.sorted_by(scoop => Int(scoop))
}

pub fn is_worth_setting(job: Job) -> Bool { is_in_lowest_terms(job) and takes_thought(job) }

fn is_in_lowest_terms(job: Job) -> Bool {
  var divisor = 0
  for can in job.cans { divisor = divisor.gcd(scoops_of(job.best(), can)) }

  divisor == 1
}

// No can is good enough by itself, nor is one scoop of each, and no paint can be left out.
fn takes_thought(job: Job) -> Bool {
  job.score(copy job.cans) < lazy_limit
    and job.cans.all(can => job.score([can]) < lazy_limit)
    and job.best().all(paint => job.score(job.best().filter(scoop => scoop != paint)) < lazy_limit)
}
