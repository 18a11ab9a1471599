// Makes up a practice round's three jobs from its paint and number, so that a link gives everyone
// the same ones.
import random { Rng }
import ./bands { Band }
import ./job { Job }
import ./job_search { is_worth_setting, random_recipe }
import ./mixing { mix }
import ./numbering { RainbowNumber }
import ./pigments { Pigment }

// No rainbow color uses Soot Black. Each of the others is needed in two bands at least.
pub type PracticePaint = Pigment where it != :soot

pub type RoundNumber = RainbowNumber

pub fn jobs_to_practice(paint: PracticePaint, round: RoundNumber) -> List<Job> {
  // There are three gaps, in different bands.
  claim result.size == 3
  claim every band: Band { result.count(job => job.band == band) <= 1 }

  // Each offers the paint among three to five cans, and at least two need it.
  claim every job in result { job.cans.has(paint) and 3 <= job.cans.size <= 5 }
  claim result.count(job => job.best().has(paint)) >= 2

  // No two rounds share a seed, and none has a storm's.
  var rng = random.new(1_000_000 * (Int(paint) + 1) + round)

  // The jobs are played from the fewest cans up, so any may be the one that could do without the
  // paint. That one is found last, or it might take one of the only two bands that need it.
  var sizes = [3, 4, 5]
  rng.shuffle(edit sizes)
  first = find_job(edit rng, paint, sizes[0], [], true)
  second = find_job(edit rng, paint, sizes[1], [first.band], true)
  third = find_job(edit rng, paint, sizes[2], [first.band, second.band], false)
  [first, second, third].sorted_by(job => job.cans.size)
}

// Tries recipes at random, until one makes the color of a band that isn't `taken`.
fn find_job(edit rng: Rng, paint: Pigment, size: Int, taken: [Band], is_needed: Bool) -> Job {
  require 3 <= size <= 5
  claim not taken.has(result.band)
  claim result.cans.size == size and result.cans.has(paint)
  claim if is_needed { result.best().has(paint) }

  others = Pigment.all.filter(other => other != paint)
  loop {
    var cans = [paint] + rng.sample(others, size - 1)
    if not is_needed { rng.shuffle(edit cans) }

    // Few recipes have just two paints, so those would soon be known by heart if they came often.
    best = random_recipe(edit rng, cans[..if rng.below(5) == 0 { 2 } else { 3 }])
    target = mix(best)
    band = Band.all.first_where(it => not taken.has(it) and it.could_be(target)) else continue
    job = Job(band, cans.sorted_by(can => Int(can)), best)
    if is_worth_setting(job) { return job }
  }
}
