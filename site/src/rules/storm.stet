// Makes up a storm's seven jobs from its number, so that a link gives everyone the same ones.
import random { Rng }
import ./bands { Band }
import ./job { Job, longest_recipe }
import ./mixing { Recipe, mix }
import ./numbering { RainbowNumber }
import ./pigments { Pigment }

pub type StormNumber = RainbowNumber

// How many paints a job's recipe has, and how many other cans are there to mislead.
data Difficulty { paints: Int, spares: Int }

const difficulties = [
  Difficulty { paints: 2, spares: 0 },
  Difficulty { paints: 2, spares: 1 },
  Difficulty { paints: 2, spares: 1 },
  Difficulty { paints: 3, spares: 0 },
  Difficulty { paints: 3, spares: 1 },
  Difficulty { paints: 3, spares: 1 },
  Difficulty { paints: 3, spares: 2 },
]

// A recipe that takes no thought has to score less than this.
const lazy_limit = 88

pub fn jobs_after(storm: StormNumber) -> List<Job> {
  // There's one gap in each band.
  claim is_permutation(result.map(job => job.band), Band.all)

  var rng = random.new(storm)
  var jobs = List<Job>()
  bands = order_of_work(edit rng)
  for i, band in bands {
    invariant jobs.map(job => job.band) == bands[..i]

    jobs.push(find_job(edit rng, band, difficulties[i]))
  }

  jobs
}

// Everyone has mixed a green, an orange and a violet, so those come first.
fn order_of_work(edit rng: Rng) -> List<Band> {
  claim is_permutation(result, Band.all)

  var familiar: List<Band> = [:green, :orange, :violet]
  var others: List<Band> = [:red, :yellow, :blue, :indigo]
  rng.shuffle(edit familiar)
  rng.shuffle(edit others)
  familiar + others
}

// Tries recipes at random, which takes a few hundred tries. Starting from the recipe is what makes
// every target possible.
fn find_job(edit rng: Rng, band: Band, difficulty: Difficulty) -> Job {
  claim result.band == band

  loop {
    cans = rng.sample(Pigment.all, difficulty.paints + difficulty.spares)
    best = random_recipe(edit rng, cans[..difficulty.paints])
    job = Job(band, cans.sorted_by(can => Int(can)), best)
    if band.could_be(job.target) and is_worth_setting(job) { return job }
  }
}

pub fn random_recipe(edit rng: Rng, paints: [Pigment]) -> Recipe {
  claim result.size <= longest_recipe
  claim every scoop in result { paints.has(scoop) }
  claim every paint in paints { result.has(paint) }

  var scoops: List<Pigment> = paints
  size = paints.size + 1 + rng.below(longest_recipe - paints.size)
  while scoops.size < size {
    // Repeating an earlier scoop favors lopsided recipes, which strong paints need.
    scoops.push(scoops[rng.below(scoops.size)])
  }

  scoops.sorted_by(scoop => Int(scoop))
}

pub fn is_worth_setting(job: Job) -> Bool { is_in_lowest_terms(job) and takes_thought(job) }

fn is_in_lowest_terms(job: Job) -> Bool {
  var divisor = 0
  for can in job.cans {
    divisor = divisor.gcd(job.best().count(scoop => scoop == can))
  }

  divisor == 1
}

// No can is good enough by itself, nor is one scoop of each, and no paint can be left out.
fn takes_thought(job: Job) -> Bool {
  job.score(copy job.cans) < lazy_limit
    and job.cans.all(can => job.score([can]) < lazy_limit)
    and job.best().all(paint => job.score(job.best().filter(scoop => scoop != paint)) < lazy_limit)
}

const names = [
  "Agnes", "Barnaby", "Clementine", "Dougal", "Edith", "Fergus", "Greta", "Horace", "Imogen",
  "Jasper", "Kiki", "Leopold", "Mabel", "Norbert", "Ottoline", "Percy", "Queenie", "Rufus",
  "Sybil", "Tobias", "Ursula", "Vernon", "Winifred",
]

pub fn name_of(storm: StormNumber) -> Text { "Storm {names[storm % names.size]}" }
