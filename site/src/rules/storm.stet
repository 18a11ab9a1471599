// Makes up a storm's seven jobs from its number, so that a link gives everyone the same ones.
import random { Rng }
import ./bands { Band }
import ./job { Job }
import ./job_search { is_worth_setting, random_recipe }
import ./mixing { mix }
import ./numbering { RainbowNumber }
import ./pigments { Pigment }

pub type StormNumber = RainbowNumber

// How many paints a job's recipe has, and how many other cans are there to mislead.
data Difficulty { paints: Int, spares: Int }

const difficulties = [
  Difficulty { paints: 2, spares: 0 },
  Difficulty { paints: 2, spares: 1 },
  Difficulty { paints: 2, spares: 1 },
  Difficulty { paints: 3, spares: 0 },
  Difficulty { paints: 3, spares: 1 },
  Difficulty { paints: 3, spares: 1 },
  Difficulty { paints: 3, spares: 2 },
]

pub fn jobs_after(storm: StormNumber) -> List<Job> {
  // There's one gap in each band.
  claim is_permutation(result.map(job => job.band), Band.all)

  var rng = random.new(storm)
  var jobs = List<Job>()
  bands = order_of_work(edit rng)
  for i, band in bands {
    invariant jobs.map(job => job.band) == bands[..i]

    jobs.push(find_job(edit rng, band, difficulties[i]))
  }

  jobs
}

// Everyone has mixed a green, an orange and a violet, so those come first.
fn order_of_work(edit rng: Rng) -> List<Band> {
  claim is_permutation(result, Band.all)

  var familiar: List<Band> = [:green, :orange, :violet]
  var others: List<Band> = [:red, :yellow, :blue, :indigo]
  rng.shuffle(edit familiar)
  rng.shuffle(edit others)
  familiar + others
}

// Tries recipes at random, which takes a few hundred tries. Starting from the recipe is what makes
// every target possible.
fn find_job(edit rng: Rng, band: Band, difficulty: Difficulty) -> Job {
  claim result.band == band

  loop {
    cans = rng.sample(Pigment.all, difficulty.paints + difficulty.spares)
    best = random_recipe(edit rng, cans[..difficulty.paints])
    job = Job(band, cans.sorted_by(can => Int(can)), best)
    if band.could_be(job.target) and is_worth_setting(job) { return job }
  }
}

const names = [
  "Agnes", "Barnaby", "Clementine", "Dougal", "Edith", "Fergus", "Greta", "Horace", "Imogen",
  "Jasper", "Kiki", "Leopold", "Mabel", "Norbert", "Ottoline", "Percy", "Queenie", "Rufus",
  "Sybil", "Tobias", "Ursula", "Vernon", "Winifred",
]

pub fn name_of(storm: StormNumber) -> Text { "Storm {names[storm % names.size]}" }
