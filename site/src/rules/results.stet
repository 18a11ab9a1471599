// What the page may know of a job once it's been committed, and not before.
import colors { Color }
import ./bands { Band }
import ./job { Job }
import ./judging { Score }
import ./mixing { Recipe, mix, order_never_matters, spectrum }
import ./note { Note, is_fair, note_on }
import ./patch_link { SentPatch, a_link_reads_back, read_patch, spell }
import ./play { Play }
import ./shift { Shift, can_be_poured, fits }

// A recipe that's been stirred. `reflected` has a fraction for each Wavelength.
pub data Batch { recipe: Recipe, color: Color, reflected: List<F64>, score: Score }

pub data Results { patch: Batch, best: Batch, note: Note }

spec fn is_made_from(batch: Batch, scoops: Recipe, job: Job) -> Bool {
  batch.recipe == scoops
    and batch.color == mix(scoops)
    and identical(batch.reflected, spectrum(scoops))
    and batch.score == job.score(scoops)
}

fn stir(recipe: Recipe, job: Job) -> Batch {
  Batch { recipe, color: mix(recipe), reflected: spectrum(recipe), score: job.score(recipe) }
}

// The patch for the job on the bench, beside the best recipe.
pub fn results_of(shift: Shift) -> Results? {
  spec job = shift.jobs[shift.at]
  claim never panics
  claim (result is none) == (shift.at >= shift.patches.size)
  claim if result is some(shown) {
    is_made_from(shown.patch, shift.patches[shift.at], job)
      and is_made_from(shown.best, job.best(), job)
      and is_fair(shown.note, job, shift.patches[shift.at])
  }

  // The recipe that's called the best does match the target.
  claim if result is some(shown) { shown.best.color == job.target and shown.best.score == 100 }

  patch = try shift.patches.get(shift.at)
  Results {
    patch: stir(patch, shift.job()),
    best: stir(shift.job().best(), shift.job()),
    note: note_on(shift.job(), patch),
  }
}

// What's in the bucket now, for tinkering with.
pub fn trial_of(shift: Shift) -> Batch? {
  claim never panics
  claim (result is none) == (shift.at >= shift.patches.size or shift.bucket.is_empty())
  claim if result is some(trial) { is_made_from(trial, shift.bucket, shift.jobs[shift.at]) }

  if not shift.is_committed() { return none }
  stir(try Recipe.of(copy shift.bucket), shift.job())
}

pub data Card { band: Band, target: Color, patch: Batch }

// A friend's patch. Anyone can type a recipe into a link, so this waits until the player's own
// patch is up in that gap, or it would be a way to stir before committing.
pub fn card_for(sent: SentPatch, play: Play) -> Card? {
  spec jobs = play.shift.jobs
  spec patches_up =
    play.shift.patches.size - (if play.phase is :stirring | :painting { 1 } else { 0 })
  claim never panics
  claim (result is not none)
    == (0 <= sent.at < patches_up and can_be_poured(sent.recipe, jobs[sent.at]))
  claim if result is some(card) {
    card.band == jobs[sent.at].band
      and card.target == jobs[sent.at].target
      and is_made_from(card.patch, sent.recipe, jobs[sent.at])
  }

  // No link tells of the gap that's being poured for, stirred or painted, or of one that's to come.
  claim if play.phase is :pouring | :stirring | :painting and sent.at >= play.shift.at {
    result is none
  }

  if not (0 <= sent.at < play.scores().size) { return none }
  job = play.shift.jobs[sent.at]
  if not fits(sent.recipe, job) { return none }
  Card { band: job.band, target: job.target, patch: stir(sent.recipe, job) }
}

// A patch's link gives a friend the color and the score that its own report has.
pub proof fn a_card_agrees_with_the_report(mine: Shift, friends: Play) {
  spec patches_up = friends.scores().size

  require identical(friends.shift.jobs, mine.jobs), mine.at < patches_up, mine.is_committed()

  claim results_of(mine) is some(report)
    and read_patch("{mine.at + 1}", spell(report.patch.recipe), mine.jobs) is some(sent)
    and card_for(sent, friends) is some(card)
    and card.patch.color == report.patch.color
    and card.patch.score == report.patch.score
    and card.target == report.best.color

  a_link_reads_back(mine.jobs, mine.at, mine.patches[mine.at])
  if read_patch("{mine.at + 1}", spell(mine.patches[mine.at]), mine.jobs) is some(sent) {
    order_never_matters(mine.patches[mine.at], sent.recipe)
  }
}
