// What the page may know of a job once it's been committed, and not before.
import colors { Color }
import ./job { Job }
import ./judging { Score }
import ./mixing { Recipe, mix, spectrum }
import ./note { Note, is_fair, note_on }
import ./shift { Shift }

// A recipe that's been stirred. `reflected` has a fraction for each Wavelength.
pub data Batch { recipe: Recipe, color: Color, reflected: List<F64>, score: Score }

pub data Results { patch: Batch, best: Batch, note: Note }

spec fn is_made_from(batch: Batch, scoops: Recipe, job: Job) -> Bool {
  batch.recipe == scoops
    and batch.color == mix(scoops)
    and identical(batch.reflected, spectrum(scoops))
    and batch.score == job.score(scoops)
}

fn stir(recipe: Recipe, job: Job) -> Batch {
  Batch { recipe, color: mix(recipe), reflected: spectrum(recipe), score: job.score(recipe) }
}

// The patch for the job on the bench, beside the best recipe.
pub fn results_of(shift: Shift) -> Results? {
  spec job = shift.jobs[shift.at]
  claim never panics
  claim (result is none) == (shift.at >= shift.patches.size)
  claim if result is some(shown) {
    is_made_from(shown.patch, shift.patches[shift.at], job)
      and is_made_from(shown.best, job.best(), job)
      and is_fair(shown.note, job, shift.patches[shift.at])
  }

  // The recipe that's called the best does match the target.
  claim if result is some(shown) { shown.best.color == job.target and shown.best.score == 100 }

  patch = try shift.patches.get(shift.at)
  Results {
    patch: stir(patch, shift.job()),
    best: stir(shift.job().best(), shift.job()),
    note: note_on(shift.job(), patch),
  }
}

// What's in the bucket now, for tinkering with.
pub fn trial_of(shift: Shift) -> Batch? {
  claim never panics
  claim (result is none) == (shift.at >= shift.patches.size or shift.bucket.is_empty())
  claim if result is some(trial) { is_made_from(trial, shift.bucket, shift.jobs[shift.at]) }

  if not shift.is_committed() { return none }
  stir(try Recipe.of(copy shift.bucket), shift.job())
}
