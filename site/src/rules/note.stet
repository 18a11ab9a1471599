// The foreman's note on a patch, in words.
import ./advice { crowded_out, differences, underestimated }
import ./job { Job }
import ./mixing { Recipe, has_larger_share, mix, scoops_of, the_same_shares_make_the_same_color }
import ./pigments { Pigment }

// `blamed` is the pigment that the headline names.
pub data Note { headline: Text, detail: Text, blamed: Pigment? = none }

// A patch that's off color gets one pigment blamed, which was overpoured. A perfect one gets none.
pub spec fn is_fair(note: Note, job: Job, recipe: Recipe) -> Bool {
  if mix(recipe) == job.target {
    note.blamed is none
      and (note.headline == "Nothing was underestimated."
        or note.headline == "A different recipe, and the very same color.")
  } else {
    any pigment in recipe {
      note.blamed == pigment
        and note.headline == "You underestimated {pigment.label}'s strength."
        and has_larger_share(pigment, recipe, job.best())
    }
  }
}

pub fn note_on(job: Job, recipe: Recipe) -> Note {
  claim is_fair(result, job, recipe)

  culprit = underestimated(job, recipe) else {
    proof the_same_shares_make_the_same_color(recipe, job.best())
    return praise(job, recipe)
  }

  if job.score(recipe) == 100 {
    return Note {
      headline: "A different recipe, and the very same color.",
      detail: "Nothing was underestimated. The rainbow only cares how it looks.",
    }
  }

  Note {
    headline: "You underestimated {culprit.label}'s strength.",
    detail: "{too_much(job, recipe, culprit)}{too_little(job, recipe)} {outcome(job, recipe)}",
    blamed: culprit,
  }
}

fn praise(job: Job, recipe: Recipe) -> Note {
  Note {
    headline: "Nothing was underestimated.",
    detail: if recipe.size == job.best().size {
      "That's the best recipe, scoop for scoop."
    } else {
      "That's the best recipe in a bigger batch, which makes the very same color."
    },
  }
}

// An exact half isn't rounded, or 1 scoop in 8 would read the same as 2 in 15.
fn percent(pigment: Pigment, recipe: Recipe) -> Text {
  share = 100.0 * F64(scoops_of(recipe, pigment)) / F64(recipe.size)
  if share - share.floor() == 0.5 { "{share.to_fixed(1)}%" } else { "{share.to_fixed(0)}%" }
}

fn too_much(job: Job, recipe: Recipe, culprit: Pigment) -> Text {
  poured = "It was {percent(culprit, recipe)} of your mix"
  if not job.best().has(culprit) { return "{poured}, and none was needed." }
  "{poured}, where {percent(culprit, job.best())} would do."
}

fn too_little(job: Job, recipe: Recipe) -> Text {
  short = crowded_out(job, recipe) else return ""
  had = if recipe.has(short) { percent(short, recipe) } else { "none" }
  " {short.label} needed {percent(short, job.best())}, and got {had}."
}

fn outcome(job: Job, recipe: Recipe) -> Text {
  match differences(mix(recipe), job.target)[..] {
    [] => "The difference hardly shows."
    [only] => "The patch came out {only}."
    [first, second, ..] => "The patch came out {first} and {second}."
  }
}
