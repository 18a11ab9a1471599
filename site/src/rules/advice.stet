// Works out what went wrong with a recipe.
import colors { Color }
import ./bands { shade_of }
import ./job { Job }
import ./judging { offset }
import ./mixing { Recipe, has_larger_share, mix, scoops_of }
import ./pigments { Pigment }

// Positive if the pigment is a larger share of `recipe` than of `best`, and negative if it's a
// smaller one. The shares are multiplied out, so that nothing is rounded.
fn excess(pigment: Pigment, recipe: Recipe, best: Recipe) -> Int {
  scoops_of(recipe, pigment) * best.size - scoops_of(best, pigment) * recipe.size
}

// The pigment whose strength was underestimated. Of those that were poured too freely, it's the one
// that did the most harm, which may be a single scoop of something fierce.
pub fn underestimated(job: Job, recipe: Recipe) -> Pigment? {
  require recipe.size * job.best().size <= 10_000
  claim never panics
  claim if result is some(pigment) {
    recipe.has(pigment) and has_larger_share(pigment, recipe, job.best())
  } else {
    every pigment in recipe { not has_larger_share(pigment, recipe, job.best()) }
  }

  overpoured = recipe.filter(pigment => excess(pigment, recipe, job.best()) > 0)
  overpoured.max_by(pigment => harm(pigment, job, recipe))
}

// How far too much of this pigment, with nothing else wrong, would pull the target the way that the
// patch went. Taking it out of the patch wouldn't tell, as other mistakes would take its place.
fn harm(pigment: Pigment, job: Job, recipe: Recipe) -> F64 {
  require recipe.size * job.best().size <= 10_000
  claim never panics

  alone = offset(mix(with_share(pigment, job.best(), recipe)), job.target)
  whole = offset(mix(recipe), job.target)
  alone.0 * whole.0 + alone.1 * whole.1 + alone.2 * whole.2
}

// The recipe with this pigment at the share that it has in `model`, and the others in the same
// proportions to each other as before.
fn with_share(pigment: Pigment, recipe: Recipe, model: Recipe) -> Recipe {
  // The result has to be short enough for a Recipe. Any that fits the bucket is far within this.
  require recipe.size * model.size <= 10_000
  claim never panics

  others = recipe.filter(scoop => scoop != pigment)
  if others.is_empty() { return recipe }
  wanted = scoops_of(model, pigment)
  copies: Size = model.size - wanted
  kept = others.flat_map(scoop => List.filled(copies, scoop))
  prove kept.size + wanted * others.size == model.size * others.size
  kept + List.filled(wanted * others.size, pigment)
}

// The pigment that fell furthest short of its share.
pub fn crowded_out(job: Job, recipe: Recipe) -> Pigment? {
  claim if result is some(pigment) { has_larger_share(pigment, job.best(), recipe) }

  short = job.best().filter(pigment => excess(pigment, recipe, job.best()) < 0)
  short.min_by(pigment => excess(pigment, recipe, job.best()))
}

// How a color differs from the target, as in ["darker", "bluer"], with the largest difference
// first. One that's too small to see is left out.
pub fn differences(made: Color, target: Color) -> List<Text> {
  (shade, wanted) = (shade_of(made), shade_of(target))
  lighter = shade.lightness - wanted.lightness
  brighter = shade.chroma - wanted.chroma
  turn = degrees_apart(shade.hue, wanted.hue).to_radians()
  found: List<(F64, Text)> = [
    (lighter.abs(), if lighter > 0.0 { "lighter" } else { "darker" }),
    (brighter.abs(), if brighter > 0.0 { "more vivid" } else { "duller" }),
    (turn * min(shade.chroma, wanted.chroma), leaning(shade.hue, wanted.hue)),
  ]
  found.filter(((size, _)) => size >= least_seen).sorted_by(((size, _)) => -size).map(it => it.1)
}

const least_seen = 0.015

fn degrees_apart(hue: F64, other: F64) -> F64 {
  ((hue - other + 180.0).floor_mod(360.0) - 180.0).abs()
}

// Of the primary colors that a hue is nearer to than the wanted one is, this names the nearest.
fn leaning(hue: F64, wanted: F64) -> Text {
  primaries: List<(F64, Text)> = [
    (25.0, "redder"),
    (100.0, "yellower"),
    (148.0, "greener"),
    (255.0, "bluer"),
    (312.0, "more purple"),
  ]

  nearest = primaries.min_by(((at, _)) => {
    (from_hue, from_wanted) = (degrees_apart(hue, at), degrees_apart(wanted, at))

    // The target's own color goes last too, so that a green isn't called greener.
    goes_last = from_hue > from_wanted or from_wanted <= 15.0
    (goes_last, from_hue)
  })

  (nearest else panic("there are five primaries")).1
}
