// What color a recipe makes.
import colors { Color }
import ./light { Wavelength }
import ./pigments { Pigment, absorption_unit }

// Some scoops, in the order that they were poured. The limit is far more than a bucket holds, and
// is only here to keep the sums from overflowing.
pub type Recipe = List<Pigment> where 1 <= it.size <= 10_000

// This is `count_of` for code that runs, since only a claim can call that.
pub fn scoops_of(scoops: [Pigment], pigment: Pigment) -> Int {
  claim result == scoops.count_of(pigment)

  scoops.count(scoop => scoop == pigment)
}

// The light that a mixture absorbs, for each part that it scatters. This is all that the rest of
// the mixing knows of a recipe. It's worked out in whole numbers, since a sum of floats would
// change a little with the order of pouring.
fn murkiness(scoops: Recipe, light: Wavelength) -> Int {
  scoops.sum(scoop => scoop.absorption(light)) / scoops.sum(scoop => scoop.scattering())
}

fn murkiness_by_wavelength(scoops: Recipe) -> List<Int> {
  Wavelength.all.map(light => murkiness(scoops, light))
}

// Kubelka and Munk's law, for a coat that's too thick to see through.
fn reflectance(murk: Int) -> F64 {
  ratio = F64(murk) / F64(absorption_unit)
  1.0 + ratio - (ratio * ratio + 2.0 * ratio).sqrt()
}

// The fraction of each Wavelength that the mixture reflects.
pub fn spectrum(scoops: Recipe) -> List<F64> { murkiness_by_wavelength(scoops).map(reflectance) }

pub fn mix(scoops: Recipe) -> Color {
  claim never panics

  light.color_of(spectrum(scoops))
}

// The paint as it looks in its can.
pub fn can_color(pigment: Pigment) -> Color { mix([pigment]) }

// The help's example: a scoop of Thunder Blue, with each of these numbers of Primrose Yellow.
pub fn swamping_example() -> List<(Int, Color)> {
  [0, 1, 3, 7, 15].map(
    yellows => (yellows, mix([Pigment.thunder] + List.filled(yellows, Pigment.primrose)))
  )
}

proof fn same_murkiness_when_doubled(scoops: Recipe, doubled: Recipe, light: Wavelength) {
  require is_permutation(scoops + scoops, doubled)
  claim murkiness(doubled, light) == murkiness(scoops, light)

  permutation_sum(scoops + scoops, doubled, scoop => scoop.absorption(light))
  permutation_sum(scoops + scoops, doubled, scoop => scoop.scattering())
}

pub proof fn order_never_matters(scoops: Recipe, reordered: Recipe) {
  require is_permutation(scoops, reordered)
  claim mix(reordered) == mix(scoops)

  prove murkiness_by_wavelength(reordered) == murkiness_by_wavelength(scoops)
}

// `doubled` has every scoop twice, in any order.
pub proof fn doubling_keeps_the_color(scoops: Recipe, doubled: Recipe) {
  require is_permutation(scoops + scoops, doubled)
  claim mix(doubled) == mix(scoops)

  prove every light: Wavelength { murkiness(doubled, light) == murkiness(scoops, light) } by {
    same_murkiness_when_doubled(scoops, doubled, light)
  }

  prove murkiness_by_wavelength(doubled) == murkiness_by_wavelength(scoops)
}

pub spec fn has_larger_share(pigment: Pigment, recipe: [Pigment], other: [Pigment]) -> Bool {
  recipe.count(scoop => scoop == pigment) * other.size
    > other.count(scoop => scoop == pigment) * recipe.size
}

// Only the proportions matter. Shares add up to the whole, so if none is larger, none is smaller.
pub proof fn the_same_shares_make_the_same_color(scoops: Recipe, other: Recipe) {
  require every pigment in scoops { not has_larger_share(pigment, scoops, other) }
  claim mix(scoops) == mix(other)

  prove every light: Wavelength { murkiness(scoops, light) == murkiness(other, light) } by {
    same_murkiness_at_the_same_shares(scoops, other, light)
  }

  prove murkiness_by_wavelength(scoops) == murkiness_by_wavelength(other)
}

proof fn same_murkiness_at_the_same_shares(scoops: Recipe, other: Recipe, light: Wavelength) {
  require every pigment in scoops { not has_larger_share(pigment, scoops, other) }
  claim murkiness(scoops, light) == murkiness(other, light)

  sums_of_batches(scoops, other.size, other, scoops.size, scoop => scoop.absorption(light))
  sums_of_batches(scoops, other.size, other, scoops.size, scoop => scoop.scattering())
  scaling_keeps_a_quotient(
    scoops.sum(scoop => scoop.absorption(light)),
    scoops.sum(scoop => scoop.scattering()),
    other.size,
  )
  scaling_keeps_a_quotient(
    other.sum(scoop => scoop.absorption(light)),
    other.sum(scoop => scoop.scattering()),
    scoops.size,
  )
}

proof fn scaling_keeps_a_quotient(top: Int, bottom: Int, times: Int) {
  require top >= 0, bottom > 0, times > 0
  claim (top * times) / (bottom * times) == top / bottom
}

// Compares `m` batches of `a` with `n` batches of `b`, by setting one pigment aside at a time.
proof fn sums_of_batches(a: [Pigment], m: Int, b: [Pigment], n: Int, f: fn(Pigment) -> Int) {
  require m > 0, n > 0
  require every pigment in a {
    a.count(scoop => scoop == pigment) * m <= b.count(scoop => scoop == pigment) * n
  }

  decreases a.size
  claim a.size * m <= b.size * n
  claim if a.size * m == b.size * n { a.sum(f) * m == b.sum(f) * n }

  pigment = a.first() else return
  set_aside(a, pigment, f)
  set_aside(b, pigment, f)
  sums_of_batches(a.filter(scoop => scoop != pigment), m, b.filter(scoop => scoop != pigment), n, f)
}

proof fn set_aside(scoops: [Pigment], pigment: Pigment, f: fn(Pigment) -> Int) {
  spec rest = scoops.filter(scoop => scoop != pigment)
  spec count = scoops.count(scoop => scoop == pigment)
  claim scoops.size == rest.size + count and scoops.sum(f) == rest.sum(f) + count * f(pigment)
  claim every other: Pigment {
    other == pigment or rest.count(scoop => scoop == other) == scoops.count(scoop => scoop == other)
  }

  if scoops.size > 0 { set_aside(scoops[1..], pigment, f) }
}
