// What color a recipe makes.
import colors { Color }
import ./light { Wavelength }
import ./pigments { Pigment, absorption_unit }

// Some scoops, in the order that they were poured. The limit is far more than a bucket holds, and
// is only here to keep the sums from overflowing.
pub type Recipe = List<Pigment> where 1 <= it.size <= 10_000

// The light that a mixture absorbs, for each part that it scatters. This is all that the rest of
// the mixing knows of a recipe. It's worked out in whole numbers, since a sum of floats would
// change a little with the order of pouring.
fn murkiness(scoops: Recipe, light: Wavelength) -> Int {
  scoops.sum(scoop => scoop.absorption(light)) / scoops.sum(scoop => scoop.scattering())
}

fn murkiness_by_wavelength(scoops: Recipe) -> List<Int> {
  Wavelength.all.map(light => murkiness(scoops, light))
}

// Kubelka and Munk's law, for a coat that's too thick to see through.
fn reflectance(murk: Int) -> F64 {
  ratio = F64(murk) / F64(absorption_unit)
  1.0 + ratio - (ratio * ratio + 2.0 * ratio).sqrt()
}

// The fraction of each Wavelength that the mixture reflects.
pub fn spectrum(scoops: Recipe) -> List<F64> { murkiness_by_wavelength(scoops).map(reflectance) }

pub fn mix(scoops: Recipe) -> Color {
  claim never panics

  light.color_of(spectrum(scoops))
}

// The paint as it looks in its can.
pub fn can_color(pigment: Pigment) -> Color { mix([pigment]) }

proof fn same_murkiness_when_doubled(scoops: Recipe, doubled: Recipe, light: Wavelength) {
  require is_permutation(scoops + scoops, doubled)
  claim murkiness(doubled, light) == murkiness(scoops, light)

  permutation_sum(scoops + scoops, doubled, scoop => scoop.absorption(light))
  permutation_sum(scoops + scoops, doubled, scoop => scoop.scattering())
}

pub proof fn order_never_matters(scoops: Recipe, reordered: Recipe) {
  require is_permutation(scoops, reordered)
  claim mix(reordered) == mix(scoops)

  prove murkiness_by_wavelength(reordered) == murkiness_by_wavelength(scoops)
}

// `doubled` has every scoop twice, in any order.
pub proof fn doubling_keeps_the_color(scoops: Recipe, doubled: Recipe) {
  require is_permutation(scoops + scoops, doubled)
  claim mix(doubled) == mix(scoops)

  prove every light: Wavelength { murkiness(doubled, light) == murkiness(scoops, light) } by {
    same_murkiness_when_doubled(scoops, doubled, light)
  }

  prove murkiness_by_wavelength(doubled) == murkiness_by_wavelength(scoops)
}
