// The paints that may be on the truck.
import json { Json }
import ./light { Wavelength }

// How much a scoop counts for in a mixture. One fierce scoop does the work of five weak ones.
pub table Strength | power: Int {
  weak             | 1
  mild             | 2
  strong           | 3
  fierce           | 5
}

pub table Pigment | label: Str        | strength: Strength {
  cloud           | "Cloud White"     | :mild
  soot            | "Soot Black"      | :strong
  mud             | "Mud Brown"       | :mild
  primrose        | "Primrose Yellow" | :weak
  marigold        | "Marigold Yellow" | :strong
  apricot         | "Apricot Orange"  | :weak
  coral           | "Coral Red"       | :weak
  poppy           | "Poppy Red"       | :strong
  blush           | "Blush Pink"      | :weak
  foxglove        | "Foxglove Pink"   | :strong
  plum            | "Plum Purple"     | :fierce
  bluebell        | "Bluebell Blue"   | :mild
  thunder         | "Thunder Blue"    | :fierce
  puddle          | "Puddle Blue"     | :weak
  mallard         | "Mallard Green"   | :strong
  lime            | "Lime Green"      | :mild
}

pub Pigment is Json

type Percent = Int where 1 <= it <= 100

// How much of each Wavelength a paint reflects, straight from the can. The curves are invented, but
// have the shapes of real pigments: a blue lets some green through, and so does a yellow.
table reflectances(pigment: Pigment) -> [Percent; 16] {
  :cloud    => [93, 93, 93, 93, 93, 93, 93, 93, 93, 93, 93, 93, 93, 93, 93, 93]
  :soot     => [3, 3, 3, 3, 3, 3, 3, 3, 3, 3, 3, 3, 3, 3, 3, 3]
  :mud      => [5, 5, 6, 7, 8, 10, 13, 18, 25, 31, 35, 37, 38, 39, 40, 41]
  :primrose => [10, 10, 11, 14, 28, 60, 82, 88, 90, 90, 90, 90, 90, 90, 90, 90]
  :marigold => [4, 4, 4, 4, 6, 14, 40, 66, 80, 86, 88, 89, 90, 90, 90, 90]
  :apricot  => [14, 14, 14, 15, 16, 18, 22, 30, 48, 72, 84, 88, 90, 90, 90, 90]
  :coral    => [16, 16, 15, 14, 13, 12, 12, 14, 22, 44, 74, 86, 90, 90, 90, 90]
  :poppy    => [5, 5, 5, 5, 5, 5, 5, 6, 9, 24, 60, 82, 88, 90, 90, 90]
  :blush    => [56, 60, 62, 58, 50, 42, 38, 38, 44, 62, 82, 88, 90, 90, 90, 90]
  :foxglove => [30, 36, 36, 28, 16, 8, 5, 5, 6, 12, 40, 72, 84, 88, 88, 88]
  :plum     => [30, 38, 38, 30, 16, 7, 4, 3, 3, 4, 6, 10, 18, 32, 48, 60]
  :bluebell => [48, 62, 72, 68, 50, 28, 15, 10, 8, 8, 8, 9, 12, 18, 28, 40]
  :thunder  => [18, 26, 36, 42, 40, 30, 18, 9, 5, 3, 3, 3, 3, 3, 3, 4]
  :puddle   => [56, 66, 76, 80, 80, 76, 66, 52, 38, 27, 21, 19, 19, 20, 22, 25]
  :mallard  => [16, 20, 26, 34, 46, 54, 50, 36, 20, 10, 6, 5, 5, 5, 6, 8]
  :lime     => [8, 8, 9, 12, 20, 40, 62, 68, 58, 42, 30, 24, 22, 22, 24, 28]
}

// Absorption is counted in millionths, so that mixing can be done in whole numbers.
pub const absorption_unit = 1_000_000

// How much light a scoop scatters back, which is the same at every wavelength.
pub fn Pigment.scattering(self) -> Int {
  claim 1 <= result <= 5

  @strength.power
}

// How much of this light a scoop absorbs. By Kubelka and Munk's law, a paint that reflects the
// fraction R absorbs (1 - R)² / 2R times what it scatters.
pub fn Pigment.absorption(self, light: Wavelength) -> Int {
  claim 0 <= result <= 250 * absorption_unit

  percent: Int = reflectances(self)[Int(light)]
  @scattering() * (absorption_unit * (100 - percent) * (100 - percent) / (200 * percent))
}
