// The rainbow's bands, and which colors can pass for each.
import colors { Color }

// A color by its hue in degrees, its lightness from 0 to 1 and its chroma, as in Oklch.
pub data Shade { hue: F64, lightness: F64, chroma: F64 }

pub fn shade_of(color: Color) -> Shade {
  (lightness, a, b) = color.to_oklab()
  Shade { hue: b.atan2(a).to_degrees().floor_mod(360.0), lightness, chroma: a.hypot(b) }
}

// These go from the outside of the bow to the inside.
pub table Band | label: Str | hue: F64 | darkest: F64 | lightest: F64 | least_chroma: F64 {
  red          | "Red"      | 20.0     | 0.56         | 0.70          | 0.15
  orange       | "Orange"   | 56.0     | 0.69         | 0.82          | 0.12
  yellow       | "Yellow"   | 95.0     | 0.84         | 0.93          | 0.11
  green        | "Green"    | 146.0    | 0.62         | 0.82          | 0.11
  blue         | "Blue"     | 238.0    | 0.57         | 0.76          | 0.10
  indigo       | "Indigo"   | 274.0    | 0.44         | 0.56          | 0.11
  violet       | "Violet"   | 314.0    | 0.52         | 0.72          | 0.11
}

const hue_leeway = 13.0

pub fn Band.could_be(self, color: Color) -> Bool {
  shade = shade_of(color)
  (shade.hue - @hue).abs() <= hue_leeway
    and @darkest <= shade.lightness <= @lightest
    and shade.chroma >= @least_chroma
}
