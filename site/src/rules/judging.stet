// How good a patch is. The judge sees two colors, and never a recipe.
import colors { Color }

pub type Score = Int where 0 <= it <= 100

// A difference of 0.02 in Oklab is about the least that people notice, and costs 10 points.
const points_per_distance = 500.0

// How far a color is from the target, along each of Oklab's axes.
pub fn offset(made: Color, target: Color) -> (F64, F64, F64) {
  (lightness, a, b) = made.to_oklab()
  (target_lightness, target_a, target_b) = target.to_oklab()
  (lightness - target_lightness, a - target_a, b - target_b)
}

// How different two colors look.
fn distance(made: Color, target: Color) -> F64 {
  (lightness, a, b) = offset(made, target)
  lightness.hypot(a.hypot(b))
}

pub fn score(made: Color, target: Color) -> Score {
  claim (result == 100) == (made == target)

  if made == target { return 100 }
  (100.0 - distance(made, target) * points_per_distance).round().to_int_clamped(0, 99)
}

pub table Verdict | label: Str {
  perfect         | "A perfect match"
  invisible       | "You'd never know"
  close           | "Good from the ground"
  patchy          | "The seam shows"
  eyesore         | "An eyesore"
}

pub table verdict(points: Score) -> Verdict {
  100     => :perfect
  90..=99 => :invisible
  75..=89 => :close
  50..=74 => :patchy
  else    => :eyesore
}

// The mean, rounded down, so that only perfect patches add up to a perfect rainbow.
pub fn average(scores: [Score]) -> Score? {
  claim (result is none) == scores.is_empty()
  claim if result is some(mean) {
    mean * scores.size <= scores.sum() < (mean + 1) * scores.size
      and (mean == 100) == scores.all(points => points == 100)
  }

  if scores.is_empty() { return none }
  scores.sum() / scores.size
}
