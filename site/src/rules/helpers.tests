import time
import ./job { Job }
import ./pigments { Pigment }

// Writes a recipe out, as in `scoops([(3, :primrose), (1, :puddle)])`.
pub fn scoops(amounts: [(Int, Pigment)]) -> List<Pigment> {
  amounts.flat_map(((count, pigment)) => List.filled(count, pigment))
}

// Seven scoops of a weak yellow to one of a fierce blue, with white and black to mislead.
pub fn green_job() -> Job {
  Job(:green, [:cloud, :soot, :primrose, :thunder], scoops([(7, :primrose), (1, :thunder)]))
}

pub fn two_jobs() -> List<Job> {
  [green_job(), Job(:red, [:poppy, :blush], [:poppy, :poppy, :blush])]
}

pub fn some_day() -> time.Date { time.Date.parse("2027-01-08") else panic("it's a real day") }

// Every recipe of up to this many scoops from the cans, leaving order aside.
pub fn every_recipe(cans: [Pigment], most: Int) -> List<List<Pigment>> {
  var found: List<List<Pigment>> = [[]]
  for can in cans {
    found = found.flat_map(
      start => List.filled_by(most - start.size + 1, count => start + List.filled(count, can))
    )
  }

  found.filter(recipe => not recipe.is_empty())
}
