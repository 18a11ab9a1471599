import ./job { Job }
import ./pigments { Pigment }

// Writes a recipe out, as in `scoops([(3, :primrose), (1, :puddle)])`.
pub fn scoops(amounts: [(Int, Pigment)]) -> List<Pigment> {
  amounts.flat_map(((count, pigment)) => List.filled(count, pigment))
}

// Seven scoops of a weak yellow to one of a fierce blue, with white and black to mislead.
pub fn green_job() -> Job {
  Job(:green, [:cloud, :soot, :primrose, :thunder], scoops([(7, :primrose), (1, :thunder)]))
}
