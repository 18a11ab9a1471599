import codec
import sha256

fn paints() -> List<PracticePaint> { Pigment.all.filter_map(paint => PracticePaint.of(paint)) }

test "a round's jobs get harder, could pass for their bands, and take thought" (
  paint: PracticePaint,
  round: RoundNumber,
) {
  jobs = jobs_to_practice(paint, round)
  expect jobs.map(job => Set.of(job.cans).size) == [3, 4, 5]
  for job in jobs {
    expect job.band.could_be(job.target) and job.score(job.best()) == 100
    expect job.score(job.cans) < 90 and job.cans.all(can => job.score([can]) < 90)
    counts = job.cans.map(can => job.best().count(scoop => scoop == can))
    for divisor in 2..=4 { expect counts.any(count => count % divisor != 0) }
  }
}

test "each paint's first ten rounds differ in their targets, and not just in order or spare cans" {
  for paint in paints() {
    targets = List.filled_by(10, i => jobs_to_practice(paint, i + 1).map(job => "{job.target}"))
    expect Set.of(targets.map(round => round.sorted())).size == 10
  }
}

test "any of the gaps may be the one that doesn't need the paint" {
  rounds = List.filled_by(10, i => jobs_to_practice(:plum, i + 1))
  for gap in 0..3 { expect rounds.any(jobs => not jobs[gap].best().has(:plum)) }
}

// All that a link or a saved patch relies on, as in storm.tests.
fn written_out(paint: PracticePaint, round: RoundNumber) -> List<Text> {
  jobs_to_practice(paint, round).map(job => {
    cans = job.cans.map(can => "{job.best().count(scoop => scoop == can)} {can.name}")
    "{job.band.name} {job.target}: {cans.join(", ")}"
  })
}

fn digest(first: RoundNumber, count: Int) -> Text {
  rounds = paints().flat_map(paint => List.filled_by(count, i => written_out(paint, first + i)))
  codec.hex(sha256.sha256(rounds.map(round => round.join("\n")).join("\n")))[..16]
}

test "a paint and a number always give the same round" {
  set_time_limit(2m)
  expect written_out(:plum, 1) == [
    "violet #8641bb: 4 cloud, 0 mud, 1 plum",
    "green #61b43b: 4 primrose, 2 marigold, 0 plum, 1 mallard",
    "indigo #3e44ad: 0 mud, 0 poppy, 1 plum, 1 thunder, 5 puddle",
  ]
  expect written_out(:thunder, 3) == [
    "red #da3862: 1 poppy, 3 foxglove, 0 thunder",
    "indigo #3955ae: 2 cloud, 1 foxglove, 1 thunder, 0 mallard",
    "blue #0084cb: 5 cloud, 0 marigold, 0 poppy, 1 thunder, 0 lime",
  ]
  expect digest(1, 40) == "3fd9fc12a162bdd5" and digest(999_990, 10) == "400d39186b27123f"
}
