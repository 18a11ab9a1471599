import codec
import sha256
import ./mixing { swamping_example }

test "a storm leaves one gap in each band, in a color that could pass for it" (storm: StormNumber) {
  jobs = jobs_after(storm)
  expect jobs.map(job => job.band).sorted_by(band => Int(band)) == Band.all
  expect jobs.all(job => job.band.could_be(job.target))
}

test "no mixture in the help could pass for a band, so none gives a target's recipe away" {
  for (_, color) in swamping_example() { expect not Band.all.any(band => band.could_be(color)) }
}

test "the jobs get harder, and none is solved by one can or by one scoop of each" (
  storm: StormNumber,
) {
  jobs = jobs_after(storm)
  expect jobs.map(job => Set.of(job.cans).size) == [2, 3, 3, 3, 4, 4, 5]
  expect jobs.map(job => Set.of(job.best()).size) == [2, 2, 2, 3, 3, 3, 3]
  for job in jobs {
    expect job.score(job.best()) == 100
    expect job.score(job.cans) < 90 and job.cans.all(can => job.score([can]) < 90)
  }
}

test "a best recipe can't be made with fewer scoops in the same proportions" (storm: StormNumber) {
  for job in jobs_after(storm) {
    counts = job.cans.map(can => job.best().count(scoop => scoop == can))
    for divisor in 2..=4 { expect counts.any(count => count % divisor != 0) }
  }
}

// All that a link or a saved patch relies on: each job's band and target, and its cans in order,
// with the best recipe's scoops of each.
fn written_out(storm: StormNumber) -> List<Text> {
  jobs_after(storm).map(job => {
    cans = job.cans.map(can => "{job.best().count(scoop => scoop == can)} {can.name}")
    "{job.band.name} {job.target}: {cans.join(", ")}"
  })
}

// People share storms by their numbers, so a change to the paints or the search has to be meant.
test "a number always gives the same storm" {
  expect written_out(1) == [
    "green #59c37f: 3 puddle, 1 lime",
    "orange #ffae6e: 1 cloud, 0 marigold, 4 apricot",
    "violet #8b47bf: 5 cloud, 0 poppy, 1 plum",
    "red #e35861: 2 cloud, 1 marigold, 2 foxglove",
    "indigo #4156a0: 1 plum, 0 thunder, 4 puddle, 3 mallard",
    "yellow #ffdb7b: 3 cloud, 4 primrose, 1 apricot, 0 mallard",
    "blue #369cc7: 4 cloud, 0 soot, 0 blush, 1 bluebell, 1 mallard",
  ]
  expect written_out(999_999) == [
    "orange #f38721: 7 marigold, 1 foxglove",
    "violet #9d4eaa: 0 blush, 2 foxglove, 5 puddle",
    "green #6dc762: 0 blush, 2 puddle, 3 lime",
    "yellow #ffd34a: 4 cloud, 1 marigold, 1 apricot",
    "red #ec606d: 4 cloud, 1 poppy, 0 blush, 1 foxglove",
    "blue #0090be: 0 marigold, 1 bluebell, 5 puddle, 1 mallard",
    "indigo #484e98: 0 coral, 4 foxglove, 1 thunder, 0 puddle, 3 mallard",
  ]
}

fn digest(first: StormNumber, count: Int) -> Text {
  storms = List.filled_by(count, i => written_out(first + i).join("\n"))
  codec.hex(sha256.sha256(storms.join("\n")))[..16]
}

// A small change to a limit alters only a few storms, so it takes many to notice one.
test "the first storms, the daily ones of 2027 and the last ones are as they were" {
  set_time_limit(2m)
  expect digest(1, 100) == "bbd299d7f1c36203"
  expect digest(20_800, 400) == "7ba4e93c1f8ed827"
  expect digest(999_900, 100) == "2eae01a4810e75e9"
}
