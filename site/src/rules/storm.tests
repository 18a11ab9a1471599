test "a storm leaves one gap in each band, in a color that could pass for it" (storm: StormNumber) {
  jobs = jobs_after(storm)
  expect jobs.map(job => job.band).sorted_by(band => Int(band)) == Band.all
  expect jobs.all(job => job.band.could_be(job.target))
}

test "the jobs get harder, and none is solved by one can or by one scoop of each" (
  storm: StormNumber,
) {
  jobs = jobs_after(storm)
  expect jobs.map(job => Set.of(job.cans).size) == [2, 3, 3, 3, 4, 4, 5]
  expect jobs.map(job => Set.of(job.best()).size) == [2, 2, 2, 3, 3, 3, 3]
  for job in jobs {
    expect job.score(job.best()) == 100
    expect job.score(job.cans) < 90 and job.cans.all(can => job.score([can]) < 90)
  }
}

test "a best recipe can't be made with fewer scoops in the same proportions" (storm: StormNumber) {
  for job in jobs_after(storm) {
    counts = job.cans.map(can => job.best().count(scoop => scoop == can))
    for divisor in 2..=4 { expect counts.any(count => count % divisor != 0) }
  }
}

// People share storms by their numbers, so a change to the paints or the search has to be meant.
test "a number always gives the same storm" {
  expect jobs_after(1).map(job => "{job.band.name} {job.target}") == [
    "green #59c37f", "orange #ffae6e", "violet #8b47bf", "red #e35861", "indigo #4156a0",
    "yellow #ffdb7b", "blue #369cc7",
  ]
}
