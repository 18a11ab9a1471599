import ./helpers { green_job, scoops }
import ./job { longest_recipe }
import ./shift { bucket_size }

test "the note gives the share that was poured, and the share that was wanted" {
  note = note_on(green_job(), scoops([(1, :primrose), (2, :thunder)]))
  expect note.headline == "You underestimated Thunder Blue's strength."
  expect note.detail
    == "It was 67% of your mix, where 12.5% would do. "
      + "Primrose Yellow needed 87.5%, and got 33%. The patch came out bluer and darker."
}

test "the note says when a paint didn't belong, or was left out" {
  note = note_on(green_job(), scoops([(1, :soot), (7, :primrose)]))
  expect note.headline == "You underestimated Soot Black's strength."
  expect note.detail.starts_with(
    "It was 12.5% of your mix, and none was needed. Thunder Blue needed 12.5%, and got none."
  )
}

test "a near miss hardly shows" {
  note = note_on(green_job(), scoops([(8, :primrose), (1, :thunder)]))
  expect note.detail.ends_with("The difference hardly shows.")
}

test "the best recipe is praised, and so is twice as much of it" {
  job = green_job()
  expect note_on(job, job.best().reversed()).detail == "That's the best recipe, scoop for scoop."
  expect note_on(job, job.best() + job.best()).detail.contains("a bigger batch")
}

test "another recipe for the same color is perfect, and gets no blame" {
  // The two mixtures differ by less than a screen can show.
  job = Job(:blue, [:cloud, :primrose], [:primrose])
  recipe = scoops([(1, :cloud), (5000, :primrose)])
  expect job.score(recipe) == 100
  expect note_on(job, recipe).headline == "A different recipe, and the very same color."
}

// Each share of a recipe of up to this many scoops, as (part, whole, how it's written).
fn shares(most: Int) -> List<(Int, Int, Text)> {
  var found = List<(Int, Int, Text)>()
  for whole in 1..=most {
    for part in 1..=whole {
      found.push((part, whole, percent(:soot, scoops([(part, :soot), (whole - part, :cloud)]))))
    }
  }

  found
}

test "a share that's wrong never reads the same as the one that was wanted" {
  for (poured, total, written) in shares(bucket_size) {
    for (wanted, best_total, best_written) in shares(longest_recipe) {
      expect (written == best_written) == (poured * best_total == wanted * total)
    }
  }
}
