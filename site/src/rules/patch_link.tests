import ./helpers { every_recipe, green_job, scoops }
import ./round { PracticePaint, jobs_to_practice }
import ./storm { jobs_after }

test "a recipe is spelled in the cans' order, however it was poured" {
  expect spell([:lime, :puddle, :puddle]) == "2puddle-1lime"
  expect spell([:plum]) == "1plum"
  expect spell(scoops([(2, :lime), (12, :puddle), (2, :lime)])) == "12puddle-4lime"
}

test "gaps count from 1, and paints may come in any order" {
  jobs = jobs_after(1)
  expect read_patch("1", "12puddle-4lime", jobs)
    == SentPatch { at: 0, recipe: scoops([(12, :puddle), (4, :lime)]) }
  expect read_patch("3", "1plum-2cloud", jobs)
    == SentPatch { at: 2, recipe: [:plum, :cloud, :cloud] }
  expect read_patch("7", "16soot", jobs) == SentPatch { at: 6, recipe: scoops([(16, :soot)]) }
}

test "a gap that the rainbow doesn't have can't be read" {
  gap = each("0", "8", "", "-1", "+1", " 1", "1.0", "one", "9223372036854775808")
  expect read_patch(gap, "1lime", jobs_after(1)) is none
}

test "nor can a recipe that's misspelled, or couldn't be poured" {
  patch = each(
    "",
    "lime",
    "1",
    "1teal",
    "1plum",
    "1Lime",
    "1lime-1lime",
    "1lime-1puddle-1lime",
    "0puddle-1lime",
    "0lime-1lime",
    "17lime",
    "13puddle-4lime",
    "99999999999999999999lime",
    "1puddle-9223372036854775807lime",
    "-1lime",
    "1lime-",
    "1puddle--1lime",
    "+1lime",
    "1 lime",
    "1.5lime",
    "1puddle1lime",
    "1limelime",
    "１lime",
  )
  expect read_patch("1", patch, jobs_after(1)) is none
}

test "every recipe that the bucket can hold is read back from its link" {
  set_time_limit(2m)
  job = jobs_after(1)[6]
  for recipe in every_recipe(job.cans, 16) {
    expect read_recipe(spell(recipe.reversed()), job) == recipe
  }
}

test "every paint is read back, in a round that offers it" {
  paint = PracticePaint.of(each(Pigment.all)) else return
  job = jobs_to_practice(paint, 1)[2]
  expect read_recipe(spell(copy job.cans), job) == job.cans
}

// Lime Green isn't one of the green job's cans.
const named: List<Pigment> = [:cloud, :soot, :primrose, :thunder, :lime]

type Choice = Int where 0 <= it <= 4
type Count = Int where 0 <= it <= 9

test "a recipe is read just when the ticket's rules allow it" (picks: List<(Count, Choice)>) {
  amounts = picks[..min(picks.size, each(1..=4))].map(((count, i)) => (Int(count), named[i]))
  should_be_read = not amounts.is_empty()
    and amounts.all(((count, paint)) => count >= 1 and paint != :lime)
    and Set.of(amounts.map(it => it.1)).size == amounts.size
    and amounts.sum(it => it.0) <= 16

  text = amounts.map(((count, paint)) => "{count}{paint.name}").join("-")
  found = read_recipe(text, green_job())
  expect if should_be_read { found == scoops(amounts) } else { found is none }
}
