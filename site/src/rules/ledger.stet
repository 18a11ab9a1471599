// Marks the patches in a logbook. A rainbow's jobs take a while to make up again, so each entry is
// marked by itself, and the marks are kept until it changes.
import colors { Color }
import ./bands { Band }
import ./job { Job }
import ./judging { Score, average }
import ./logbook { Entry, Logbook, is_patched }
import ./mixing { Recipe, mix }
import ./note { note_on }
import ./pigments { Pigment }
import ./play { Play }
import ./rainbow { Rainbow, Series }
import ./storm { StormNumber }

// One patch, as its report gave it.
pub type Mark {
  pub readonly number: StormNumber,
  pub readonly gap: Int,
  pub readonly band: Band,
  pub readonly target: Color,
  pub readonly color: Color,
  pub readonly recipe: Recipe,
  pub readonly best: Recipe,
  pub readonly score: Score,
  pub readonly blamed: Pigment?,
}
  // A patch that loses points has one paint to charge them to, and that paint went into it.
  claim if @blamed is some(paint) { @score < 100 and @recipe.has(paint) } else { @score == 100 }

fn mark_of(number: StormNumber, gap: Int, job: Job, recipe: Recipe) -> Mark {
  claim result.number == number and result.gap == gap and result.recipe == recipe
  claim result.band == job.band and result.target == job.target and result.best == job.best()
  claim result.color == mix(recipe) and result.score == job.score(recipe)
  claim if result.blamed is some(paint) {
    note_on(job, recipe).headline == "You underestimated {paint.label}'s strength."
  }

  Mark {
    number,
    gap,
    band: job.band,
    target: job.target,
    color: mix(recipe),
    recipe,
    best: job.best(),
    score: job.score(recipe),
    blamed: note_on(job, recipe).blamed,
  }
}

// One rainbow's marks, in order of play. It has a score once the player has seen it whole.
pub data Sheet { number: StormNumber, marks: List<Mark>, score: Score? }

fn sheet_for(rainbow: Rainbow, entry: Entry) -> Sheet {
  spec jobs = rainbow.jobs()
  claim result.number == rainbow.number

  // Each saved patch is marked once, unless it's been dropped as damaged.
  claim result.marks.size <= jobs.size
  claim every gap in 0..jobs.size {
    (gap < result.marks.size) == is_patched(entry.patches, jobs, gap)
  }

  claim every gap, mark in result.marks {
    mark == mark_of(rainbow.number, gap, jobs[gap], entry.patches[gap])
  }

  claim (result.score is not none) == (entry.resume(jobs).phase == :finished)
  claim if result.score is not none {
    result.score == average(result.marks.map(mark => mark.score))
  }

  play = entry.resume(rainbow.jobs())
  (jobs_done, patches) = (play.shift.jobs, play.shift.patches)
  marks =
    List.filled_by(patches.size, gap => mark_of(rainbow.number, gap, jobs_done[gap], patches[gap]))
  score = if play.phase == :finished { average(marks.map(mark => mark.score)) } else { none }
  Sheet { number: rainbow.number, marks, score }
}

// A patch is saved before it's stirred, so the rainbow on the bench may be ahead of what's up.
fn held_back(sheet: Sheet, patches_up: Size) -> Sheet {
  if sheet.marks.size <= patches_up { return sheet }
  Sheet { ..sheet, marks: sheet.marks[..patches_up], score: none }
}

data Marked { entry: Entry, sheet: Sheet }

pub type Ledger { marked: Map<Rainbow, Marked> }
  claim every rainbow, it in @marked { it.sheet == sheet_for(rainbow, it.entry) }

pub fn Ledger.new() -> Ledger { Ledger { marked: Map() } }

pub fn Ledger.has_marked(self, rainbow: Rainbow, entry: Entry) -> Bool {
  @marked.get(rainbow) is some(it) and it.entry == entry
}

pub fn Ledger.mark(edit self, rainbow: Rainbow, entry: Entry) {
  claim @has_marked(rainbow, entry)

  @marked[rainbow] = Marked { entry, sheet: sheet_for(rainbow, entry) }
}

// A sheet for each of the logbook's entries, once they've all been marked. `play` is the work on
// the rainbow that's `on_bench`.
pub fn Ledger.sheets(
  self,
  series: Series,
  logbook: Logbook,
  on_bench: Rainbow,
  play: Play,
) -> List<Sheet>? {
  claim (result is not none)
    == every number, entry in logbook.entries { @has_marked(Rainbow { series, number }, entry) }

  // No sheet is out of date, and only the one on the bench is held back.
  claim if result is some(sheets) {
    sheets.map(sheet => sheet.number) == logbook.entries.keys() and every sheet in sheets {
      rainbow = Rainbow { series, number: sheet.number }
      logbook.entries.get(sheet.number) is some(entry)
        and if rainbow == on_bench {
          sheet == held_back(sheet_for(rainbow, entry), play.scores().size)
        } else {
          sheet == sheet_for(rainbow, entry)
        }
    }
  }

  // Nothing is given away about a gap that's being poured for, stirred or painted.
  claim if result is some(sheets)
      and series == on_bench.series
      and play.phase is :pouring | :stirring | :painting {
    every sheet in sheets {
      sheet.number != on_bench.number
        or (sheet.score is none and every mark in sheet.marks { mark.gap < play.shift.at })
    }
  }

  var sheets = List<Sheet>()
  for number, entry in logbook.entries {
    rainbow = Rainbow { series, number }
    it = try @marked.get(rainbow)
    if it.entry != entry { return none }
    sheets.push(
      if rainbow == on_bench { held_back(it.sheet, play.scores().size) } else { it.sheet }
    )
  }

  sheets
}
