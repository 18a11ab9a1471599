// Marks the patches in a logbook. A rainbow's jobs take a while to make up again, so each entry is
// marked by itself, and the marks are kept until it changes.
import colors { Color }
import ./bands { Band }
import ./job { Job }
import ./judging { Score, average }
import ./logbook { Entry, Logbook, is_patched }
import ./mixing { Recipe, mix }
import ./note { note_on }
import ./numbering { RainbowNumber }
import ./pigments { Pigment }
import ./play { Play }
import ./rainbow { Rainbow, Series }

// One patch, as its report gave it.
pub type Mark {
  pub readonly number: RainbowNumber,
  pub readonly gap: Int,
  pub readonly band: Band,
  pub readonly target: Color,
  pub readonly color: Color,
  pub readonly recipe: Recipe,
  pub readonly best: Recipe,
  pub readonly score: Score,
  pub readonly blamed: Pigment?,
}
  // A patch that loses points has one paint to charge them to, and that paint went into it.
  claim if @blamed is some(paint) { @score < 100 and @recipe.has(paint) } else { @score == 100 }

fn mark_of(number: RainbowNumber, gap: Int, job: Job, recipe: Recipe) -> Mark {
  claim result.number == number and result.gap == gap and result.recipe == recipe
  claim result.band == job.band and result.target == job.target and result.best == job.best()
  claim result.color == mix(recipe) and result.score == job.score(recipe)
  claim if result.blamed is some(paint) {
    note_on(job, recipe).headline == "You underestimated {paint.label}'s strength."
  }

  Mark {
    number,
    gap,
    band: job.band,
    target: job.target,
    color: mix(recipe),
    recipe,
    best: job.best(),
    score: job.score(recipe),
    blamed: note_on(job, recipe).blamed,
  }
}

// One rainbow's marks, in order of play. It has a score once the player has seen it whole.
pub type Sheet {
  pub readonly number: RainbowNumber,
  pub readonly marks: List<Mark>,
  pub readonly score: Score?,
}
  claim every gap, mark in @marks { mark.number == @number and mark.gap == gap }
  // The score is the mean of these marks, rounded down, so it tells of no other patch.
  claim if @score is some(mean) {
    mean * @marks.size <= @marks.sum(mark => mark.score) < (mean + 1) * @marks.size
  }

fn sheet_for(rainbow: Rainbow, entry: Entry) -> Sheet {
  spec jobs = rainbow.jobs()
  claim result.number == rainbow.number

  // Each saved patch is marked once, unless it's been dropped as damaged.
  claim result.marks.size <= jobs.size
  claim every gap in 0..jobs.size {
    (gap < result.marks.size) == is_patched(entry.patches, jobs, gap)
  }

  claim every gap, mark in result.marks {
    mark == mark_of(rainbow.number, gap, jobs[gap], entry.patches[gap])
  }

  // It's finished once every gap is patched, and the player has moved on from the last report.
  claim (result.score is not none)
    == (result.marks.size == jobs.size
      and not (entry.is_on_report and entry.patches.size == jobs.size))
  claim if result.score is not none {
    result.score == average(result.marks.map(mark => mark.score))
  }

  play = entry.resume(rainbow.jobs())
  (jobs_done, patches) = (play.shift.jobs, play.shift.patches)
  marks =
    List.filled_by(patches.size, gap => mark_of(rainbow.number, gap, jobs_done[gap], patches[gap]))
  score = if play.phase == :finished { average(marks.map(mark => mark.score)) } else { none }
  Sheet { number: rainbow.number, marks, score }
}

data Marked { entry: Entry, sheet: Sheet }

pub type Ledger { marked: Map<Rainbow, Marked> }
  claim every rainbow, it in @marked {
    it.sheet.number == rainbow.number and it.sheet == sheet_for(rainbow, it.entry)
  }

pub fn Ledger.new() -> Ledger { Ledger { marked: Map() } }

pub fn Ledger.has_marked(self, rainbow: Rainbow, entry: Entry) -> Bool {
  @marked.get(rainbow) is some(it) and it.entry == entry
}

pub fn Ledger.mark(edit self, rainbow: Rainbow, entry: Entry) {
  claim @has_marked(rainbow, entry)

  @marked[rainbow] = Marked { entry, sheet: sheet_for(rainbow, entry) }
}

// A sheet for each of the logbook's entries, once they've all been marked. `play` is the work on
// the rainbow that's `on_bench`.
pub fn Ledger.sheets(
  self,
  series: Series,
  logbook: Logbook,
  on_bench: Rainbow,
  play: Play,
) -> List<Sheet>? {
  claim (result is not none)
    == every number, entry in logbook.entries { @has_marked(Rainbow { series, number }, entry) }

  claim if result is some(sheets) {
    sheets.map(sheet => sheet.number) == logbook.entries.keys() and every sheet in sheets {
      logbook.entries.get(sheet.number) is some(entry)
        and is_shown_fairly(sheet, Rainbow { series, number: sheet.number }, entry, on_bench, play)
    }
  }

  if logbook.entries.any((number, entry) => not @has_marked(Rainbow { series, number }, entry)) {
    return none
  }

  logbook.entries.keys().map(number => @sheet(Rainbow { series, number }, on_bench, play))
}

// A sheet isn't out of date, and only the one on the bench may be cut short.
spec fn is_shown_fairly(
  sheet: Sheet,
  rainbow: Rainbow,
  entry: Entry,
  on_bench: Rainbow,
  play: Play,
) -> Bool {
  whole = sheet_for(rainbow, entry)
  patches_up = play.shift.patches.size - (if play.phase is :stirring | :painting { 1 } else { 0 })
  if rainbow == on_bench and whole.marks.size > patches_up {
    sheet.marks == whole.marks[..patches_up] and sheet.score is none
  } else {
    sheet == whole
  }
}

fn Ledger.sheet(self, rainbow: Rainbow, on_bench: Rainbow, play: Play) -> Sheet {
  require @marked.has(rainbow)
  claim result.number == rainbow.number
  claim @marked.get(rainbow) is some(it)
    and is_shown_fairly(result, rainbow, it.entry, on_bench, play)

  // Nothing is given away about a gap that's being poured for, stirred or painted.
  claim if rainbow == on_bench and play.phase is :pouring | :stirring | :painting {
    every mark in result.marks { mark.gap < play.shift.at }
  }

  // A patch is saved before it's stirred, so the logbook may be ahead of what's up.
  sheet = (@marked.get(rainbow) else panic("it has been marked")).sheet
  if rainbow != on_bench or sheet.marks.size <= play.scores().size { return sheet }
  Sheet { ..sheet, marks: sheet.marks[..play.scores().size], score: none }
}
