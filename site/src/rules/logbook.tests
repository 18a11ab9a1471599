import ./helpers { green_job }

fn jobs() -> List<Job> {
  [green_job(), Job(:red, [:poppy, :blush], [:poppy, :poppy, :blush])]
}

fn some_day() -> time.Date { time.Date.parse("2027-01-08") else panic("it's a real day") }

test "each storm is resumed where it was left" {
  var logbook = Logbook()
  logbook.record(7, Shift(jobs(), [[:soot]]), some_day())
  expect logbook.resume(7, jobs()).at == 1 and logbook.resume(8, jobs()).at == 0

  logbook.record(7, Shift(jobs(), [[:soot], [:poppy, :blush, :poppy]]), some_day())
  expect logbook.resume(7, jobs()).is_finished() and logbook.entries.get(7)?.average == 50
}

test "a shift that's behind, or that differs, can't replace a patch" {
  var logbook = Logbook()
  logbook.record(7, Shift(jobs(), [[:soot]]), some_day())
  for other in [Shift(jobs()), Shift(jobs(), [[:cloud]]), Shift(jobs(), [[:cloud], [:poppy]])] {
    expect logbook.is_ahead_of(7, other)
    logbook.record(7, other, some_day())
    expect logbook.resume(7, jobs()).patches == [[:soot]]
  }
}

test "saved patches that don't fit the storm are replaced" {
  var logbook = Logbook()
  logbook.entries[7] = Entry { patches: [[:plum], [:plum]], average: 100, day: some_day() }
  logbook.record(7, Shift(jobs(), [[:soot]]), some_day())
  expect logbook.resume(7, jobs()).patches == [[:soot]]
}

type Tab = left | right
type Step = patch(Tab, can: u8) | reload(Tab)

// Neither tab hears of the other's patches until it's reloaded.
test "of two tabs' guesses at a gap, the first is kept" (steps: List<Step>) {
  var logbook = Logbook(), shifts = [Shift(jobs()), Shift(jobs())], kept = List<Recipe>()
  for step in steps {
    match step {
      :reload(tab) => shifts[Int(tab)] = logbook.resume(7, jobs())
      :patch(tab, can) => {
        edit shift = shifts[Int(tab)]
        earlier = copy shift.patches
        paint = shift.job().cans[can % 2]
        shift.pour(paint)
        if not shift.commit() { continue }
        logbook.record(7, shift, some_day())
        shift.next_job()
        if earlier == kept { kept.push([paint]) }
      }
    }

    expect logbook.resume(7, jobs()).patches == kept
  }
}
