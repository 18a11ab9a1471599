import ./helpers { some_day, two_jobs }

test "each storm is resumed where it was left" {
  var logbook = Logbook()
  logbook.record(7, Shift(two_jobs(), [[:soot]]), some_day())
  expect logbook.resume(7, two_jobs()).phase == :reviewing
  logbook.move_on(7, Shift(two_jobs(), [[:soot]]))
  expect logbook.resume(7, two_jobs()).shift.at == 1 and logbook.resume(8, two_jobs()).shift.at == 0

  logbook.record(7, Shift(two_jobs(), [[:soot], [:poppy, :blush, :poppy]]), some_day())
  expect logbook.resume(7, two_jobs()).shift.is_finished() and logbook.entries.get(7)?.average == 50
}

test "a shift that's behind, or that differs, can't replace a patch" {
  var logbook = Logbook()
  logbook.record(7, Shift(two_jobs(), [[:soot]]), some_day())
  for other in [
    Shift(two_jobs()),
    Shift(two_jobs(), [[:cloud]]),
    Shift(two_jobs(), [[:cloud], [:poppy]]),
  ] {
    expect logbook.is_ahead_of(7, other)
    logbook.record(7, other, some_day())
    expect logbook.resume(7, two_jobs()).shift.patches == [[:soot]]
  }
}

test "saved patches that don't fit the storm are replaced" {
  var logbook = Logbook()
  logbook.entries[7] = Entry { patches: [[:plum], [:plum]], average: 100, day: some_day() }
  logbook.record(7, Shift(two_jobs(), [[:soot]]), some_day())
  expect logbook.resume(7, two_jobs()).shift.patches == [[:soot]]
}

type Tab = left | right
type Step = patch(Tab, can: u8) | move_on(Tab) | reload(Tab)

// Neither tab hears of what the other does until it's reloaded.
test "of two tabs' guesses at a gap, the first is kept, and so is its report" (steps: List<Step>) {
  var logbook = Logbook(), shifts = [Shift(two_jobs()), Shift(two_jobs())]
  var kept = List<Recipe>(), reports_read = 0
  for step in steps {
    match step {
      :reload(tab) => shifts[Int(tab)] = logbook.resume(7, two_jobs()).shift
      :patch(tab, can) => {
        edit shift = shifts[Int(tab)]
        earlier = copy shift.patches
        paint = shift.job().cans[can % 2]
        shift.pour(paint)
        if not shift.commit() { continue }
        logbook.record(7, shift, some_day())
        if earlier == kept { kept.push([paint]) }
      }
      :move_on(tab) => {
        edit shift = shifts[Int(tab)]
        if not shift.is_committed() { continue }
        shift.next_job()
        logbook.move_on(7, shift)
        if shift.patches == kept { reports_read = kept.size }
      }
    }

    reopened = logbook.resume(7, two_jobs())
    expect reopened.shift.patches == kept
    expect (reopened.phase == :reviewing) == (reports_read < kept.size)
    expect reopened.phase == :finished or reopened.shift.at == reports_read
  }
}
