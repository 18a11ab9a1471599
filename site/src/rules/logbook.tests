import ./helpers { green_job }

fn jobs() -> List<Job> {
  [green_job(), Job(:red, [:poppy, :blush], [:poppy, :poppy, :blush])]
}

fn some_day() -> time.Date { time.Date.parse("2027-01-08") else panic("it's a real day") }

test "each storm is resumed where it was left" {
  var logbook = Logbook()
  logbook.record(7, Shift(jobs(), [[:soot]]), some_day())
  expect logbook.resume(7, jobs()).at == 1 and logbook.resume(8, jobs()).at == 0

  logbook.record(7, Shift(jobs(), [[:soot], [:poppy, :blush, :poppy]]), some_day())
  expect logbook.resume(7, jobs()).is_finished() and logbook.entries.get(7)?.average == 50
}

test "a shift that's behind, or that differs, can't replace a patch" {
  var logbook = Logbook()
  logbook.record(7, Shift(jobs(), [[:soot]]), some_day())
  for other in [Shift(jobs()), Shift(jobs(), [[:cloud]]), Shift(jobs(), [[:cloud], [:poppy]])] {
    expect logbook.is_ahead_of(7, other)
    logbook.record(7, other, some_day())
    expect logbook.resume(7, jobs()).patches == [[:soot]]
  }
}

test "saved patches that don't fit the storm are replaced" {
  var logbook = Logbook()
  logbook.entries[7] = Entry { patches: [[:plum], [:plum]], average: 100, day: some_day() }
  logbook.record(7, Shift(jobs(), [[:soot]]), some_day())
  expect logbook.resume(7, jobs()).patches == [[:soot]]
}
