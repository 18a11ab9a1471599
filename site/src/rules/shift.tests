import ./helpers { two_jobs }

test "a bucket shows its color only once it has been committed" {
  var shift = Shift(two_jobs())
  shift.pour(:primrose)
  shift.pour(:thunder)
  expect shift.stirred() is none
  expect shift.commit()
  expect shift.stirred() == mix([:primrose, :thunder])

  shift.next_job()
  shift.pour(:poppy)
  expect shift.stirred() is none and shift.bucket == [:poppy]
}

test "taking a paint back lifts out its latest scoop" {
  var shift = Shift(two_jobs())
  for pigment in [Pigment.thunder, :primrose, :thunder, :cloud] { shift.pour(pigment) }
  shift.take_back(:thunder)
  shift.take_back(:soot)
  expect shift.bucket == [:thunder, :primrose, :cloud]
}

test "a job can't be skipped, or revisited while another is waiting" {
  var shift = Shift(two_jobs())
  shift.next_job()
  expect shift.at == 0 and not shift.commit()

  shift = Shift(two_jobs(), [[:soot]])
  shift.revisit(0)
  expect shift.at == 1
}

test "a finished shift can be looked over" {
  var shift = Shift(two_jobs(), [[:soot], [:blush, :poppy, :poppy]])
  expect shift.is_finished() and shift.scores() == [0, 100]
  shift.revisit(0)
  expect shift.at == 0 and shift.bucket == [:soot]
  shift.pour(:cloud)
  expect not shift.commit() and shift.scores() == [0, 100]
}

test "saved patches are dropped from the first that doesn't fit" {
  expect Shift(two_jobs(), [[:poppy], [:poppy]]).patches.is_empty()
  expect Shift(two_jobs(), [[:soot], List.filled(17, Pigment.poppy)]).patches.size == 1
  expect Shift(two_jobs(), [[:soot], [:poppy], [:poppy]]).patches.size == 2
}
