import ./helpers { two_jobs }

fn put_up(edit play: Play, pigment: Pigment) {
  play.pour(pigment)
  play.commit()
  play.finish_step()
  play.finish_step()
}

test "a job goes through each phase in turn, and is scored once its patch is up" {
  var play = Play(Shift(two_jobs()))
  play.pour(:soot)
  expect play.commit() and play.phase == :stirring
  play.finish_step()
  expect play.phase == :painting and play.scores().is_empty()
  play.finish_step()
  expect play.phase == :reviewing and play.scores() == [0]
  play.tinker()
  expect play.phase == :tinkering and play.pour(:cloud)
  play.review(0)
  expect play.phase == :reviewing and play.shift.bucket == [:soot]
  play.move_on()
  expect play.phase == :pouring and play.shift.at == 1
  put_up(edit play, :poppy)
  play.move_on()
  expect play.phase == :finished
}

test "the bucket can be emptied before a commit and while tinkering, and not in between" {
  var play = Play(Shift(two_jobs()))
  play.pour(:cloud)
  play.empty_bucket()
  put_up(edit play, :soot)
  play.take_back(:soot)
  play.empty_bucket()
  expect play.shift.bucket == [:soot]
  play.tinker()
  play.take_back(:soot)
  expect play.shift.bucket.is_empty()
}

test "the stirring can't be cut short" {
  var play = Play(Shift(two_jobs()))
  play.pour(:soot)
  play.commit()
  play.tinker()
  play.review(0)
  play.move_on()
  expect play.phase == :stirring
}
