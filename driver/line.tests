import ../board { Board }
import ../pins { Pins }

with Pins = Board.new([])

test "clean transfers that get nowhere don't earn a faster clock" {
  var speed = Pace.new(1_000_000, 1000)
  _ = speed.slow_down()
  var line = Line.new(speed, 16)
  for _ in 0..128 { expect line.wake() is not none }
  expect line.may_retry() and not line.is_trial_due()
  line.note_progress()
  expect line.is_trial_due()
}

test "the last attempt is refused, and the next request starts afresh" {
  var line = Line.new(Pace.new(1000, 1000), 3)
  for may_retry in [true, true, false, true] { expect line.may_retry() == may_retry }
}
