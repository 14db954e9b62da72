// Its clock has slowed by this many steps since it connected.
fn sunk_policy(steps: Int, attempts: Attempts) -> Policy {
  var policy = Policy.new(Pace.new(1_000_000, 1000), attempts, 1s)
  for _ in 0..steps { _ = policy.speed.slow_down() }
  policy
}

const reset_flag: Status = Status {
  has_bus_fault: false,
  has_parity_error: false,
  was_reset: true,
  low_address: 0,
}

test "clean transfers that get nowhere don't earn a faster clock" {
  var policy = sunk_policy(1, 16)
  for _ in 0..128 { policy.note_waking(:ok(0)) }
  expect policy.note_setback() == :retry and not policy.is_trial_due()
  policy.note_progress()
  expect policy.is_trial_due()
}

test "the last attempt is refused, and the next request starts afresh" {
  var policy = Policy.new(Pace.new(1000, 1000), 3, 1s)
  for remedy in [Remedy.retry, :retry, :give_up, :retry] { expect policy.note_setback() == remedy }
}

test "a slow clock gets one search before the link is given up, and another after progress" {
  var policy = sunk_policy(1, 1)
  expect policy.note_setback() == :search_or_give_up
  expect not policy.note_search(copy policy.speed)
  expect policy.note_setback() == :give_up
  policy.note_progress()
  expect policy.note_setback() == :search_or_give_up
}

test "a reset calls for a search only if the clock has sunk by more than a step" {
  (steps, remedy) = each((1, Remedy.retry), (2, Remedy.search_and_retry))
  var policy = sunk_policy(steps, 16)
  policy.note_refusal(reset_flag)
  expect policy.note_setback() == remedy
}

test "lost polls slow the clock once half of the attempts are gone, rounded up" {
  (attempts, harmless_polls) = each((1, 1), (3, 2), (16, 8))
  var policy = sunk_policy(0, Attempts(attempts))
  expect policy.note_busy() is not none
  for _ in 0..harmless_polls {
    policy.note_command(:no_answer)
    expect policy.speed.hertz() == 1_000_000
    _ = policy.spend_attempt_on_poll()
  }

  policy.note_command(:no_answer)
  expect policy.speed.hertz() == if attempts == 1 { 1_000_000 } else { 500_000 }
}

test "an access leaves the pipeline only if its wait outlasts a lost poll, and until progress" {
  var policy = sunk_policy(0, 16)
  has_outlasted = each(true, false)
  _ = policy.note_busy()
  policy.note_command(:no_answer)
  if has_outlasted { _ = policy.note_busy() }
  policy.note_command(:ok(0))
  _ = policy.note_busy()
  expect policy.may_pipeline() == not has_outlasted
  policy.note_progress()
  expect policy.may_pipeline()
}
