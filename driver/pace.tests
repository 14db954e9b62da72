fn run_clean(edit pace: Pace, transfers: Int) {
  for _ in 0..transfers { pace.note_clean_transfer() }
}

test "three errors close together halve the clock, down to its limit" {
  var pace = Pace.new(1_000_000, 400_000)
  for hertz in [500_000, 400_000, 400_000] {
    for _ in 0..3 { _ = pace.note_error() }
    expect pace.hertz() == hertz
  }
}

test "stray errors never slow the clock" {
  var pace = Pace.new(1_000_000, 1000)
  for _ in 0..100 {
    expect not pace.note_error() and not pace.note_error()
    run_clean(edit pace, 32)
  }
}

test "each failed trial doubles the wait for the next" {
  var pace = Pace.new(1_000_000, 1000)
  _ = pace.slow_down()
  for interval in [128, 256, 512] {
    run_clean(edit pace, interval - 1)
    expect not pace.is_trial_due()
    run_clean(edit pace, 1)
    expect pace.is_trial_due()
    pace.note_trial(interval == 512)
  }

  expect pace.hertz() == 1_000_000 and not pace.is_trial_due()
}

expect Pace.new(3_000_000, 1).hertz() == 2_994_011
expect Pace.new(5000, 10_000).slowest_ns == 100_000

// Returns how many clean transfers it took to earn a trial.
fn earn_trial(edit pace: Pace) -> Int {
  var transfers = 0
  while not pace.is_trial_due() {
    pace.note_clean_transfer()
    transfers += 1
  }

  transfers
}

test "the wait for a trial has a limit, and starts afresh when the clock slows" {
  var pace = Pace.new(1_000_000, 1000)
  _ = pace.slow_down()
  for _ in 0..12 { pace.note_trial(false) }
  expect earn_trial(edit pace) == 65_536
  _ = pace.slow_down()
  expect earn_trial(edit pace) == 128
  pace.note_trial(false)
  expect earn_trial(edit pace) == 256
}

// Has one error in every nine transfers until a trial is due, and returns how many errors that was.
fn run_noisy(edit pace: Pace) -> Int {
  var errors = 0
  while not pace.is_trial_due() {
    _ = pace.note_error()
    errors += 1
    run_clean(edit pace, 8)
  }

  errors
}

test "noise slows the clock one step, and then earns chances and a grace that runs out" {
  var pace = Pace.new(1_000_000, 1000)
  expect run_noisy(edit pace) == 4 + 15 and pace.hertz() == 500_000 and pace.chances() == 29
  pace.note_trial(true)
  for _ in 0..14 * 16 {
    expect not pace.note_error()
    run_clean(edit pace, 8)
  }

  expect run_noisy(edit pace) == 4 + 15 and pace.hertz() == 500_000
}

test "a grace doesn't excuse a run of errors for long, or a line that's stuck at all" {
  var pace = Pace.new(1_000_000, 1000)
  _ = run_noisy(edit pace)
  pace.note_trial(true)
  is_stuck = each(true, false)
  if not is_stuck {
    for _ in 0..8 { expect not pace.note_error() }
  }

  expect pace.note_error(is_stuck)
}

test "one burst of errors isn't noise, however long it is" {
  var pace = Pace.new(1_000_000, 500_000)
  _ = pace.slow_down()
  for _ in 0..50 { _ = pace.note_error() }
  _ = earn_trial(edit pace)
  expect pace.chances() == 1
  pace.note_trial(true)
  expect not pace.note_error() and not pace.note_error() and pace.note_error()
}
