import ../board { Board, Device }
import ../pins { Pins }
import ../twowire { Options, Probe, Stopped }
import ./helpers { flash, hung, pattern, ram, test_board }
import ./timing { in_command }

with Pins = test_board()

// Its clock can't slow down, which would forgive the attempts so far.
fn probe_with(attempts: twowire.Attempts) -> Probe {
  Probe.connect(Options { slowest_hz: 10_000_000, attempts })
}

test "an access that hangs is abandoned after just the patience that was asked for" {
  patience = each(0s, 1us, 5ms, 3s)
  var probe = Probe.connect(Options { patience })
  started = Pins.elapsed()
  expect probe.read(hung, 4) fails Stopped { reason: :stalled, address: 0x3000_0000, .. }
  expect patience <= Pins.elapsed() - started < patience + 200us
  expect probe.read(ram, 4) == pattern(0, 4)
}

test "a patience below zero, or beyond any wait, is harmless" {
  var hasty = Probe.connect(Options { patience: -1s })
  expect hasty.read(hung, 4) fails Stopped { reason: :stalled, .. }
  var patient = Probe.connect(Options { patience: Duration.from_ms(Int.max_value()) })
  expect patient.read(flash, 4) == pattern(100, 4)
}

test "a long wait ends soon after its access does"
    with Pins = Board.new([Device { name: "slow", kind: :ram, start: 0, size: 4, latency: 2.2s }]) {
  var probe = Probe.connect(Options { patience: 1m })
  expect probe.stats().waits == 0
  expect probe.read_word(0) == 0
  expect 2.2s < Pins.elapsed() < 2.301s

  // 17 pauses double from 1 us up to 65 ms, and 21 more of 100 ms cover the rest.
  expect probe.stats().waits == 17 + 21
}

test "a dead link gets just the attempts that were asked for" {
  attempts = each(1, 2, 40)
  var probe = probe_with(twowire.Attempts(attempts))
  Pins.schedule(:unplug)
  expect probe.read(ram, 4) fails Stopped { reason: :link_lost, .. }
  expect probe.stats().wire_errors == attempts
}

test "progress restores the attempts, so scattered errors never add up to a lost link" {
  var probe = probe_with(2)
  for nth in 1..=6 { Pins.schedule(:flip, Size(nth * 700)) }
  expect probe.read(ram, 240) == pattern(0, 240)
  expect probe.stats().wire_errors > 2
}

test "each batch starts with all of its attempts" {
  var probe = probe_with(2)
  Pins.schedule(:flip, in_command)
  expect probe.write(flash, [1]) fails Stopped { reason: :fault, .. }
  Pins.schedule(:flip, in_command)
  expect probe.read(ram, 4) == pattern(0, 4)
}
