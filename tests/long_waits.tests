// Waiting for a busy chip, over a cable that has 1 bit in 500 wrong.

import ../board { Board, Cable, Device, DeviceKind }
import ../pins { Pins }
import ../twowire { Options, Probe, Stopped }
import ./helpers { gap }

fn noisy(seed: Int) -> Cable { Cable { noise: 0.002, seed } }

fn slow(kind: DeviceKind, start: Int, size: u32, latency: Duration) -> Device {
  Device { name: "slow", kind, start: u32(start), size, latency }
}

test "exploring hung memory gives one stalled span, and the clock stays fast"
    with Pins = Board.new([slow(:rom, 0, 65_536, 1h)]) {
  set_time_limit(120s)
  var probe = Probe.connect_without_table()
  Pins.set_cable(noisy(each(1..=200)))
  expect probe.snapshot(0, 65_536, explore: true).spans == [gap(:stalled, 0, 65_536)]
  expect probe.clock_hz() >= 1_000_000
}

test "so does a snapshot of many hung devices"
    with Pins = Board.new(List.filled_by(64, nth => slow(:rom, 1024 * nth, 1024, 1h))) {
  set_time_limit(120s)
  var probe = Probe.connect()
  Pins.set_cable(noisy(each(1..=200)))
  expect probe.snapshot(0, 65_536).spans == [gap(:stalled, 0, 65_536)]
  expect probe.clock_hz() >= 1_000_000
}

test "a plug that's pulled during a wait is a lost link"
    with Pins = Board.new([slow(:rom, 0, 65_536, 1h)]) {
  var probe = Probe.connect_without_table()
  Pins.schedule(:unplug, 300)
  expect probe.read(0, each(4, 65_536)) fails Stopped { reason: :link_lost, address: 0, .. }
}

test "a marked write of five minutes is waited for" with Pins = Board.new([slow(:fifo, 0, 4, 5m)]) {
  set_time_limit(120s)
  var probe = Probe.connect(Options { patience: 10m, slowest_hz: each(10_000, 10_000_000) })
  Pins.set_cable(noisy(each(1..=200)))
  probe.write_word(0, 1)
  expect Pins.queued(0) == [1] and probe.clock_hz() >= 1_000_000
}

test "a marked write that hangs is stalled once our patience runs out"
    with Pins = Board.new([slow(:fifo, 0, 4, 1h)]) {
  set_time_limit(120s)
  var probe = Probe.connect(Options { patience: 10m })
  Pins.set_cable(noisy(each(1..=200)))
  expect probe.write_word(0, 1) fails Stopped { reason: :stalled, address: 0, .. }
  expect 10m <= Pins.elapsed() <= 20m
}
