// Waiting for a busy chip, over a cable that has 1 bit in 500 wrong.

import random
import ../board { Board, Cable, Device, DeviceKind }
import ../pins { Pins }
import ../twowire { Options, Probe, Request, Stopped }
import ./helpers { gap }
import ./timed_board { TimedBoard, with_new_cable }

fn noisy(seed: Int) -> Cable { Cable { noise: 0.002, seed } }

fn slow(kind: DeviceKind, start: Int, size: u32, latency: Duration) -> Device {
  Device { name: "slow", kind, start: u32(start), size, latency }
}

test "exploring hung memory gives one stalled span, and the clock stays fast"
    with Pins = Board.new([slow(:rom, 0, 65_536, 1h)]) {
  set_time_limit(120s)
  var probe = Probe.connect_without_table()
  Pins.set_cable(noisy(each(1..=200)))
  expect probe.snapshot(0, 65_536, explore: true).spans == [gap(:stalled, 0, 65_536)]
  expect probe.clock_hz() >= 1_000_000
}

test "a snapshot of many hung devices gives one stalled span, and the clock stays fast"
    with Pins = Board.new(List.filled_by(64, nth => slow(:rom, 1024 * nth, 1024, 1h))) {
  set_time_limit(120s)
  var probe = Probe.connect()
  Pins.set_cable(noisy(each(1..=200)))
  expect probe.snapshot(0, 65_536).spans == [gap(:stalled, 0, 65_536)]
  expect probe.clock_hz() >= 1_000_000
}

test "a plug that's pulled during a wait is a lost link"
    with Pins = Board.new([slow(:rom, 0, 65_536, 1h)]) {
  var probe = Probe.connect_without_table()
  during_the_polls = 300
  Pins.schedule(:unplug, during_the_polls)
  expect probe.read(0, each(4, 65_536)) fails Stopped { reason: :link_lost, address: 0, .. }
}

test "a marked write of five minutes is waited for" with Pins = Board.new([slow(:fifo, 0, 4, 5m)]) {
  set_time_limit(120s)
  var probe = Probe.connect(Options { patience: 10m, slowest_hz: each(10_000, 10_000_000) })
  Pins.set_cable(noisy(each(1..=200)))
  probe.write_word(0, 1)
  expect Pins.queued(0) == [1] and probe.clock_hz() >= 1_000_000
}

test "a marked write that hangs is stalled once our patience runs out"
    with Pins = Board.new([slow(:fifo, 0, 4, 1h)]) {
  set_time_limit(120s)
  var probe = Probe.connect(Options { patience: 10m })
  Pins.set_cable(noisy(each(1..=200)))
  expect probe.write_word(0, 1) fails Stopped { reason: :stalled, address: 0, .. }
  expect 10m <= Pins.elapsed() <= 20m
}

fn outcome(
  edit board: Board,
  edit probe: Probe,
  requests: [Request],
) -> (List<List<u8>>, Stopped?) {
  with Pins = edit board { (probe.run(requests), none) } catch Stopped(stopped) { ([], stopped) }
}

test "noise changes nothing about how a batch ends, however long the chip keeps it waiting" {
  set_time_limit(120s)
  var rng = random.new(each(0..300))
  patience = [1ms, 1s, 1m, 5m][rng.below(4)]
  devices = List.filled_by(3, nth => {
    latency = [0s, patience / 100, patience / 2, patience, 2 * patience][rng.below(5)]
    slow([DeviceKind.ram, :ram, :fifo][rng.below(3)], 8 * nth, 8, latency)
  })

  requests = List.filled_by(3, _ => {
    (address, size) = (u32(rng.below(20)), Size(1 + rng.below(8)))
    if rng.chance(0.5) { Request.read(address, size) } else { :write(address, rng.bytes(size)) }
  })

  options = Options { patience, slowest_hz: if rng.chance(0.5) { 10_000 } else { 10_000_000 } }
  var board = Board.new(devices, block_size: 16)
  var probe = with Pins = edit board { Probe.connect(options) }
  var calm_board = copy board, calm_probe = copy probe
  board.set_cable(noisy(rng.below(1_000_000)))
  expect outcome(edit board, edit probe, requests)
    == outcome(edit calm_board, edit calm_probe, requests)
  expect probe.clock_hz() >= 1_000_000
  for device in devices {
    if device.kind == :fifo {
      expect board.queued(device.start) == calm_board.queued(device.start)
    } else {
      expect board.peek(device.start, 8) == calm_board.peek(device.start, 8)
    }
  }
}

// Its cable becomes too long for 10 MHz a minute in.
fn stretched_board(seed: Int) -> TimedBoard {
  with_new_cable(Board.new([slow(:fifo, 0, 4, 2m)]), Cable { settle_ns: 350, seed }, 1m)
}

test "a cable that goes bad during a wait still gets a slower clock"
    with Pins = stretched_board(each(0..20)) {
  var probe = Probe.connect(Options { patience: 10m })
  probe.write_word(0, 1)
  expect Pins.target.queued(0) == [1] and probe.clock_hz() == 1_250_000
}
