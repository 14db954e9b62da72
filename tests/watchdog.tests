// Boards whose chips keep being reset.

import random
import ../board { Board, Cable, Device, Mishap }
import ../pins { Pins }
import ../twowire { Probe, SpanKind, Stopped }
import ./helpers { data_at, gap }
import ./timed_board { with_watchdog }

// Only its ROM has the latency.
fn rom_and_ram(latency: Duration) -> Board {
  var board = Board.new([
    Device { name: "rom", kind: :rom, start: 0x1000, size: 4, latency },
    Device { name: "ram", kind: :ram, start: 0x2000, size: 4 },
  ])

  board.poke(0x2000, [1, 2, 3, 4])
  board
}

test "an access that resets never let finish is stalled, and a snapshot goes on past it"
    with Pins = with_watchdog(rom_and_ram(1h), each(1ms, 16ms, 40ms, 100ms, 900ms)) {
  var probe = Probe.connect()
  expect probe.snapshot(0x1000, 4100).spans
    == [gap(:stalled, 0x1000, 4), gap(:unlisted, 0x1004, 4092), data_at(0x2000, [1, 2, 3, 4])]
  expect Pins.target.elapsed() < 1m
  expect probe.read(0x1000, 4) fails Stopped { reason: :stalled, address: 0x1000, .. }
  expect probe.read(0x2000, 4) == [1, 2, 3, 4] and probe.clock_hz() == 10_000_000
}

test "an access that takes most of our patience survives a flip or a reset at any pulse" {
  mishap = each(Mishap.flip, :reset)
  var board = rom_and_ram(900ms)
  probe = with Pins = edit board { Probe.connect() }
  var calm_board = copy board, calm_probe = copy probe
  _ = with Pins = edit calm_board { calm_probe.read(0x1000, 4) }
  for pulse in 0..calm_board.pulses - board.pulses {
    var target = copy board, again = copy probe
    target.schedule(mishap, Size(pulse))
    with Pins = edit target { expect again.read(0x1000, 4) == [0, 0, 0, 0] }
  }
}

test "whatever the watchdog's period, an access is done if it fits in one, and stalled if not" {
  set_time_limit(120s)
  var rng = random.new(each(0..200))
  period = (1000 + rng.below(900_000 >> rng.below(10))) * 1us
  percent = if rng.chance(0.6) { rng.below(80) } else { 101 + rng.below(1000) }
  var dog = with_watchdog(rom_and_ram(period * percent / 100), period)
  var probe = with Pins = edit dog { Probe.connect() }
  if rng.chance(0.3) {
    dog.target.set_cable(Cable { noise: 0.002, seed: rng.below(1000) })
  }

  for _ in 0..3 {
    with Pins = edit dog {
      Pins.pause(Size(rng.below(1_000_000_000)))
      spans = probe.snapshot(0x1000, 4100).spans
      expect spans[0].kind == if percent < 100 { SpanKind.data } else { :stalled }
      expect spans[2] == data_at(0x2000, [1, 2, 3, 4]) and probe.clock_hz() >= 1_000_000
    }
  }
}

test "resets between calls don't slow the clock" with Pins = with_watchdog(rom_and_ram(0s), 16ms) {
  var probe = Probe.connect()
  for _ in 0..200 {
    Pins.pause(20_000_000)
    expect probe.read(0x2000, 4) == [1, 2, 3, 4] and probe.clock_hz() == 10_000_000
  }
}

fn ram_board() -> Board {
  Board.new([Device { name: "ram", kind: :ram, start: 0, size: 2048 }])
}

test "after a loose plug, the probe gets back to a board whose watchdog keeps resetting it"
    with Pins = with_watchdog(ram_board(), each(1ms, 5ms, 16ms, 32ms, 40ms)) {
  var probe = Probe.connect()
  Pins.target.schedule(:unplug)
  expect probe.read(0, 4) fails Stopped { reason: :link_lost, address: 0, .. }
  Pins.target.schedule(:plug_in)
  for _ in 0..1000 { expect probe.read(0, 4) == [0, 0, 0, 0] }
  expect probe.clock_hz() >= 5_000_000
}

test "however long the plug was out, the next call works, at about the cable's best speed" {
  set_time_limit(120s)
  var rng = random.new(each(0..300))
  period = (1000 + rng.below(200_000 >> rng.below(8))) * 1us
  var dog = with_watchdog(rom_and_ram(period * rng.below(50) / 100), period)
  var probe = with Pins = edit dog { Probe.connect() }

  // The plug may come back during a call, and the cable may be a longer one by then.
  (cable, best_hz) = [(Cable {}, 10_000_000), (Cable { settle_ns: 190 }, 2_500_000)][rng.below(2)]
  back_at = dog.target.pulses + rng.below(12_000 >> rng.below(3))
  dog.target.set_cable(cable)
  dog.target.schedule(:unplug)
  dog.target.schedule(:plug_in, Size(back_at - dog.target.pulses))
  while dog.target.pulses <= back_at {
    with Pins = edit dog {
      _ = probe.read(0x2000, 4) catch _ { [] }
    }
  }

  with Pins = edit dog {
    expect probe.run([:read(0x1000, 4), :read(0x2000, 4)]) == [[0, 0, 0, 0], [1, 2, 3, 4]]
    for _ in 0..100 { expect probe.read(0x2000, 4) == [1, 2, 3, 4] }
  }

  expect best_hz / 2 <= probe.clock_hz() <= best_hz
}

test "a marked write that follows a lost link isn't sent at a speed where a reset is sure to hide it"
    with Pins = with_watchdog(ram_board(), each(16..=60) * 1ms) {
  var probe = Probe.connect()
  probe.mark_side_effects(0, 4)
  Pins.target.schedule(:unplug)
  expect probe.write_word(0, 1) fails Stopped { reason: :link_lost, .. }
  Pins.target.schedule(:plug_in)
  probe.write_word(0, 1)
  expect probe.clock_hz() >= 5_000_000
}

test "a marked write that a watchdog cuts short is uncertain, and never lands" {
  fifo = Device { name: "fifo", kind: :fifo, start: 0x2000, size: 4, latency: 50ms }
  var dog = with_watchdog(Board.new([fifo]), 16ms)
  dog.target.enqueue(0x2000, [7, 8])
  with Pins = edit dog {
    var probe = Probe.connect()
    expect probe.checked_write(0x2000, [9, 0, 0, 0]) fails Stopped {
      reason: :uncertain,
      address: 0x2000,
      ..,
    }

    Pins.pause(1_000_000_000)
  }

  expect dog.target.queued(0x2000) == [7, 8]
}
