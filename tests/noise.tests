// How fast the clock runs on a cable whose errors a slower clock doesn't cure.

import random
import ../board { Board, Cable, Device }
import ../pins { Pins }
import ../twowire { Options, Probe, Stopped }

const ram_size = 65_536

with Pins = Board.new([Device { name: "ram", kind: :ram, start: 0, size: ram_size }])

data Cost { time: Duration, pulses: Int, wire_errors: Int }

// Writes the whole RAM and reads it back, in one batch.
fn run_job(edit probe: Probe) -> Cost {
  var rng = random.new(1)
  bytes = rng.bytes(ram_size)
  (started, before) = (Pins.elapsed(), probe.stats())
  expect probe.run([:write(0, bytes), :read(0, ram_size)]) == [[], bytes]
  Cost {
    time: Pins.elapsed() - started,
    pulses: probe.stats().pulses - before.pulses,
    wire_errors: probe.stats().wire_errors - before.wire_errors,
  }
}

test "noise at every speed doesn't keep the clock slow" {
  (noise, limit) = each((0.001, 1.15s), (0.002, 1.45s))
  Pins.set_cable(Cable { noise, seed: each(1..=10) })
  var probe = Probe.connect()
  expect run_job(edit probe).time <= limit
}

test "a long cable that's noisy too is slowed only for its length" {
  Pins.set_cable(Cable { settle_ns: 350, noise: 0.001, seed: each(1..=3) })
  var probe = Probe.connect()
  expect run_job(edit probe).time <= 9.1s
}

test "a cable that's only just too slow isn't taken for a noisy one" {
  cable = Cable { settle_ns: 51, seed: each(1..=3) }
  if each(true, false) { Pins.set_cable(cable) }
  var probe = Probe.connect()
  Pins.set_cable(cable)
  cost = run_job(edit probe)
  expect cost.time <= 400ms and cost.wire_errors < 100
}

test "a good cable wastes no pulses" {
  var probe = Probe.connect()
  cost = run_job(edit probe)
  expect cost.pulses == 1_842_288 and cost.time < 184_230us and probe.clock_hz() == 10_000_000
}

test "however much noise came first, the slowest clock is tried before the link counts as lost" {
  attempts = twowire.Attempts(each(4, 5, 8, 16, 40))
  var probe = Probe.connect(Options { attempts })
  Pins.set_cable(Cable { noise: 0.0005, seed: attempts })
  _ = probe.read(0, Size(each(0..16) * 200))

  Pins.schedule(:unplug)
  errors = probe.stats().wire_errors
  expect probe.read(0, 4) fails Stopped { reason: :link_lost, .. }
  expect probe.clock_hz() == 10_000 and probe.stats().wire_errors - errors >= attempts
}

test "connecting isn't driven down to a slow clock by noise" {
  Pins.set_cable(Cable { noise: 0.002, seed: each(1..=100) })
  expect Probe.connect_without_table().clock_hz() >= 312_500
}
