// Writes 64 KiB and reads it back on cables of many lengths and levels of noise, and compares the
// time with that of the best fixed clock. Other tests look at the bytes.

import random
import twowire { Hertz, Options, Probe }
import twowire/board { Board, Cable, Device }
import twowire/pins { Pins }

const size = 65_536

// Some are far too long for one of the probe's speeds, and some only just.
const settle_times_ns: List<Size> = [0, 51, 53, 101, 201, 350, 1620, 20_000]
const noise_levels: List<F64> = [0.0, 0.0003, 0.0006, 0.001, 0.002]

// What the cable was like when the probe connected, and while it read the RAM once.
type Past = same | good | noisy

data Cost { time: Duration, wire_errors: Int }

fn run_job(earlier: Cable, cable: Cable, options: Options) -> Cost {
  var target = Board.new([Device { name: "ram", kind: :ram, start: 0, size }])
  target.set_cable(earlier)
  var probe = with Pins = edit target { Probe.connect(options) }
  if earlier != cable {
    _ = with Pins = edit target { probe.read(0, size) }
    target.set_cable(cable)
  }

  var rng = random.new(cable.seed)
  (started, errors) = (target.elapsed(), probe.stats().wire_errors)
  _ = with Pins = edit target { probe.run([:write(0, rng.bytes(size)), :read(0, size)]) }
  Cost { time: target.elapsed() - started, wire_errors: probe.stats().wire_errors - errors }
}

// With the clock fixed at the fastest speed that gives this cable time to settle.
fn best_time(cable: Cable) -> Duration {
  hertz = Hertz(500_000_000 / max(cable.settle_ns, 50))
  run_job(cable, cable, Options { fastest_hz: hertz, slowest_hz: hertz, attempts: 1000 }).time
}

// Logs each job that was too slow, or that put up with errors which a slower clock would cure.
fn count_bad_jobs(settle_ns: Size, noise: F64) -> Int {
  limit = best_time(Cable { settle_ns, noise }) * 5
  var bad_jobs = 0
  for past in Past.all {
    for seed in 1..=3 {
      cable = Cable { settle_ns, noise, seed }
      earlier = match past {
        :same => cable
        :good => Cable {}
        :noisy => Cable { noise: 0.002, seed: -seed }
      }

      cost = run_job(earlier, cable, Options {})

      // A cable with 1 bit in 1,000 wrong meets over 2,000 errors if the clock isn't slowed.
      if cost.time > limit or (noise == 0.0 and cost.wire_errors > 500) {
        Log.line("{cable}, past {past}: {cost}, where the limit is {limit}")
        bad_jobs += 1
      }
    }
  }

  bad_jobs
}

fn main() -> u8 {
  var bad_jobs = 0
  for settle_ns in settle_times_ns {
    for noise in noise_levels { bad_jobs += count_bad_jobs(settle_ns, noise) }
  }

  u8(bad_jobs > 0)
}
