// Writes and reads back a RAM on each of several cables, and prints what a byte cost. The argument
// is the RAM's size in KiB.

import random
import twowire { Probe }
import twowire/board { Board, Cable, Device }
import twowire/pins { Pins }

type Kibibytes = Int where 1 <= it <= 3 << 20

// Returns true if the bytes arrived and came back intact.
fn measure(name: Str, cable: Cable, bytes: [u8]) -> Bool {
  var target = Board.new([Device { name: "ram", kind: :ram, start: 0, size: u32(bytes.size) }])
  target.set_cable(cable)
  started = Clock.monotonic()
  var probe = with Pins = edit target { Probe.connect() }
  read_back = with Pins = edit target {
    probe.write(0, bytes)
    probe.read(0, bytes.size)
  }

  host_time = Clock.monotonic() - started
  is_intact = read_back == bytes and target.peek(0, bytes.size) == bytes
  moved = F64(2 * bytes.size)
  columns = [
    "{(F64(target.pulses) / moved).to_fixed(2)} pulses a byte",
    "{(moved / 1024.0 / target.elapsed().float_seconds()).to_fixed(0)} KiB/s on the wire",
    "{probe.stats().wire_errors} errors",
    "{(host_time.float_seconds() * 1e9 / F64(target.pulses)).to_fixed(1)} ns to simulate a pulse",
    if is_intact { "intact" } else { "DAMAGED" },
  ]

  Console.print("{name}: {columns.join(", ")}")
  is_intact
}

fn size_asked_for() -> Kibibytes? {
  match Env.args() {
    [] => 1024
    [argument] => Kibibytes.of(try argument.to_int())
    else => none
  }
}

fn main() -> u8 {
  size = size_asked_for() else {
    Log.line("the size has to be a number of KiB, from 1 up to 3 GiB")
    return 2
  }

  var rng = random.new(1)
  bytes = rng.bytes(size * 1024)
  verdicts = [
    measure("good", Cable {}, bytes),
    measure("long", Cable { settle_ns: 350 }, bytes),
    measure("marginal", Cable { settle_ns: 201 }, bytes),
    measure("noisy", Cable { noise: 0.0001 }, bytes),
    measure("very noisy", Cable { noise: 0.001 }, bytes),
  ]

  u8(verdicts.has(false))
}
