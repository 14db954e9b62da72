// Makes large checked writes, over a noisy cable and through resets.

import random
import twowire { Probe, Run }
import twowire/board { Board, Device }
import twowire/pins { Pins }
import ./boards { noisy_board }

const size = 1 << 20
const ram = (1 << 32) - size

fn finds_a_locked_half() -> Bool {
  var target = noisy_board(u32(ram), size), rng = random.new(1)
  old_bytes = rng.bytes(size)
  target.poke(u32(ram), old_bytes)
  target.make_stuck(u32(ram + size / 2), size / 2)
  var probe = with Pins = edit target { Probe.connect() }
  answer = with Pins = edit target { probe.checked_write(u32(ram), old_bytes.map(byte => ~byte)) }
  answer.runs == [
    Run { address: u32(ram), size: size / 2, kind: :good },
    Run {
      address: u32(ram + size / 2),
      size: size / 2,
      kind: :wrong,
      bytes: old_bytes[size / 2..],
    },
  ]
}

// It has no resets, since one in a marked write would stop it.
fn lists_many_runs() -> Bool {
  var target = Board.new([Device { name: "ram", kind: :ram, start: 0, size }])
  var probe = with Pins = edit target { Probe.connect() }
  var expected = List<Run>()
  for address in 0..size by 8 {
    probe.mark_side_effects(u32(address + 1), 1)
    target.make_stuck(u32(address + 7), 1)
    expected.push(Run { address: u32(address), size: 4, kind: :unchecked })
    expected.push(Run { address: u32(address + 4), size: 3, kind: :good })
    expected.push(Run { address: u32(address + 7), size: 1, kind: :wrong, bytes: [0] })
  }

  with Pins = edit target {
    probe.checked_write(0, List.filled(size, u8(1))).runs == expected
  }
}

fn main() -> u8 { u8(not (finds_a_locked_half() and lists_many_runs())) }
