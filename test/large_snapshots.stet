// Takes, compares and saves large snapshots, over a noisy cable and through resets.

import random
import twowire { Difference, Probe, Span }
import twowire/pins { Pins }
import ./boards { noisy_board }

const size = 1 << 20
const ram: u32 = 0x2000_0000

fn sees_the_whole_address_space() -> Bool {
  var target = noisy_board(ram, size), rng = random.new(1)
  old_bytes = rng.bytes(size)
  new_bytes = old_bytes.map(byte => ~byte)
  target.poke(ram, old_bytes)
  (first, second) = with Pins = edit target {
    var probe = Probe.connect()
    earlier = probe.snapshot(0, 1 << 32)
    probe.write(ram, new_bytes)
    (earlier, probe.snapshot(0, 1 << 32))
  }

  first.spans.map(span => span.kind) == [:unlisted, :data, :unlisted]
    and first.compare(second) == [Difference { kind: :changed, address: ram, old_bytes, new_bytes }]
    and first.intel_hex().lines().size == size / 16 + size / 0x1_0000 + 1
}

// This would take hours if each refused byte cost as much work as there are spans left.
fn explores_a_hole_with_many_marks() -> Bool {
  var target = noisy_board(ram, size), expected = List<Span>()
  var probe = with Pins = edit target { Probe.connect() }
  for address in 0..size / 2 by 8 {
    probe.mark_side_effects(u32(address + 1), 1)
    expected.push(Span { address: u32(address), size: 4, kind: :skipped })
    expected.push(Span { address: u32(address + 4), size: 4, kind: :refused })
  }

  with Pins = edit target { probe.snapshot(0, size / 2, explore: true).spans == expected }
}

fn main() -> u8 {
  u8(not (sees_the_whole_address_space() and explores_a_hole_with_many_marks()))
}
