// Copies a mebibyte each way over a noisy cable, through resets, with the smallest and largest
// blocks.

import random
import twowire { Probe }
import twowire/board { BlockSize }
import twowire/pins { Pins }
import ./boards { noisy_board }

const size = 1 << 20

fn is_copied_intact(block_size: BlockSize) -> Bool {
  var target = noisy_board(0, size + 2, block_size, seed: block_size)
  var rng = random.new(block_size)
  bytes = rng.bytes(size)
  read_back = with Pins = edit target {
    var probe = Probe.connect()
    probe.write(1, bytes)
    probe.read(0, size + 2)
  }

  expected = [u8(0)] + bytes + [u8(0)]
  read_back == expected and target.peek(0, size + 2) == expected
}

fn main() -> u8 { u8(not (is_copied_intact(8) and is_copied_intact(32768))) }
