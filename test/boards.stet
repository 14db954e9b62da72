// The board that the large scripts share.

import twowire/board { BlockSize, Board, Cable, Device }

// It has one RAM, a cable that's long and noisy, and a reset about every million pulses.
pub fn noisy_board(start: u32, size: u32, block_size: BlockSize = 1024, seed: Int = 0) -> Board {
  var target = Board.new([Device { name: "ram", kind: :ram, start, size }], block_size)
  target.set_cable(Cable { settle_ns: 150, noise: 0.0001, seed })
  for nth in 1..=20 { target.schedule(:reset, after_pulses: nth * 1_000_003) }
  target
}
