test seal {
  0           => 0x55_0000_0000
  1           => 0x58_0000_0001
  0xdead_beef => 0x6a_dead_beef
  0xffff_ffff => 0x30_ffff_ffff
}

test "a word with a flipped bit is refused" (word: u32) {
  expect unseal(seal(word)) == word
  for bit in 0..word_bits { expect unseal(seal(word) ^ (1 << bit)) is none }
}

expect parse_answer(0b001100) == :wait
expect parse_answer(0b001101) is none
expect parse_answer(0b111111) is none

expect parse_identity(0x2d0a_1234) == Identity { part_number: 0x1234, block_size: 1024 }
expect parse_identity(0x2d02_1234) is none
expect parse_identity(0x2ba0_1477) is none
