// The bit patterns of PROTOCOL.md.

pub type BlockSize = Int where 8 <= it <= 32768 and it.is_power_of_two()
pub type Sender = chip | probe | nobody

pub table Command | bits: u8 | word_from: Sender {
  identify        | 0x2d     | :chip
  locate_table    | 0x1e     | :chip
  status          | 0x4b     | :chip
  clear           | 0x87     | :nobody
  set_address     | 0x78     | :probe
  fetch           | 0xb4     | :chip
  read8           | 0xe1     | :chip
  read16          | 0xd2     | :chip
  read32          | 0x33     | :chip
  write8          | 0x55     | :probe
  write16         | 0x66     | :probe
  write32         | 0x99     | :probe
}

pub table Answer | bits: u8 {
  ok             | 0b000011
  wait           | 0b001100
  fault          | 0b110000
}

pub const command_bits = 8
pub const answer_bits = 6
pub const word_bits = 40

// A word as it is on the wire, with its parity bits and its stop bit.
pub type Sealed = u64 where it < 1 << word_bits

pub data Identity { part_number: u16, block_size: BlockSize }

pub data Status { has_bus_fault: Bool, has_parity_error: Bool, was_reset: Bool, low_address: u16 }

// Returns none if this isn't a chip that we know how to drive.
pub fn parse_identity(word: u32) -> Identity? {
  claim if result is some(identity) { identity.block_size == 1 << (word / 0x1_0000 % 16) }

  if word >> 20 != 0x2d0 { return none }
  block_size = try BlockSize.of(1 << Int((word >> 16) & 15))
  Identity { part_number: u16.wrap(word), block_size }
}

pub fn parse_status(word: u32) -> Status {
  claim result.has_bus_fault == (word % 2 == 1)
  claim result.has_parity_error == (word / 2 % 2 == 1)
  claim result.was_reset == (word / 4 % 2 == 1)
  claim result.low_address == word / 0x1_0000

  Status {
    has_bus_fault: (word & 1) != 0,
    has_parity_error: (word & 2) != 0,
    was_reset: (word & 4) != 0,
    low_address: u16(word >> 16),
  }
}

// Returns none for silence, or for an answer that was damaged.
pub fn parse_answer(bits: u64) -> Answer? {
  claim every answer: Answer { (result == answer) == (bits == answer.bits) }

  Answer.all.first_where(answer => answer.bits == bits)
}

pub fn seal(word: u32) -> Sealed { u64(word) | (parity_bits(word) << 32) }

// Returns none if the word was damaged.
pub fn unseal(bits: Sealed) -> u32? {
  claim every word: u32 { (result == word) == (bits == seal(word)) }

  word = u32.wrap(bits)
  if bits == seal(word) { word } else { none }
}

// Each bit of a CRC is the parity of some of the data's bits, which these masks select.
fn parity_bits(word: u32) -> u64 {
  claim result < 128

  crc = parity(word & 0xf79d_6171)
    | (parity(word & 0x18a7_a392) << 1)
    | (parity(word & 0x314f_4725) << 2)
    | (parity(word & 0x629e_8e4b) << 3)
    | (parity(word & 0xc53d_1c96) << 4)
    | (parity(word & 0x7de7_585c) << 5)
    | (parity(word & 0xfbce_b0b8) << 6)

  crc ^ 0x55
}

fn parity(bits: u32) -> u64 { u64(bits.count_ones() & 1) }

pub proof fn an_intact_word_is_accepted(word: u32) { claim unseal(seal(word)) == word }

pub proof fn three_flips_in_a_word_are_noticed(word: u32, flips: Sealed) {
  require 1 <= flips.count_ones() <= 3

  claim unseal(seal(word) ^ flips) is none

  // A CRC is linear, so whether it notices some flips doesn't depend on the word.
  parity_bits_are_linear(word, u32.wrap(flips))
  prove (parity_bits(u32.wrap(flips)) ^ 0x55) != flips >> 32 by bits
  prove u32.wrap(seal(word) ^ flips) == word ^ u32.wrap(flips) by bits
  prove (seal(word) ^ flips) >> 32 == parity_bits(word) ^ (flips >> 32) by bits
  xor_cancels(parity_bits(word), parity_bits(u32.wrap(flips)), flips >> 32)
}

proof fn xor_cancels(a: u64, b: u64, c: u64) {
  claim if (b ^ 0x55) != c { (a ^ b ^ 0x55) != (a ^ c) } by bits
}

proof fn parity_bits_are_linear(a: u32, b: u32) {
  claim parity_bits(a ^ b) == parity_bits(a) ^ parity_bits(b) ^ 0x55 by bits
}

// The chip sees a line reset as a word of ones, if it was expecting a word.
pub proof fn silence_is_far_from_any_word(word: u32) {
  claim (seal(word) ^ 0xff_ffff_ffff).count_ones() >= 4
}

claim every a: Command {
  (a.bits ^ 0xff).count_ones() >= 4
    and every b: Command { a == b or (a.bits ^ b.bits).count_ones() >= 4 }
}

claim every a: Answer {
  (a.bits ^ 0b111111).count_ones() >= 4
    and every b: Answer { a == b or (a.bits ^ b.bits).count_ones() >= 4 }
}
