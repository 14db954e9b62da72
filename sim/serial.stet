// The simulated chip's side of the wire, which turns clock edges into commands and words.

import ./chip { Chip, Command, decode_command }

const ones_to_wake = 48

type Phase = asleep | taking_command | turning_to_chip | sending | turning_to_probe | taking_word

pub type Serial {
  phase: Phase = :asleep,
  bits: u64 = 0,   // The bits that have arrived, or those that are left to send.
  count: Int = 0,  // How many of those there are. While asleep, the ones in a row.
  needs_identify: Bool = true,
  awaiting_word: Command? = none,
}

pub fn Serial.asleep() -> Serial { Serial {} }

pub fn Serial.is_asleep(self) -> Bool { @phase == :asleep }

// The level that the chip is driving the data pin to, if any.
pub fn Serial.output(self) -> Bool? {
  if @phase == :sending { (@bits & 1) == 1 } else { none }
}

pub fn Serial.rising_edge(edit self, edit chip: Chip, is_high: Bool) {
  match @phase {
    :asleep => if not is_high and @count >= ones_to_wake {
      @enter(:taking_command)
    } else {
      @count = if is_high { @count + 1 } else { 0 }
    }
    :taking_command => {
      @shift_in(is_high)
      if @count == 8 { @end_command(edit chip) }
    }
    :turning_to_chip => @phase = :sending
    :sending => {
      @bits >>= 1
      @count -= 1
      if @count == 0 { @phase = :turning_to_probe }
    }
    :turning_to_probe => @enter(if @awaiting_word is none { :taking_command } else { :taking_word })
    :taking_word => {
      @shift_in(is_high)
      if @count == 40 { @end_word(edit chip) }
    }
  }
}

fn Serial.enter(edit self, phase: Phase) {
  @phase = phase
  @bits = 0
  @count = 0
}

fn Serial.shift_in(edit self, is_high: Bool) {
  @bits |= u64(is_high) << @count
  @count += 1
}

fn Serial.end_command(edit self, edit chip: Chip) {
  command = decode_command(@bits) else return @sleep(edit chip)
  if @needs_identify and command != :identify { return @sleep(edit chip) }
  @needs_identify = false

  answer = chip.answer(command)
  @phase = :turning_to_chip
  @count = 6
  @bits = match answer {
    :ok => 0b000011
    :wait => 0b001100
    :fault => 0b110000
  }

  if answer != :ok { return }
  if command is :set_address | :store(_) { @awaiting_word = command }
  if chip.begin(command) is some(word) {
    @bits |= with_parity(word) << 6
    @count += 40
  }
}

fn Serial.end_word(edit self, edit chip: Chip) {
  command = @awaiting_word.take() else panic("a word only follows a command that takes one")
  word = u32.wrap(@bits)
  chip.receive(command, if @bits == with_parity(word) { word } else { none })
  @enter(:taking_command)
}

pub fn Serial.sleep(edit self, edit chip: Chip) {
  if @awaiting_word is some(command) { chip.receive(command, none) }
  self = Serial.asleep()
}

// Works out the CRC a bit at a time, as the hardware's shift register would.
pub fn with_parity(word: u32) -> u64 {
  var crc: u32 = 0
  for bit in 0..32 {
    feedback = (crc ^ (word >> bit)) & 1
    crc = (crc >> 1) ^ (feedback * 0x51)
  }

  u64(word) | (u64(crc ^ 0x55) << 32)
}
