// Toggles the pins to make single transfers. Nothing here retries.

import ../pins { Pins }
import ./ledger { Ledger }
import ./protocol { Answer, Command, answer_bits, command_bits, word_bits }

// A line reset's ones finish any transfer, put the port to sleep and wake it again.
const ones_to_finish = 41
const ones_to_sleep = 8
const ones_to_wake = 48

pub type Reply =
  | ok(u32)  // The word that the chip sent, or 0 if the command doesn't have one.
  | wait
  | fault
  | damaged_word  // The chip accepted the command, but its word failed the parity check.
  | no_answer     // The chip may or may not have accepted it, and the line needs a reset.

pub type Wire {
  pub half_period_ns: Size,
  pub readonly pulses: Int,

  // Whether each transfer since the last line reset was answered. If not, the chip may be partway
  // through one.
  pub readonly is_in_step: Bool = false,

  pub readonly ledger: ProofOnly<Ledger> = proof_only(Ledger {}),
}
  claim @is_in_step == @ledger.is_in_step
  claim every method except [transfer, reset_line, restart, leave] { @ledger == old @ledger }
  claim every method { are_all_counted(@pulses - old @pulses) }

// Whether this call made just this many pulses. One on a copy of a wire would miss its count, and
// its ledger.
pub spec fn are_all_counted(pulses: Int) -> Bool { Pins.set_clock.calls.size == 2 * pulses }

pub fn Wire.new(half_period_ns: Size) -> Wire { Wire { half_period_ns, pulses: 0 } }

// Sends one command, and then the word, if the command takes one and the chip is ready for it.
pub fn Wire.transfer(edit self, command: Command, word: u32 = 0) -> Reply {
  // The line is in step, and an access is only sent when its address is known.
  proved require @ledger.allows(command)

  // The ledger is told just what happened.
  claim Wire.exchange.calls.size == 1 and Wire.exchange(_, command, word) returned result
  claim @ledger == (old @ledger).after(command, word, result)

  claim never uses Pins except [Wire.exchange]

  // The clock stays at each level for half a period.
  claim @half_period_ns == old @half_period_ns
  claim before Pins.pause(nanoseconds) { nanoseconds == old @half_period_ns }
  claim before Pins.set_clock(_) { Pins.pause.calls.size == Pins.set_clock.calls.size }
  claim Pins.pause.calls.size == Pins.set_clock.calls.size

  reply = @exchange(command, word)
  @is_in_step = reply != :no_answer
  @ledger = proof_only(@ledger.after(command, word, reply))
  reply
}

fn Wire.exchange(edit self, command: Command, word: u32) -> Reply {
  // The pulse counts are PROTOCOL.md's.
  claim @pulses - old @pulses == match result {
    :no_answer => 15
    :wait | :fault => 16
    :ok(_) | :damaged_word => if command == :clear { 16 } else { 56 }
  }

  claim Pins.pause.calls.size == Pins.set_clock.calls.size

  // The command goes first. Only its own word follows, and only once the chip has said OK.
  claim before Wire.send(_, bits, count) {
    if Wire.send never called {
      bits == command.bits and count == 8
    } else {
      command.word_from == :probe and has_heard(:ok) and bits == protocol.seal(word) and count == 40
    }
  }

  claim Wire.send.calls.size == if result is :ok(_) and command.word_from == :probe { 2 } else { 1 }

  // The reply is the answer that was heard, bit for bit.
  claim (result is :ok(_) | :damaged_word) == has_heard(:ok)
  claim (result is :wait) == has_heard(:wait)
  claim (result is :fault) == has_heard(:fault)

  // A word is handed on if it passed its check, and only then.
  claim if result is :ok(received) and command.word_from == :chip {
    last Wire.receive(_, 40) returned bits and bits == protocol.seal(received)
  }

  claim if result is :damaged_word {
    last Wire.receive(_, 40) returned bits and every sent: u32 { bits != protocol.seal(sent) }
  }

  @send(command.bits, command_bits)
  @turn()
  answer = protocol.parse_answer(@receive(answer_bits)) else return :no_answer
  if answer != :ok {
    @turn()
    return if answer == :wait { :wait } else { :fault }
  }

  if command.word_from == :chip {
    bits = @receive(word_bits)
    @turn()
    return if protocol.unseal(bits) is some(received) { :ok(received) } else { :damaged_word }
  }

  @turn()
  if command.word_from == :probe { @send(protocol.seal(word), word_bits) }
  :ok(0)
}

spec fn has_heard(answer: Answer) -> Bool {
  any Wire.receive(_, count) returned bits { count == 6 and bits == answer.bits }
}

pub fn Wire.reset_line(edit self) {
  claim @ledger == (old @ledger).after_line_reset()
  claim @pulses == old @pulses + 98 and Wire.send(_, 0, 1) called and Wire.send.calls.size == 1
  claim @half_period_ns == old @half_period_ns
  claim before Pins.pause(nanoseconds) { nanoseconds == old @half_period_ns }
  claim before Pins.set_clock(_) { Pins.pause.calls.size == Pins.set_clock.calls.size }
  claim Pins.pause.calls.size == Pins.set_clock.calls.size

  @idle(ones_to_finish + ones_to_sleep + ones_to_wake)
  @send(0, 1)
  @is_in_step = true
  @ledger = proof_only(@ledger.after_line_reset())
}

// Resets a line that has no transfer to finish. The chip reads the first ones as a command, so
// those have a half period of their own.
pub fn Wire.restart(edit self, command_ns: Size) {
  proved require @ledger.is_in_step
  claim @ledger == (old @ledger).after_line_reset()
  claim @pulses == old @pulses + 57 and Wire.send(_, 0, 1) called and Wire.send.calls.size == 1
  claim @half_period_ns == old @half_period_ns
  claim before Pins.pause(nanoseconds) {
    nanoseconds == if Wire.idle returned _ { old @half_period_ns } else { command_ns }
  }

  claim before Pins.set_clock(_) { Pins.pause.calls.size == Pins.set_clock.calls.size }
  claim Pins.pause.calls.size == Pins.set_clock.calls.size

  usual_ns = replace(edit @half_period_ns, command_ns)
  @idle(ones_to_sleep)
  @half_period_ns = usual_ns
  @idle(ones_to_wake)
  @send(0, 1)
  @ledger = proof_only(@ledger.after_line_reset())
}

// Tells the ledger that a call has ended. It moves no pins.
pub fn Wire.leave(edit self) {
  claim @ledger == (old @ledger).after_leaving()

  @ledger = proof_only(@ledger.after_leaving())
}

// The pull-up supplies the ones, since the chip may still be driving the pin.
fn Wire.idle(edit self, ones: Size) {
  Pins.release_data()
  for _ in 0..ones { _ = @pulse() }
}

fn Wire.send(edit self, bits: u64, count: Int) {
  require 0 <= count <= word_bits

  claim Pins.pause.calls.size == Pins.set_clock.calls.size

  // It drives each bit once, lowest first.
  claim Pins.drive_data.calls.size == count
  claim before Pins.drive_data(is_high) {
    is_high == (((bits >> Pins.drive_data.calls.size) & 1) == 1)
  }

  for bit in 0..count {
    Pins.set_clock(false)
    Pins.drive_data(((bits >> bit) & 1) == 1)
    Pins.pause(@half_period_ns)
    Pins.set_clock(true)
    Pins.pause(@half_period_ns)
    @pulses += 1
  }
}

fn Wire.receive(edit self, count: Int) -> u64 {
  require 0 <= count <= word_bits

  claim Pins.pause.calls.size == Pins.set_clock.calls.size

  // It has each level that was read, lowest first, and no other bits.
  claim Pins.read_data.calls.size == count and result < 1 << count
  claim every bit, call in Pins.read_data.calls { call.result == (((result >> bit) & 1) == 1) }

  var bits: u64 = 0
  for bit in 0..count { bits |= u64(@pulse()) << bit }
  bits
}

fn Wire.turn(edit self) {
  Pins.release_data()
  _ = @pulse()
}

// Makes one pulse without driving, and returns the level just before its rising edge.
fn Wire.pulse(edit self) -> Bool {
  Pins.set_clock(false)
  Pins.pause(@half_period_ns)
  is_high = Pins.read_data()
  Pins.set_clock(true)
  Pins.pause(@half_period_ns)
  @pulses += 1
  is_high
}
