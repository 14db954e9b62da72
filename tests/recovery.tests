import ../board { Board, Device, Mishap }
import ../driver/protocol
import ../pins { Pins }
import ../twowire { ConnectError, Probe, Request, Stopped }
import ./helpers { connected, fifo, flash, hung, pattern, plain_board, ram, ram_size, test_board }
import ./timing {
  after_transfers, answer_end, early_waking, first_reset_end, greeting, in_command, transfer_pulses,
}

with Pins = copy connected.0

// It has each width, both directions, a block's edge, slow memory, and a read of bytes that are
// overwritten next.
const mixed_batch: List<Request> = [
  :read(ram + 13, 7),
  :write(ram + 13, [1, 2, 3, 4, 5, 6, 7]),
  :read(flash, 8),
  :read(ram + 12, 4),
]

// The batch takes fewer pulses than this, so the tests below try each one of its pulses.
const mixed_batch_pulses = 1300

fn check_mixed_batch(mishaps: [(Mishap, Int)]) {
  var board = copy connected.0, probe = copy connected.1
  for (mishap, pulse) in mishaps { board.schedule(mishap, Size(pulse)) }
  results = with Pins = edit board { probe.run(mixed_batch) }
  expect results == [pattern(13, 7), [], pattern(100, 8), [12, 1, 2, 3]]
  expect board.peek(ram, ram_size) == pattern(0, 13) + pattern(1, 7) + pattern(20, ram_size - 20)
  expect board.clashes == 0
}

test "the mixed batch is as short as the tests assume" {
  var probe = copy connected.1
  before = Pins.pulses
  _ = probe.run(mixed_batch)
  expect Pins.pulses - before <= mixed_batch_pulses
}

test "a flip or a reset at any pulse changes nothing" {
  mishap = each(Mishap.flip, :reset)
  for pulse in 0..mixed_batch_pulses { check_mixed_batch([(mishap, pulse)]) }
}

test "three flips in a row, or a loose plug, at any pulse change nothing" {
  for at in 0..mixed_batch_pulses {
    check_mixed_batch([(:flip, at), (:flip, at + 1), (:flip, at + 2)])
    check_mixed_batch([(:unplug, at), (:plug_in, at + 5)])
  }
}

test "any three flips around the end of a line reset cause at most a short clash" {
  // They're among its last ones and its zero, and the `identify` that follows.
  first = each(first_reset_end - 13..first_reset_end + 6)
  second = each(first + 1..first_reset_end + 7)
  third = each(second + 1..first_reset_end + 8)
  var probe = copy connected.1
  for pulse in [in_command, first, second, third] { Pins.schedule(:flip, Size(pulse)) }
  expect probe.read(ram, 4) == pattern(0, 4)
  clashes = if [first, second, third] == early_waking { 4 } else { 0 }
  expect Pins.clashes == clashes and Pins.early_clashes == clashes
}

test "a fault's address is exact, whichever pulse goes wrong" {
  mishap = each(Mishap.flip, :reset)
  pulse = Size(each(0..greeting + 900))
  var probe = copy connected.1
  Pins.schedule(mishap, pulse)
  expect probe.read(ram + 248, 12) fails Stopped {
    reason: :fault,
    address: 0x2000_00fe,
    partial: [248, 249, 250, 251, 252, 253],
    ..,
  }
}

test "a stall's address is exact, whichever pulse is flipped" {
  pulse = Size(each(0..greeting + 700))
  var probe = copy connected.1
  Pins.schedule(:flip, pulse)
  expect probe.run([:read(ram, 4), :read(hung, 8)]) fails Stopped {
    reason: :stalled,
    address: 0x3000_0000,
    finished: [[0, 1, 2, 3]],
    ..,
  }
}

test "an error in a long read costs a few transfers, and not the whole read" {
  in_the_middle = 3000
  var probe = copy connected.1
  before = Pins.pulses
  Pins.schedule(each(:flip, :reset), in_the_middle)
  expect probe.read(ram, 240) == pattern(0, 240)
  expect Pins.pulses - before <= (60 + 15 + 1 + 10) * transfer_pulses
}

test "each reset is counted once, even if the flag is hard to clear" {
  pulse = Size(each(0..greeting + 400))
  var probe = copy connected.1
  Pins.schedule(:reset)
  Pins.schedule(:flip, pulse)
  expect probe.read(ram, 16) == pattern(0, 16) and probe.stats().resets == 1
  Pins.schedule(:reset)
  expect probe.read(ram, 16) == pattern(0, 16) and probe.stats().resets == 2
}

test "a reset is counted, even if the last one ended a batch" {
  var probe = copy connected.1
  Pins.schedule(:reset, after_transfers(2))
  expect probe.read_word(fifo) fails Stopped { reason: :uncertain, .. }
  expect probe.stats().resets == 1
  Pins.schedule(:reset)
  expect probe.read(ram, 4) == pattern(0, 4)
  expect probe.stats().resets == 2
}

test "a pulled plug stops a read where it got to, and the probe works once it's back" {
  var probe = copy connected.1
  Pins.schedule(:unplug, after_transfers(4))
  expect probe.read(ram, 16) fails Stopped {
    reason: :link_lost,
    address: 0x2000_0008,
    partial: [0, 1, 2, 3, 4, 5, 6, 7],
    ..,
  }

  Pins.schedule(:plug_in)
  expect probe.read(ram + 8, 8) == pattern(8, 8)
}

test "a pulled plug leaves the clock at its slowest, and a long read wins the speed back"
    with Pins = plain_board() {
  var probe = Probe.connect()
  Pins.schedule(:unplug)
  (pulses, started) = (Pins.pulses, Pins.elapsed())
  expect probe.read(0x2000, 4) fails Stopped { reason: :link_lost, address: 0x2000, .. }
  expect Pins.pulses - pulses == 6955 and 343ms < Pins.elapsed() - started < 344ms

  Pins.schedule(:plug_in)
  expect probe.read(0x2000, 4) == [0, 0, 0, 0] and probe.clock_hz() == 10_000
  expect probe.read(0x2000, 2048) == [0; 2048] and probe.clock_hz() == 10_000_000
}

test "connecting survives a mishap" with Pins = test_board() {
  pulse = Size(each(0..1200))
  Pins.schedule(each(:flip, :reset), pulse)
  expect Probe.connect_without_table().part_number() == 1
}

test "connecting fails when there's no chip" {
  Pins.schedule(:unplug)
  expect Probe.connect() fails :no_answer
}

test "a probe that's moved to another kind of board refuses to write to it" {
  var probe = copy connected.1
  var other = Board.new([Device { name: "ram", kind: :ram, start: ram, size: 4 }], part_number: 2)
  with Pins = edit other {
    for _ in 0..2 {
      expect probe.write(ram, [1]) fails Stopped { reason: :different_chip, .. }
    }
  }

  expect other.peek(ram, 1) == [0]
}

test "a burst of noise that forges the identity once isn't taken for another board" {
  var probe = copy connected.1
  Pins.schedule(:flip, in_command)

  // The unanswered command, a line reset and the start of `identify` come before its word.
  flips = protocol.seal(0) ^ protocol.seal(1)
  for bit in 0..40 {
    if ((flips >> bit) & 1) == 1 {
      Pins.schedule(:flip, Size(first_reset_end + answer_end + bit))
    }
  }

  expect probe.read(ram, 4) == pattern(0, 4)
  expect probe.stats().wire_errors == 1  // The forged word passed its check.
}

// Answers every command with OK and the same word.
type Stranger { word: u32, reply: u64 = 0 }

Stranger is Pins {
  fn drive_data(edit self, _is_high: Bool) { @reply = (protocol.seal(@word) << 7) | 0b000011_1 }

  fn read_data(edit self) -> Bool {
    is_high = (@reply & 1) == 1
    @reply >>= 1
    is_high
  }

  fn set_clock(self, _is_high: Bool) {}
  fn release_data(self) {}
  fn pause(self, _nanoseconds: Size) {}
}

test "a chip of an unknown family is refused" with Pins = Stranger { word: 0x2ba0_1477 } {
  expect Probe.connect() fails :unknown_chip(0x2ba0_1477)
  expect "{ConnectError.unknown_chip(0x2ba0_1477)}".contains("0x2ba01477")
}
