import ../board { Board, Device }
import ../pins { Pins }
import ../twowire { OutOfRange, Probe, Request, Stopped }
import ./helpers { flash, hung, pattern, ram, ram_size, test_board, top }
import ./timing { greeting, transfer_pulses }

with Pins = test_board()

test "a read of any alignment and size returns its own bytes" {
  var probe = Probe.connect()
  for offset in 0..20 {
    for size in 0..40 {
      expect probe.read(ram + u32(offset), size) == pattern(offset, size)
    }
  }
}

test "a write of any alignment and size leaves its neighbors alone" {
  var probe = Probe.connect()
  for offset in 0..20 {
    for size in 0..40 {
      Pins.poke(ram, [0; 64])
      probe.write(ram + u32(offset), pattern(1, size))
      zeros_after = List.filled(64 - offset - size, u8(0))
      expect Pins.peek(ram, 64) == List.filled(offset, u8(0)) + pattern(1, size) + zeros_after
    }
  }
}

test "a batch runs in order, across fast and slow memory" {
  var probe = Probe.connect()
  results = probe.run([
    :read(ram + 4, 4),
    :write(ram + 5, [0xaa, 0xbb]),
    :read(ram, 0),
    :read(flash + 15, 3),
    :read(ram + 4, 4),
  ])

  expect results == [[4, 5, 6, 7], [], [], [115, 116, 117], [4, 0xaa, 0xbb, 7]]
}

test "a read stops at the first missing byte, and keeps what came before" {
  var probe = Probe.connect()
  expect probe.run([:read(ram, 2), :read(ram + 241, 40), :write(ram, [9])]) fails Stopped {
    reason: :fault,
    address: 0x2000_00fe,
    finished: [[0, 1]],
    partial: [241, 242, 243, 244, 245, 246, 247, 248, 249, 250, 251, 252, 253],
  }

  expect probe.read(ram, 1) == [0]
}

test "a write stops at the first byte that it can't store" {
  var probe = Probe.connect()
  expect probe.write(ram + 251, [1, 2, 3, 4, 5]) fails Stopped { address: 0x2000_00fe, .. }
  expect Pins.peek(ram + 250, 4) == [250, 1, 2, 3]
  expect probe.write_word(flash + 8, 0) fails Stopped { reason: :fault, address: 0x0800_0008, .. }
}

test "a word that's split between two devices is still read"
    with Pins = Board.new([
      Device { name: "low", kind: :ram, start: 0, size: 5 },
      Device { name: "high", kind: :ram, start: 5, size: 11 },
    ]) {
  var probe = Probe.connect()
  probe.write(0, pattern(1, 16))
  expect probe.read(0, 16) == pattern(1, 16)
  expect Pins.peek(5, 11) == pattern(6, 11)
}

test "an access that hangs is named, and the probe carries on" {
  var probe = Probe.connect()
  expect probe.run([:read(ram, 1), :read(hung + 4, 4), :read(ram, 1)]) fails Stopped {
    reason: :stalled,
    address: 0x3000_0004,
    finished: [[0]],
    partial: [],
  }

  expect probe.read_word(ram) == 0x0302_0100
}

test "the last address works, and a request that passes it sends nothing" {
  var probe = Probe.connect()
  probe.write(top + 13, [1, 2, 3])
  expect probe.read_word(top + 12) == 0x0302_0100

  before = Pins.pulses
  expect probe.run([:write(ram, [9]), :read(top, 17)]) fails OutOfRange { request: 1 }
  expect probe.run([]) == [] and probe.read(top, 0) == []
  expect Pins.pulses == before
}

test "two probes on one port don't trust each other's address" {
  var first = Probe.connect(), second = Probe.connect()
  first.write_word(ram, 0)
  _ = second.read_word(ram + 32)
  first.write_word(ram + 4, 0)
  expect Pins.peek(ram, ram_size) == List.filled(8, u8(0)) + pattern(8, ram_size - 8)
}

// Leaves out the one that asks which chip is there.
fn transfers_for(requests: [Request]) -> Int {
  var probe = Probe.connect()
  counted = probe.stats().pulses
  before = Pins.pulses
  _ = probe.run(requests)
  spent = Pins.pulses - before
  expect probe.stats().pulses - counted == spent and Pins.clashes == 0
  (spent - greeting).ceil_div(transfer_pulses)
}

test "a batch costs a transfer for each access, one for each jump, and one to finish" {
  expect transfers_for([:read(ram, 4)]) == 1 + 1 + 1
  expect transfers_for([:read(ram, 64)]) == 16 + 4 + 1
  expect transfers_for([:write(ram + 1, pattern(0, 14))]) == 6 + 1 + 1
  expect transfers_for([:read(ram, 4), :read(ram + 4, 4), :read(ram + 32, 4)]) == 3 + 2 + 1

  // The address register wraps, which happens to be where the second request starts.
  expect transfers_for([:read(ram + 12, 4), :read(ram, 4)]) == 2 + 1 + 1
}

test "a read of no bytes takes no pulses, and a read of a word takes four transfers at most" {
  var probe = Probe.connect()
  before = Pins.pulses
  expect probe.read(ram, 0) == [] and Pins.pulses == before
  expect probe.read_word(ram) == 0x0302_0100 and Pins.pulses - before <= 224
}

test "making no bytes stuck, where a ROM ends and a RAM begins, succeeds and sticks nothing"
    with Pins = Board.new([
      Device { name: "rom", kind: :rom, start: 0, size: 4 },
      Device { name: "ram", kind: :ram, start: 4, size: 2048 },
    ]) {
  Pins.make_stuck(4, 0)
  var probe = Probe.connect()
  probe.write_word(4, 0x0403_0201)
  expect probe.read_word(4) == 0x0403_0201
}
