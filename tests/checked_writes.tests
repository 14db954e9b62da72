import ../board { Board, BusAccess, Device }
import ../pins { Pins }
import ../twowire { OutOfRange, Probe, Run, Stopped }
import ./helpers { good, small_board, unchecked, wrong }

with Pins = plain_board()

fn plain_board() -> Board {
  Board.new([Device { name: "ram", kind: :ram, start: 0x2000, size: 2048 }])
}

fn worn_board() -> Board {
  var board = plain_board()
  board.make_stuck(0x2001, 2)
  board.make_stuck(0x2005, 1)
  board
}

// What's written at 0x2000 on the worn board, what the probe says of it, and what the RAM keeps.
const patch: List<u8> = [0x11, 0x22, 0x33, 0x44, 0x55, 0x66]

const patch_runs: List<Run> = [
  good(0x2000, 1),
  wrong(0x2001, [0, 0]),
  good(0x2003, 2),
  wrong(0x2005, [0]),
]

const patch_kept: List<u8> = [0x11, 0, 0, 0x44, 0x55, 0]

test "an unaligned checked write across a block's edge is all good, and spares its neighbors" {
  var probe = Probe.connect()
  answer = probe.checked_write(0x23fd, [1, 2, 3, 4, 5])
  expect answer.runs == [good(0x23fd, 5)] and answer.is_all_good() and answer.reason is none
  expect Pins.peek(0x23fc, 7) == [0, 1, 2, 3, 4, 5, 0]
}

test "stuck bytes are wrong, and aren't written again" with Pins = worn_board() {
  var probe = if each(true, false) { Probe.connect() } else { Probe.connect_without_table() }
  Pins.start_log()
  answer = probe.checked_write(0x2000, patch)
  expect answer.runs == patch_runs and not answer.is_all_good() and answer.reason is none
  expect Pins.peek(0x2000, 6) == patch_kept
  expect Pins.log() == [
    BusAccess { address: 0x2000, width: 4, value: 0x4433_2211 },
    BusAccess { address: 0x2004, width: 2, value: 0x6655 },
    BusAccess { address: 0x2000, width: 4 },
    BusAccess { address: 0x2004, width: 2 },
  ]
}

test "a byte that's stuck at what was written is good, and an ordinary write doesn't notice one"
    with Pins = worn_board() {
  var probe = Probe.connect()
  expect probe.checked_write(0x2000, [0x11, 0, 0]).runs == [good(0x2000, 3)]
  probe.write(0x2000, [0x77, 0x88])
  expect Pins.peek(0x2000, 2) == [0x77, 0]
}

test "a checked write that faults fails as a write does, and reads nothing back" {
  var probe = Probe.connect()
  Pins.start_log()
  expect probe.checked_write(0x27fc, [1, 2, 3, 4, 5, 6, 7, 8]) fails Stopped {
    reason: :fault,
    address: 0x2800,
    finished: [],
    partial: [],
  }

  expect Pins.peek(0x27fc, 4) == [1, 2, 3, 4]
  expect Pins.log() == [BusAccess { address: 0x27fc, width: 4, value: 0x0403_0201 }]
}

test "a checked write of nothing is all good, and one past the end is refused, for no pulses" {
  var probe = Probe.connect()
  before = Pins.pulses
  answer = probe.checked_write(each(0, 0x2000, 0xffff_ffff), [])
  expect answer.runs == [] and answer.is_all_good() and answer.reason is none
  expect probe.checked_write(0xffff_ffff, [1, 2]) fails OutOfRange { request: 0 }
  expect Pins.pulses == before
}

test "a checked write takes no more pulses than a write and a read" {
  var probe = Probe.connect()
  before = Pins.pulses
  expect probe.checked_write(0x2000, List.filled(2048, u8(0xa5))).runs == [good(0x2000, 2048)]
  expect Pins.pulses - before <= 57_680
}

test "a checked write may end at the last address"
    with Pins = Board.new([Device { name: "top", kind: :ram, start: 0xffff_fff0, size: 16 }]) {
  Pins.poke(0xffff_ffff, [9])
  Pins.make_stuck(0xffff_ffff, 1)
  var probe = Probe.connect()
  expect probe.checked_write(0xffff_fffd, [1, 2, 3]).runs
    == [good(0xffff_fffd, 2), wrong(0xffff_ffff, [9])]
}

test "a FIFO is written once and left unchecked, and the RAM in its word is checked"
    with Pins = small_board() {
  var probe = Probe.connect()
  answer = probe.checked_write(0x2003, [7, 8, 9, 0x34, 0x12])
  expect answer.runs == [good(0x2003, 3), unchecked(0x2006, 2)]
  expect not answer.is_all_good() and answer.reason is none
  expect Pins.queued(0x2006) == [0x1234, 7, 0x1234]
}

test "one marked byte leaves its whole access unchecked, and checking goes on after it"
    with Pins = worn_board() {
  var probe = Probe.connect()
  probe.mark_side_effects(u32(each(0x2000..0x2004)), 1)
  Pins.start_log()
  expect probe.checked_write(0x2000, patch).runs
    == [unchecked(0x2000, 4), good(0x2004, 1), wrong(0x2005, [0])]
  expect Pins.log().filter(access => access.value is none)
    == [BusAccess { address: 0x2004, width: 2 }]
}

test "a mark in the same word, but not the same access, leaves nothing unchecked" {
  var probe = Probe.connect()
  probe.mark_side_effects(0x2003, 1)
  expect probe.checked_write(0x2000, [1, 2, 3]).runs == [good(0x2000, 3)]
}
