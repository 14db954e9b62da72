// Components that begin or end in the middle of a word.

import ../board { Board, BusAccess, Device }
import ../pins { Pins }
import ../twowire { Probe, Stopped }

fn fifo_at(start: u32, size: u32) -> Device { Device { name: "fifo", kind: :fifo, start, size } }

fn two_fifos() -> Board {
  var board = Board.new([fifo_at(0x1000, 1), fifo_at(0x1001, 1)])
  board.enqueue(0x1000, [0x11, 0x12])
  board.enqueue(0x1001, [0x21, 0x22])
  board
}

with Pins = two_fifos()

test "two one-byte registers are read and written together" {
  var probe = Probe.connect()
  expect probe.read(0x1000, 2) == [0x11, 0x21]
  probe.write(0x1000, [0xaa, 0xbb])
  expect Pins.queued(0x1000) == [0x12, 0xaa] and Pins.queued(0x1001) == [0x22, 0xbb]
}

test "RAM is read together with a register that shares its last word"
    with Pins =
      Board.new([Device { name: "ram", kind: :ram, start: 0x2000, size: 6 }, fifo_at(0x2006, 2)]) {
  Pins.poke(0x2000, [1, 2, 3, 4, 5, 6])
  Pins.enqueue(0x2006, [0x1234, 7])
  var probe = Probe.connect()
  expect probe.read(0x2000, 8) == [1, 2, 3, 4, 5, 6, 0x34, 0x12] and Pins.queued(0x2006) == [7]
}

test "a fault just past a register is reported there, with the register's bytes"
    with Pins = Board.new([fifo_at(0x1000, 2)]) {
  Pins.enqueue(0x1000, [0x1234, 7])
  var probe = Probe.connect()
  expect probe.read(0x1000, 4) fails Stopped {
    reason: :fault,
    address: 0x1002,
    finished: [],
    partial: [0x34, 0x12],
  }

  expect Pins.queued(0x1000) == [7]
}

// The table's entry for the board's last device, when the board is given no other place for it.
const last_entry: u32 = 0xe000_0000

type Overlap = nothing | entry | mark

test "a register that holds a whole word is read in one access, whatever overlaps it"
    with Pins = Board.new([fifo_at(0x1000, 4), fifo_at(0x5000, 1)]) {
  overlap = each(Overlap.all)
  Pins.enqueue(0x1000, [0x1122_3344, 5])
  if overlap == :entry { Pins.poke(last_entry + 4, u32(0x1001).le_bytes()) }
  var probe = Probe.connect()
  expect (probe.components[1].start == 0x1001) == (overlap == :entry)
  if overlap == :mark { probe.mark_side_effects(0x1001, 1) }

  Pins.start_log()
  before = Pins.pulses
  expect probe.read_word(0x1000) == 0x1122_3344 and Pins.queued(0x1000) == [5]
  expect Pins.log() == [BusAccess { address: 0x1000, width: 4 }] and Pins.pulses - before == 168
}

test "without a table, the probe knows no edges, and its marks don't make any" {
  var probe = Probe.connect_without_table()
  probe.mark_side_effects(0x1000, 1)
  probe.mark_side_effects(0x1001, 1)
  expect probe.read(0x1000, 2) fails Stopped { reason: :fault, address: 0x1000, partial: [], .. }
  expect Pins.queued(0x1000) == [0x11, 0x12] and Pins.queued(0x1001) == [0x21, 0x22]
}

// Reading both FIFOs takes this many when nothing goes wrong.
const pulses = 2 * 168

test "two registers are each read once, whichever pulse is flipped" {
  var probe = Probe.connect()
  Pins.schedule(:flip, Size(each(0..pulses)))
  expect probe.read(0x1000, 2) == [0x11, 0x21]
  expect Pins.queued(0x1000) == [0x12] and Pins.queued(0x1001) == [0x22]
}

test "neither register loses more than one value to a reset or a pulled plug at any pulse" {
  var probe = Probe.connect()
  Pins.schedule(each(:reset, :unplug), Size(each(0..pulses)))
  bytes = probe.read(0x1000, 2) catch Stopped(stopped) {
    expect stopped.reason is :uncertain | :link_lost
    expect stopped.address == 0x1000 + stopped.partial.size
    stopped.partial
  }

  match bytes {
    [] => expect Pins.queued(0x1000) is [0x11, 0x12] | [0x12]
      and Pins.queued(0x1001) == [0x21, 0x22]
    [0x11] => expect Pins.queued(0x1000) == [0x12] and Pins.queued(0x1001) is [0x21, 0x22] | [0x22]
    else => {
      expect bytes == [0x11, 0x21]
      expect Pins.queued(0x1000) == [0x12] and Pins.queued(0x1001) == [0x22]
    }
  }
}
