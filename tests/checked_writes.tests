import ../board { Board, BusAccess, Device }
import ../pins { Pins }
import ../twowire { OutOfRange, Probe, Reason, Run, Stopped }
import ./helpers { MovedCable, connect_to, good, plain_board, small_board, unchecked, wrong }
import ./timing { after_transfers, greeting }

with Pins = plain_board()

fn worn_board() -> Board {
  var board = plain_board()
  board.make_stuck(0x2001, 2)
  board.make_stuck(0x2005, 1)
  board
}

// What's written at 0x2000 on the worn board, what the probe says of it, and what the RAM keeps.
const patch: List<u8> = [0x11, 0x22, 0x33, 0x44, 0x55, 0x66]

const patch_runs: List<Run> = [
  good(0x2000, 1),
  wrong(0x2001, [0, 0]),
  good(0x2003, 2),
  wrong(0x2005, [0]),
]

const patch_kept: List<u8> = [0x11, 0, 0, 0x44, 0x55, 0]

test "an unaligned checked write across a block's edge is all good, and spares its neighbors" {
  var probe = Probe.connect()
  answer = probe.checked_write(0x23fd, [1, 2, 3, 4, 5])
  expect answer.runs == [good(0x23fd, 5)] and answer.is_all_good() and answer.reason is none
  expect Pins.peek(0x23fc, 7) == [0, 1, 2, 3, 4, 5, 0]
}

test "stuck bytes are wrong, and aren't written again" with Pins = worn_board() {
  var probe = if each(true, false) { Probe.connect() } else { Probe.connect_without_table() }
  Pins.start_log()
  answer = probe.checked_write(0x2000, patch)
  expect answer.runs == patch_runs and not answer.is_all_good() and answer.reason is none
  expect Pins.peek(0x2000, 6) == patch_kept
  expect Pins.log() == [
    BusAccess { address: 0x2000, width: 4, value: 0x4433_2211 },
    BusAccess { address: 0x2004, width: 2, value: 0x6655 },
    BusAccess { address: 0x2000, width: 4 },
    BusAccess { address: 0x2004, width: 2 },
  ]
}

test "a byte that's stuck at what was written is good, and an ordinary write doesn't notice one"
    with Pins = worn_board() {
  var probe = Probe.connect()
  expect probe.checked_write(0x2000, [0x11, 0, 0]).runs == [good(0x2000, 3)]
  probe.write(0x2000, [0x77, 0x88])
  expect Pins.peek(0x2000, 2) == [0x77, 0]
}

test "a checked write that faults fails as a write does, and reads nothing back" {
  var probe = Probe.connect()
  Pins.start_log()
  expect probe.checked_write(0x27fc, [1, 2, 3, 4, 5, 6, 7, 8]) fails Stopped {
    reason: :fault,
    address: 0x2800,
    finished: [],
    partial: [],
  }

  expect Pins.peek(0x27fc, 4) == [1, 2, 3, 4]
  expect Pins.log() == [BusAccess { address: 0x27fc, width: 4, value: 0x0403_0201 }]
}

test "a checked write of nothing is all good, and one past the end is refused, for no pulses" {
  var probe = Probe.connect()
  before = Pins.pulses
  answer = probe.checked_write(each(0, 0x2000, 0xffff_ffff), [])
  expect answer.runs == [] and answer.is_all_good() and answer.reason is none
  expect probe.checked_write(0xffff_ffff, [1, 2]) fails OutOfRange { request: 0 }
  expect Pins.pulses == before
}

test "a checked write takes no more pulses than a write and a read" {
  var probe = Probe.connect()
  before = Pins.pulses
  expect probe.checked_write(0x2000, List.filled(2048, u8(0xa5))).runs == [good(0x2000, 2048)]
  expect Pins.pulses - before <= greeting + 57_680
}

test "a checked write may end at the last address"
    with Pins = Board.new([Device { name: "top", kind: :ram, start: 0xffff_fff0, size: 16 }]) {
  Pins.poke(0xffff_ffff, [9])
  Pins.make_stuck(0xffff_ffff, 1)
  var probe = Probe.connect()
  expect probe.checked_write(0xffff_fffd, [1, 2, 3]).runs
    == [good(0xffff_fffd, 2), wrong(0xffff_ffff, [9])]
}

test "a FIFO is written once and left unchecked, and the RAM in its word is checked"
    with Pins = small_board() {
  var probe = Probe.connect()
  answer = probe.checked_write(0x2003, [7, 8, 9, 0x34, 0x12])
  expect answer.runs == [good(0x2003, 3), unchecked(0x2006, 2)]
  expect not answer.is_all_good() and answer.reason is none
  expect Pins.queued(0x2006) == [0x1234, 7, 0x1234]
}

test "one marked byte leaves its whole access unchecked, and checking goes on after it"
    with Pins = worn_board() {
  var probe = Probe.connect()
  probe.mark_side_effects(u32(each(0x2000..0x2004)), 1)
  Pins.start_log()
  expect probe.checked_write(0x2000, patch).runs
    == [unchecked(0x2000, 4), good(0x2004, 1), wrong(0x2005, [0])]
  expect Pins.log().filter(access => access.value is none)
    == [BusAccess { address: 0x2004, width: 2 }]
}

test "a checked write to the unmarked part of a register doesn't pop it"
    with Pins = Board.new([Device { name: "fifo", kind: :fifo, start: 0x2000, size: 4 }]) {
  Pins.enqueue(0x2000, [7, 8])
  var probe = Probe.connect_without_table()
  probe.mark_side_effects(0x2003, 1)
  answer = probe.checked_write(0x2000, [9])
  expect answer.runs == [unchecked(0x2000, 1)] and answer.reason is none
  expect Pins.queued(0x2000) == [7, 8, 9]
}

test "a mark outside the write leaves the rest of its word unchecked"
    with Pins = Board.new([Device { name: "ram", kind: :ram, start: 0x2000, size: 16 }]) {
  var probe = Probe.connect()
  probe.mark_side_effects(0x2007, 1)
  expect probe.checked_write(0x2000, [1, 2, 3, 4, 5, 6]).runs
    == [good(0x2000, 4), unchecked(0x2004, 2)]
}

test "a mark doesn't leave another listed component in its word unchecked"
    with Pins = small_board() {
  var probe = Probe.connect()
  expect probe.checked_write(0x2000, [1, 2, 3, 4, 5, 6]).runs == [good(0x2000, 6)]
}

// Writing the patch takes 4 transfers, and so does reading it back.
const write_pulses = after_transfers(4)
const pulses = after_transfers(4 + 4)

const connected: (Board, Probe) = connect_to(worn_board())

test "checking the patch is as short as the tests assume" with Pins = copy connected.0 {
  var probe = copy connected.1
  _ = probe.checked_write(0x2000, patch)
  expect Pins.pulses - connected.0.pulses == pulses
}

test "a flip or a reset at any pulse gives the same runs" with Pins = copy connected.0 {
  var probe = copy connected.1
  Pins.schedule(each(:flip, :reset), Size(each(0..pulses)))
  answer = probe.checked_write(0x2000, patch)
  expect answer.runs == patch_runs and answer.reason is none and Pins.peek(0x2000, 6) == patch_kept
}

fn cut_off(runs: [Run], end: Int) -> List<Run> {
  runs.filter(run => run.address < end).map(run => {
    size = Size(min(run.end(), end) - run.address)
    Run { ..run, size, bytes: run.bytes.first_items(size) }
  })
}

test "a plug pulled at any pulse stops the write as usual, or leaves the rest unchecked" {
  var (board, probe) = copy connected
  board.schedule(:unplug, Size(each(0..pulses)))
  var twin_board = copy board, twin = copy probe
  with Pins = edit twin_board { twin.write(0x2000, patch) } catch Stopped(stopped) {
    with Pins = edit board {
      expect probe.checked_write(0x2000, patch) fails Stopped {
        reason: :link_lost,
        address: stopped.address,
        finished: [],
        partial: [],
      }
    }

    expect stopped.reason == :link_lost and board.pulses == twin_board.pulses
    return
  }

  answer = with Pins = edit board { probe.checked_write(0x2000, patch) }
  expect board.peek(0x2000, 6) == patch_kept and not answer.is_all_good()
  if answer.reason is none {
    expect answer.runs == patch_runs
    return
  }

  cut = answer.runs[answer.runs.size - 1].address
  expect answer.runs == cut_off(patch_runs, cut) + [unchecked(cut, 0x2006 - cut)]
  expect answer.reason == :link_lost
}

test "a fault, a stall or a different chip while reading back leaves the rest unchecked"
    with Pins = copy connected.0 {
  var probe = copy connected.1
  (latency, part_number, reason, runs) = each<(Duration, u16, Reason, List<Run>)>(
    (0s, 1, :fault, [wrong(0x2000, [0, 0, 0]), unchecked(0x2003, 3)]),
    (1h, 1, :stalled, [unchecked(0x2000, 6)]),
    (0s, 2, :different_chip, [unchecked(0x2000, 6)]),
  )

  // No one board takes a write and refuses its read, so the cable moves between the two.
  device = Device { name: "ram", kind: :ram, start: 0x2000, size: 3, latency }
  other = Board.new([device], part_number: part_number)
  answer = with Pins = MovedCable { other, pulses_left: write_pulses } {
    probe.checked_write(0x2000, patch)
  }

  expect answer.reason == reason and Pins.peek(0x2000, 6) == patch_kept
  expect answer.runs == runs
}

test "a stop just after a marked register makes one unchecked run with it"
    with Pins = copy connected.0 {
  var probe = copy connected.1
  probe.mark_side_effects(0x2000, 1)

  // The marked word takes 3 transfers to write, and so does the rest.
  Pins.schedule(:unplug, after_transfers(3 + 3))
  answer = probe.checked_write(0x2000, patch)
  expect answer.runs == [unchecked(0x2000, 6)] and answer.reason == :link_lost
}

const connected_small: (Board, Probe) = connect_to(small_board())

test "a FIFO gets one value and loses none, whichever pulse is flipped or unplugged"
    with Pins = copy connected_small.0 {
  var probe = copy connected_small.1
  pulse = Size(each(0..greeting + 600))
  Pins.schedule(each(:flip, :unplug), pulse)
  Pins.schedule(:plug_in, pulse + 3)
  expect probe.checked_write(0x2004, [7, 8, 9, 0]).runs == [good(0x2004, 2), unchecked(0x2006, 2)]
  expect Pins.queued(0x2006) == [0x1234, 7, 9]
}

test "a checked write that stalls has written what came before, and the next one works"
    with Pins = Board.new([
      Device { name: "ram", kind: :ram, start: 0x2000, size: 4 },
      Device { name: "hung", kind: :ram, start: 0x2004, size: 4, latency: 1h },
    ]) {
  var probe = Probe.connect()
  Pins.start_log()
  expect probe.checked_write(0x2000, [1, 2, 3, 4, 5, 6, 7, 8]) fails Stopped {
    reason: :stalled,
    address: 0x2004,
    finished: [],
    partial: [],
  }

  expect Pins.log() == [BusAccess { address: 0x2000, width: 4, value: 0x0403_0201 }]
  expect Pins.peek(0x2000, 4) == [1, 2, 3, 4]
  expect probe.checked_write(0x2000, [9]).runs == [good(0x2000, 1)]
}

test "on another board with the same chip, a checked write goes by the first board's marks" {
  first = Board.new([
    Device { name: "ram", kind: :ram, start: 0x2000, size: 6 },
    Device { name: "fifo", kind: :fifo, start: 0x2006, size: 2 },
  ])

  var probe = with Pins = take first { Probe.connect() }
  answer = probe.checked_write(0x2000, [1, 2, 3, 4, 5, 6, 7, 8])
  expect answer.runs == [good(0x2000, 6), unchecked(0x2006, 2)] and answer.reason is none
  expect Pins.peek(0x2000, 8) == [1, 2, 3, 4, 5, 6, 7, 8]
}

test "a checked write to a FIFO costs just what an ordinary write does"
    with Pins = Board.new([Device { name: "fifo", kind: :fifo, start: 0x2000, size: 4 }]) {
  var probe = Probe.connect()
  before = Pins.pulses
  answer = probe.checked_write(0x2000, [9, 0, 0, 0])
  expect answer.runs == [unchecked(0x2000, 4)] and answer.reason is none
  expect Pins.pulses - before == 224
  probe.write(0x2000, [9, 0, 0, 0])
  expect Pins.pulses - before == 2 * 224 and Pins.queued(0x2000) == [9, 9]
}
