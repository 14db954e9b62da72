// Several probes take turns on one port.

import random
import ../board { Board, Device, Mishap }
import ../pins { Pins }
import ../twowire { CutShort, Options, OutOfRange, Probe, Reason, Request, Stopped }
import ./helpers { connected, data_at, fifo, flash, hung, is_requested, plain_board }
import ./timing { after_transfers }

const ram: Device = Device { name: "ram", kind: :ram, start: 0x2000, size: 2048 }
const patch: List<u8> = [1, 2, 3, 4, 5, 6, 7, 8]

type Call = read | write | checked_write | snapshot

// Returns why and where the call stopped, if it did.
fn make_call(edit probe: Probe, call: Call, address: u32, bytes: [u8]) -> (Reason, u32)? {
  match call {
    :read => _ = probe.read(address, bytes.size)
    :write => probe.write(address, bytes)
    :checked_write => _ = probe.checked_write(address, bytes)
    :snapshot => _ = probe.snapshot(address, bytes.size)
  } catch e {
    match e {
      Stopped(stopped) => return (stopped.reason, stopped.address)
      CutShort(cut) => return (cut.reason, cut.address)
      OutOfRange(_) => panic("every call here is in range")
    }
  }

  none
}

test "an old probe stops for a different chip that another probe has connected to"
    with Pins = Board.new([ram], block_size: 256, part_number: 2) {
  var first = with Pins = Board.new([ram]) { Probe.connect() }
  var second = Probe.connect()
  Pins.start_log()
  expect make_call(edit first, each(Call.all), 0x20fc, patch) == (:different_chip, 0x20fc)
  expect Pins.log() == [] and Pins.peek(0x2000, 2048).all(byte => byte == 0)
  expect second.checked_write(0x20fc, patch).is_all_good() and Pins.peek(0x20fc, 8) == patch
}

test "an old probe stops for a different chip that another old probe has just stopped for"
    with Pins = Board.new([ram], block_size: 256, part_number: 2) {
  var (first, second) = with Pins = Board.new([ram]) { (Probe.connect(), Probe.connect()) }
  Pins.start_log()
  expect make_call(edit second, :read, 0x20fc, patch) == (:different_chip, 0x20fc)
  expect make_call(edit first, each(Call.all), 0x20fc, patch) == (:different_chip, 0x20fc)
  expect Pins.log() == [] and Pins.peek(0x2000, 2048).all(byte => byte == 0)
}

test "of two probes, only the first to meet a reset counts it" with Pins = plain_board() {
  var first = Probe.connect(), second = Probe.connect()
  Pins.schedule(:reset)
  expect second.read(0x2000, 4) == [0, 0, 0, 0] and first.read(0x2000, 4) == [0, 0, 0, 0]
  expect second.stats().resets == 1 and first.stats().resets == 0
}

test "a probe that gave up after one flip leaves the next one a port that's safe to use" {
  var board = Board.new([
    Device { name: "ram", kind: :ram, start: 0, size: 8 },
    Device { name: "uart", kind: :fifo, start: 8, size: 4 },
    Device { name: "far", kind: :ram, start: 0x6600_0010, size: 4 },
  ])

  board.poke(0, [0, 6])
  board.enqueue(8, [7, 8])
  var first = with Pins = edit board { Probe.connect(Options { attempts: 1 }) }
  var second = with Pins = edit board { Probe.connect() }
  board.schedule(:flip, Size(each(0..after_transfers(4))))
  with Pins = edit board {
    _ = first.read(0, 8) catch _ { [] }
    expect second.snapshot(0x6600_0010, 4).spans == [data_at(0x6600_0010, [0, 0, 0, 0])]
  }

  expect board.queued(8) == [7, 8] and board.clashes == 0
}

// The first two differ in their part numbers, and the first and the last in their blocks.
fn three_chips() -> List<Board> {
  [Board.new([ram], 8, 1), Board.new([ram], 8, 2), Board.new([ram], 16, 1)]
}

// Whether the board's log has only accesses that this call asks for.
fn has_only_requested(board: Board, call: Call, address: u32, bytes: [u8]) -> Bool {
  (read, write) = (Request.read(address, bytes.size), Request.write(address, bytes))
  requests: List<Request> = match call {
    :read | :snapshot => [read]
    :write => [write]
    :checked_write => [write, read]
  }

  board.log().all(access => is_requested(access, requests))
}

test "however probes and boards take turns, a call works just on the chip that it connected to" {
  var rng = random.new(each(0..100))
  var boards = three_chips(), probes = List<(Probe, Int)>()
  for _ in 0..40 {
    plugged = rng.below(boards.size)
    edit board = boards[plugged]
    if probes.is_empty() or rng.chance(0.1) {
      probes.push((with Pins = edit board { Probe.connect() }, plugged))
      continue
    }

    edit entry = probes[rng.below(probes.size)]
    (call, address) = (Call.all[rng.below(4)], ram.start + u32(rng.below(32)))
    bytes = rng.bytes(Size(1 + rng.below(20)))
    board.start_log()
    stop = with Pins = edit board { make_call(edit entry.0, call, address, bytes) }
    if entry.1 == plugged {
      expect stop is none and has_only_requested(board, call, address, bytes)
    } else {
      expect stop == (:different_chip, address) and board.log() == []
    }
  }
}

// Connects, or makes a call that may wait, fault or stall, and gives up at its first setback.
fn meddle(edit hasty: Probe, edit rng: random.Rng) {
  (call, address) = (Call.all[rng.below(4)], [helpers.ram, flash, fifo, hung][rng.below(4)])
  if rng.chance(0.2) {
    _ = Probe.connect(hasty_options).part_number() catch _ { 0 }
  } else {
    _ = make_call(edit hasty, call, address, rng.bytes(4))
  }
}

const hasty_options: Options = Options { attempts: 1, patience: 5us, slowest_hz: 10_000_000 }

test "however another probe's call ends, mine makes just its own accesses, with no clash" {
  var rng = random.new(each(0..40))
  var board = copy connected.0
  var hasty = with Pins = edit board { Probe.connect(hasty_options) }
  for _ in 0..100 {
    var target = copy board, other = copy hasty, probe = copy connected.1
    target.schedule(
      [Mishap.flip, :flip, :flip, :reset][rng.below(4)],
      Size(rng.below(1500) >> rng.below(4)),
    )
    with Pins = edit target {
      meddle(edit other, edit rng)
      Pins.pause(1_000_000)  // What it left running finishes, if it ever will.
    }

    (call, bytes) = (Call.all[rng.below(4)], rng.bytes(8))
    target.start_log()
    stop = with Pins = edit target { make_call(edit probe, call, helpers.ram, bytes) }
    expect has_only_requested(target, call, helpers.ram, bytes)
    expect stop is none and target.clashes == 0
  }
}
