// Components that begin or end in the middle of a word.

import random
import ../board { Board, BusAccess, Device, DeviceKind }
import ../pins { Pins }
import ../twowire { Probe, Request, Stopped }
import ./entries { entry_from_last, field_at, last_entry }
import ./timing { after_transfers }

fn fifo_at(start: u32, size: u32) -> Device { Device { name: "fifo", kind: :fifo, start, size } }

fn two_fifos() -> Board {
  var board = Board.new([fifo_at(0x1000, 1), fifo_at(0x1001, 1)])
  board.enqueue(0x1000, [0x11, 0x12])
  board.enqueue(0x1001, [0x21, 0x22])
  board
}

with Pins = two_fifos()

test "two one-byte registers are read and written together" {
  var probe = Probe.connect()
  expect probe.read(0x1000, 2) == [0x11, 0x21]
  probe.write(0x1000, [0xaa, 0xbb])
  expect Pins.queued(0x1000) == [0x12, 0xaa] and Pins.queued(0x1001) == [0x22, 0xbb]
}

test "RAM is read together with a register that shares its last word"
    with Pins =
      Board.new([Device { name: "ram", kind: :ram, start: 0x2000, size: 6 }, fifo_at(0x2006, 2)]) {
  Pins.poke(0x2000, [1, 2, 3, 4, 5, 6])
  Pins.enqueue(0x2006, [0x1234, 7])
  var probe = Probe.connect()
  expect probe.read(0x2000, 8) == [1, 2, 3, 4, 5, 6, 0x34, 0x12] and Pins.queued(0x2006) == [7]
}

test "a fault just past a register is reported there, with the register's bytes"
    with Pins = Board.new([fifo_at(0x1000, 2)]) {
  Pins.enqueue(0x1000, [0x1234, 7])
  var probe = Probe.connect()
  expect probe.read(0x1000, 4) fails Stopped {
    reason: :fault,
    address: 0x1002,
    finished: [],
    partial: [0x34, 0x12],
  }

  expect Pins.queued(0x1000) == [7]
}

type Overlap = nothing | entry | mark

test "a register that holds a whole word is read in one access, whatever overlaps it"
    with Pins = Board.new([fifo_at(0x1000, 4), fifo_at(0x5000, 1)]) {
  overlap = each(Overlap.all)
  Pins.enqueue(0x1000, [0x1122_3344, 5])
  if overlap == :entry {
    Pins.poke(field_at(last_entry, :start), u32(0x1001).le_bytes())
  }

  var probe = Probe.connect()
  expect (probe.components[1].start == 0x1001) == (overlap == :entry)
  if overlap == :mark { probe.mark_side_effects(0x1001, 1) }

  Pins.start_log()
  before = Pins.pulses
  expect probe.read_word(0x1000) == 0x1122_3344 and Pins.queued(0x1000) == [5]
  expect Pins.log() == [BusAccess { address: 0x1000, width: 4 }]
    and Pins.pulses - before == after_transfers(3)
}

test "without a table, the probe knows no edges, and its marks don't make any" {
  var probe = Probe.connect_without_table()
  probe.mark_side_effects(0x1000, 1)
  probe.mark_side_effects(0x1001, 1)
  expect probe.read(0x1000, 2) fails Stopped { reason: :fault, address: 0x1000, partial: [], .. }
  expect Pins.queued(0x1000) == [0x11, 0x12] and Pins.queued(0x1001) == [0x21, 0x22]
}

// Reading both FIFOs takes this many when nothing goes wrong.
const pulses = after_transfers(2 * 3)

test "two registers are each read once, whichever pulse is flipped" {
  var probe = Probe.connect()
  Pins.schedule(:flip, Size(each(0..pulses)))
  expect probe.read(0x1000, 2) == [0x11, 0x21]
  expect Pins.queued(0x1000) == [0x12] and Pins.queued(0x1001) == [0x22]
}

test "neither register loses more than one value to a reset or a pulled plug at any pulse" {
  var probe = Probe.connect()
  Pins.schedule(each(:reset, :unplug), Size(each(0..pulses)))
  bytes = probe.read(0x1000, 2) catch Stopped(stopped) {
    expect stopped.reason is :uncertain | :link_lost
    expect stopped.address == 0x1000 + stopped.partial.size
    stopped.partial
  }

  match bytes {
    [] => expect Pins.queued(0x1000) is [0x11, 0x12] | [0x12]
      and Pins.queued(0x1001) == [0x21, 0x22]
    [0x11] => expect Pins.queued(0x1000) == [0x12] and Pins.queued(0x1001) is [0x21, 0x22] | [0x22]
    else => {
      expect bytes == [0x11, 0x21]
      expect Pins.queued(0x1000) == [0x12] and Pins.queued(0x1001) == [0x22]
    }
  }
}

// Each is a start and a size.
fn draw_spans(edit rng: random.Rng, most: Int) -> List<(Size, Size)> {
  List.filled_by(rng.below(most + 1), _ => (Size(rng.below(16)), Size(rng.below(8))))
}

fn request_for(is_write: Bool, start: Size, size: Size) -> Request {
  if is_write { :write(u32(start), List.filled(size, u8(1))) } else { :read(u32(start), size) }
}

// Fills the first 16 bytes with small devices, and leaves some gaps.
fn draw_devices(edit rng: random.Rng) -> List<Device> {
  var devices = List<Device>(), start: u32 = 0
  while start < 16 {
    size = u32(1 + rng.below(6))
    kind = [DeviceKind.ram, :rom, :fifo, :fifo][rng.below(4)]
    if rng.below(6) > 0 { devices.push(Device { name: "part", kind, start, size }) }
    start += size
  }

  devices
}

test "however devices are packed, each good byte is reached once, up to the first bad one" (
  seed: Int,
) {
  var rng = random.new(seed)
  devices = draw_devices(edit rng)
  var board = Board.new(devices, block_size: 8)
  var probe = with Pins = edit board { Probe.connect() }
  for (start, size) in draw_spans(edit rng, 8) {
    is_write = rng.chance(0.5)
    var good = List<Int>()
    for address in start..start + size {
      holder = devices.first_where(device => 0 <= address - device.start < device.size) else break
      if is_write and holder.kind == :rom { break }
      good.push(address)
    }

    board.start_log()
    var end = start + size
    with Pins = edit board {
      _ = probe.run([request_for(is_write, start, size)])
    } catch Stopped(stopped) {
      expect stopped.reason == :fault
      end = stopped.address
    }

    reached = board.log().flat_map(made => List.filled_by(made.width, i => made.address + i))
    expect end == start + good.size and reached == good
  }
}

// The widths that the rule gives for a request, with these entries in the table.
fn widths_for(listed: [(Size, Size)], start: Size, size: Size) -> List<Int> {
  var widths = List<Int>(), address: Int = start
  while address < start + size {
    width = [4, 2, 1].first_where(width => {
      held = listed.map(((first, count)) => {
        min(address + width, first + count) - max(address, first)
      })

      is_flawed = held.any(count => count > 0) and not held.has(width)
      address % width == 0 and address + width <= start + size and not is_flawed
    }) else panic("a single byte always fits")

    widths.push(width)
    address += width
  }

  widths
}

test "accesses are as wide as the table allows, however its entries overlap and whatever is marked" (
  seed: Int,
) {
  // One RAM takes any access. Its entry is emptied, and the spares' are rewritten to lie inside it.
  var rng = random.new(seed)
  listed = draw_spans(edit rng, 5)
  spares = List.filled_by(listed.size, i => fifo_at(u32(0x1000 + i), 1))
  var board = Board.new(spares + [Device { name: "ram", kind: :ram, start: 0, size: 32 }])
  for nth, (start, size) in [(Size(0), Size(0))] + listed {
    board.poke(field_at(entry_from_last(nth), :flags), [u8(rng.below(2))])
    board.poke(field_at(entry_from_last(nth), :start), u32(start).le_bytes())
    board.poke(field_at(entry_from_last(nth), :size), u32(size).le_bytes())
  }

  var probe = with Pins = edit board { Probe.connect() }
  for (start, size) in draw_spans(edit rng, 2) { probe.mark_side_effects(u32(start), size) }
  for (start, size) in draw_spans(edit rng, 8) + [(Size(0), Size(24))] {
    board.start_log()
    request = request_for(rng.chance(0.5), start, size)
    _ = with Pins = edit board { probe.run([request]) }
    expect board.log().map(made => made.width) == widths_for(listed, start, size)
  }
}
