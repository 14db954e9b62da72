// Snapshots of devices that hang.

import ../board { Board, BusAccess, Device }
import ../pins { Pins }
import ../twowire { Probe, Span }
import ./entries { field_at, last_entry }
import ./helpers { connect_to, data_at, gap }
import ./timing { greeting }

fn hung_at(start: u32, size: u32) -> Device {
  Device { name: "hung", kind: :rom, start, size, latency: 5s }
}

fn ram_at(start: u32, size: u32) -> Device { Device { name: "ram", kind: :ram, start, size } }

test "a hung device costs one wait, or one for each block if it's unlisted"
    with Pins = Board.new([hung_at(0x3000, 4096), ram_at(0x4000, 4)]) {
  (has_table, most_time) = each((true, 2s), (false, 5s))
  Pins.poke(0x4000, [1, 2, 3, 4])
  var probe = if has_table { Probe.connect() } else { Probe.connect_without_table() }
  probe.mark_side_effects(0x3800, 1)
  before = Pins.elapsed()
  expect probe.snapshot(0x3000, 4100, explore: not has_table).spans == [
    gap(:stalled, 0x3000, 2048),
    gap(:skipped, 0x3800, 4),
    gap(:stalled, 0x3804, 2044),
    data_at(0x4000, [1, 2, 3, 4]),
  ]

  expect Pins.elapsed() - before < most_time
}

test "a stall in unlisted memory ends with its block, or where a listed component begins"
    with Pins = Board.new([ram_at(0x3010, 2), ram_at(0x3400, 1), hung_at(0x3000, 4)]) {
  // The hung device's entry is made empty, so it neither lists it nor has edges.
  Pins.poke(field_at(last_entry, :start), u32(0x3008).le_bytes())
  Pins.poke(field_at(last_entry, :size), u32(0).le_bytes())
  var probe = Probe.connect()
  expect probe.snapshot(0x3000, 0x14, explore: true).spans
    == [gap(:stalled, 0x3000, 0x10), data_at(0x3010, [0, 0]), gap(:refused, 0x3012, 2)]

  probe = Probe.connect_without_table()
  expect probe.snapshot(0x3000, 0x402, explore: true).spans
    == [gap(:stalled, 0x3000, 0x400), data_at(0x3400, [0]), gap(:refused, 0x3401, 1)]
}

test "an edge inside the access that stalled doesn't cost another wait"
    with Pins = Board.new([hung_at(0x3000, 8), ram_at(0x5000, 1)]) {
  Pins.poke(field_at(last_entry, :start), u32(0x3001).le_bytes())
  var probe = Probe.connect()
  before = Pins.elapsed()
  expect probe.snapshot(0x3000, 8).spans == [gap(:stalled, 0x3000, 8)]
  expect Pins.elapsed() - before < 2s
}

// One entry covers both devices, so the whole word is tried first.
fn hung_byte_board() -> Board {
  hung = Device { ..hung_at(0x3000, 1), latency: 1h }
  var board = Board.new([hung, ram_at(0x3001, 3), ram_at(0x5000, 4)])
  board.poke(field_at(last_entry, :start), u32(0x3000).le_bytes())
  board.poke(0x3001, [1, 2, 3])
  board
}

const hung_byte_spans: List<Span> = [gap(:stalled, 0x3000, 1), data_at(0x3001, [1, 2, 3])]
const hung_byte_pulses = 1040
const connected: (Board, Probe) = connect_to(hung_byte_board())

test "a byte that stalls after its word was refused doesn't hide the next component"
    with Pins = copy connected.0 {
  var probe = copy connected.1
  before = Pins.pulses
  expect probe.snapshot(0x3000, 4).spans == hung_byte_spans
  expect Pins.pulses - before == hung_byte_pulses
}

test "a byte that stalls in a refused word gives the same spans, whichever pulse goes wrong"
    with Pins = copy connected.0 {
  var probe = copy connected.1
  Pins.schedule(each(:flip, :reset), Size(each(0..hung_byte_pulses)))
  expect probe.snapshot(0x3000, 4).spans == hung_byte_spans
}

test "after a stall, the next component is read as wide as it can be, even in a refused word"
    with Pins = Board.new([hung_at(0x3001, 1), ram_at(0x3002, 2), ram_at(0x5000, 4)]) {
  Pins.poke(field_at(last_entry, :start), u32(0x3000).le_bytes())
  var probe = Probe.connect()
  Pins.start_log()
  expect probe.snapshot(0x3000, 4).spans
    == [gap(:refused, 0x3000, 1), gap(:stalled, 0x3001, 1), data_at(0x3002, [0, 0])]
  expect Pins.log() == [BusAccess { address: 0x3002, width: 2 }]
}

test "a stall is at its own address, whichever pulse goes wrong"
    with Pins = Board.new([ram_at(0x2ffc, 4), hung_at(0x3000, 8), ram_at(0x3008, 4)]) {
  Pins.poke(0x2ffc, [1, 2, 3, 4])
  Pins.poke(0x3008, [5, 6, 7, 8])
  var probe = Probe.connect()
  Pins.schedule(each(:flip, :reset), Size(each(0..greeting + 900)))
  expect probe.snapshot(0x2ffc, 16).spans
    == [data_at(0x2ffc, [1, 2, 3, 4]), gap(:stalled, 0x3000, 8), data_at(0x3008, [5, 6, 7, 8])]
}
