import ../board { Board, BusAccess, Device }
import ../pins { Pins }
import ../twowire { CutShort, Difference, OutOfRange, Probe, Span, SpanKind }
import ./helpers { connect_to, data_at, gap, small_board }
import ./timing { greeting }

with Pins = small_board()

// The small board's 20 bytes at 0x1ffe, with this kind of span where it has no device.
fn small_spans(hole: SpanKind) -> List<Span> {
  [
    gap(hole, 0x1ffe, 2),
    data_at(0x2000, [1, 2, 3, 4, 5, 6]),
    gap(:skipped, 0x2006, 2),
    gap(hole, 0x2008, 4),
    data_at(0x200c, [0xaa, 0xbb, 0xcc, 0xdd]),
    gap(hole, 0x2010, 2),
  ]
}

test "a snapshot reads listed memory as one batch, and leaves the FIFO alone" {
  var probe = Probe.connect()
  before = Pins.pulses
  Pins.start_log()
  expect probe.snapshot(0x1ffe, 20).spans == small_spans(:unlisted)
  expect Pins.pulses - before <= greeting + 336 and Pins.queued(0x2006) == [0x1234, 7]
  expect Pins.log() == [
    BusAccess { address: 0x2000, width: 4 },
    BusAccess { address: 0x2004, width: 2 },
    BusAccess { address: 0x200c, width: 4 },
  ]
}

test "exploring finds the holes refused, and still leaves the FIFO alone" {
  var probe = Probe.connect()
  Pins.start_log()
  expect probe.snapshot(0x1ffe, 20, explore: true).spans == small_spans(:refused)
  expect Pins.queued(0x2006) == [0x1234, 7] and Pins.log().map(access => access.width) == [4, 2, 4]
}

test "exploring without a table skips a marked word, even if the mark is outside the range" {
  var probe = Probe.connect_without_table()
  probe.mark_side_effects(0x2007, 1)
  expect probe.snapshot(0x1ffe, 20, explore: true).spans == [
    gap(:refused, 0x1ffe, 2),
    data_at(0x2000, [1, 2, 3, 4]),
    gap(:skipped, 0x2004, 4),
    gap(:refused, 0x2008, 4),
    data_at(0x200c, [0xaa, 0xbb, 0xcc, 0xdd]),
    gap(:refused, 0x2010, 2),
  ]

  expect probe.snapshot(0x2006, 1, explore: true).spans == [gap(:skipped, 0x2006, 1)]
  expect Pins.queued(0x2006) == [0x1234, 7]
}

test "without a table, one mark skips its word, and the rest is unlisted for no pulses" {
  var probe = Probe.connect_without_table()
  probe.mark_side_effects(0x2007, 1)
  before = Pins.pulses
  expect probe.snapshot(0x1ffe, 20).spans
    == [gap(:unlisted, 0x1ffe, 6), gap(:skipped, 0x2004, 4), gap(:unlisted, 0x2008, 10)]
  expect Pins.pulses == before
}

test "one mark protects a wide register, wherever the range begins or ends" {
  var probe = Probe.connect()
  probe.mark_side_effects(u32(each(0x200c..0x2010)), 1)
  start = each(0x200c..0x2010)
  size = Size(each(1..=0x2010 - start))
  expect probe.snapshot(u32(start), size, each(true, false)).spans
    == [gap(:skipped, u32(start), size)]
}

fn big_board() -> Board {
  Board.new([
    Device { name: "ram", kind: :ram, start: 0x2000_0000, size: 0x1_0000 },
    Device { name: "fifo", kind: :fifo, start: 0x4000_0000, size: 4 },
  ])
}

test "the whole address space costs only the pulses of its data" with Pins = big_board() {
  bytes = List.filled_by(0x1_0000, i => u8(i % 251))
  Pins.poke(0x2000_0000, bytes)
  var probe = Probe.connect()
  before = Pins.pulses
  expect probe.snapshot(0, 1 << 32).spans == [
    gap(:unlisted, 0, 0x2000_0000),
    data_at(0x2000_0000, bytes),
    gap(:unlisted, 0x2001_0000, 0x1fff_0000),
    gap(:skipped, 0x4000_0000, 4),
    gap(:unlisted, 0x4000_0004, 0xbfff_fffc),
  ]

  expect Pins.pulses - before <= greeting + 921_144
}

test "a mark may cover the whole address space, and run past its end" {
  var probe = Probe.connect()
  probe.mark_side_effects(1, 1 << 56)
  expect probe.snapshot(0, 1 << 32).spans == [gap(:skipped, 0, 1 << 32)]
}

test "a range past the last address is refused, and an empty one has no spans, for no pulses"
    with Pins = big_board() {
  var probe = Probe.connect()
  before = Pins.pulses
  expect probe.snapshot(1, 1 << 32) fails OutOfRange { request: 0 }
  expect probe.snapshot(0xffff_ffff, each(2, 1 << 56)) fails OutOfRange { request: 0 }
  expect probe.snapshot(each(0, 0x2000_0000, 0xffff_ffff), 0).spans == []
  expect Pins.pulses == before
}

test "a different chip stops a snapshot at the first address that had to be read" {
  var probe = Probe.connect()
  var other =
    Board.new([Device { name: "ram", kind: :ram, start: 0x2000, size: 8 }], part_number: 2)
  other.start_log()
  _ = with Pins = edit other { probe.snapshot(0x1ffe, 20) } catch CutShort(cut) {
    expect cut.reason == :different_chip and cut.snapshot.spans == [gap(:unlisted, 0x1ffe, 2)]
    expect "{cut}" == "a different chip answered at 0x00002000" and other.log() == []
    return
  }

  panic("the snapshot went on")
}

test "one readable byte is found in a long hole, at 256 pulses a byte"
    with Pins = Board.new([Device { name: "ram", kind: :ram, start: 0x8801, size: 1 }]) {
  Pins.poke(0x8801, [0x5a])
  var probe = Probe.connect_without_table()
  before = Pins.pulses
  expect probe.snapshot(0x8000, 4096, explore: true).spans
    == [gap(:refused, 0x8000, 2049), data_at(0x8801, [0x5a]), gap(:refused, 0x8802, 2046)]
  expect Pins.pulses - before <= 1_048_576
}

test "a hole may end at the last address" {
  var probe = Probe.connect()
  expect probe.snapshot(0xffff_fff9, 7, explore: true).spans == [gap(:refused, 0xffff_fff9, 7)]
}

// Exploring the small board takes fewer pulses than this, so the tests below try each one.
const pulses = 2800

const connected: (Board, Probe) = connect_to(small_board())

test "exploring the small board is as short as the tests assume" with Pins = copy connected.0 {
  var probe = copy connected.1
  _ = probe.snapshot(0x1ffe, 20, explore: true)
  expect Pins.pulses - connected.0.pulses <= pulses
}

test "a flip or a reset at any pulse gives the same spans" with Pins = copy connected.0 {
  set_time_limit(120s)
  var probe = copy connected.1
  Pins.schedule(each(:flip, :reset), Size(each(0..pulses)))
  expect probe.snapshot(0x1ffe, 20, explore: true).spans == small_spans(:refused)
  expect Pins.queued(0x2006) == [0x1234, 7]
}

fn cut_off(spans: [Span], end: Int) -> List<Span> {
  spans.filter(span => span.address < end).map(span => {
    size = Size(min(span.end(), end) - span.address)
    Span { ..span, size, bytes: span.bytes.first_items(size) }
  })
}

test "a plug pulled at any pulse gives the same spans, as far as the address where it stops"
    with Pins = copy connected.0 {
  set_time_limit(120s)
  var probe = copy connected.1
  Pins.schedule(:unplug, Size(each(0..pulses)))
  (snapshot, end) = (probe.snapshot(0x1ffe, 20, explore: true), 0x2012) catch CutShort(cut) {
    expect cut.reason == :link_lost
    (cut.snapshot, Int(cut.address))
  }

  expect snapshot.spans == cut_off(small_spans(:refused), end) and snapshot.end == end
  expect Pins.queued(0x2006) == [0x1234, 7]
}

test "a comparison says what changed, was lost and was gained" {
  var probe = Probe.connect()
  first = probe.snapshot(0x1ffe, 20)
  probe.write(0x2001, [0x22, 0x33])
  probe.write(0x2005, [0x66])
  probe.mark_side_effects(0x200d, 1)
  second = probe.snapshot(0x2001, 15)
  expect first.compare(second) == [
    Difference { kind: :lost, address: 0x2000, old_bytes: [1] },
    Difference { kind: :changed, address: 0x2001, old_bytes: [2, 3], new_bytes: [0x22, 0x33] },
    Difference { kind: :changed, address: 0x2005, old_bytes: [6], new_bytes: [0x66] },
    Difference { kind: :lost, address: 0x200c, old_bytes: [0xaa, 0xbb, 0xcc, 0xdd] },
  ]

  expect second.compare(first) == [
    Difference { kind: :gained, address: 0x2000, new_bytes: [1] },
    Difference { kind: :changed, address: 0x2001, old_bytes: [0x22, 0x33], new_bytes: [2, 3] },
    Difference { kind: :changed, address: 0x2005, old_bytes: [0x66], new_bytes: [6] },
    Difference { kind: :gained, address: 0x200c, new_bytes: [0xaa, 0xbb, 0xcc, 0xdd] },
  ]

  expect first.compare(first) == []
}

test "Intel HEX has the data, and leaves the other spans out" {
  var probe = Probe.connect()
  expect probe.snapshot(0x1ffe, 20).intel_hex() == """
    :020000040000FA
    :06200000010203040506C5
    :04200C00AABBCCDDC2
    :00000001FF

    """

  expect probe.snapshot(0x2006, each(0, 6)).intel_hex() == ":00000001FF\n"
}

test "Intel HEX gives the upper 16 bits again when they change"
    with Pins = Board.new([Device { name: "ram", kind: :ram, start: 0x2000_fffe, size: 20 }]) {
  Pins.poke(0x2000_fffe, List.filled_by(20, i => u8(i)))
  var probe = Probe.connect()
  expect probe.snapshot(0x2000_fffe, 20).intel_hex() == """
    :020000042000DA
    :02FFFE00000100
    :020000042001D9
    :1000000002030405060708090A0B0C0D0E0F101158
    :020010001213C9
    :00000001FF

    """
}
