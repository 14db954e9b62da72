// Compares and saves generated snapshots, and checks the answers one address at a time.

// A snapshot has up to 8 pieces, of up to 5 addresses, and starts up to 8 after its base.
type Length = Int where 1 <= it <= 5
type Offset = Int where 0 <= it <= 8
type Piece = skipped(Length) | refused(Length) | data(Length, u8)
type Pieces = List<Piece> where it.size <= 8

const room = 48

// Each byte is one of the piece's bits, so that two snapshots often agree.
fn build(start: Int, pieces: [Piece]) -> Snapshot {
  var snapshot = Snapshot.new(u32(start))
  for piece in pieces {
    match piece {
      :skipped(size) => snapshot.add(:skipped, snapshot.end + size)
      :refused(size) => snapshot.add(:refused, snapshot.end + size)
      :data(size, bits) =>
        snapshot.add(:data, snapshot.end + size, List.filled_by(size, at => (bits >> at) & 1))
    }
  }

  snapshot
}

fn look_up(snapshot: Snapshot, address: Int) -> u8? {
  span = try snapshot.spans.first_where(span => span.address <= address < span.end())
  if span.kind == :data { span.bytes[address - span.address] } else { none }
}

test "a comparison lists just the bytes that differ, in the longest runs" (
  first: (Offset, Pieces),
  second: (Offset, Pieces),
  is_at_top: Bool,
) {
  base = if is_at_top { (1 << 32) - room } else { 0 }
  (earlier, later) = (build(base + first.0, first.1), build(base + second.0, second.1))
  var expected = List<(Int, u8?, u8?)>()
  for address in base..base + room {
    (was, now) = (look_up(earlier, address), look_up(later, address))
    if was != now { expected.push((address, was, now)) }
  }

  var listed = List<(Int, u8?, u8?)>(), previous: (DifferenceKind, Int)? = none
  for run in earlier.compare(later) {
    expect run.size() > 0 and previous != (run.kind, Int(run.address))
    expect run.old_bytes.size == if run.kind == :gained { 0 } else { run.size() }
    expect run.new_bytes.size == if run.kind == :lost { 0 } else { run.size() }
    for at in 0..run.size() {
      listed.push((run.address + at, run.old_bytes.get(at), run.new_bytes.get(at)))
    }

    previous = (run.kind, run.address + run.size())
  }

  expect listed == expected
}

test "the first address and the last are compared, with nothing between them" {
  var whole = build(0, [:data(1, 1)])
  whole.add(:unlisted, 0xffff_ffff)
  whole.add(:data, 1 << 32, [9])
  expect whole.compare(build(5, [])) == [
    Difference { kind: :lost, address: 0, old_bytes: [1] },
    Difference { kind: :lost, address: 0xffff_ffff, old_bytes: [9] },
  ]
}

test "Intel HEX reads back as just the data, in records that are as long as they may be" (
  offset: Offset,
  pieces: Pieces,
) {
  base = each(0, 0x1_0000 - 16, 0x8000_0000 - 16, (1 << 32) - room)
  snapshot = build(base + offset, pieces)
  text = snapshot.intel_hex()
  lines = text.lines()
  expect text == text.upper_ascii() and text == lines.join("\n") + "\n"
  expect lines.last() == ":00000001FF"

  var loaded = List<(Int, u8)>(), upper: Int? = none, is_upper_used = true
  for line in lines[..lines.size - 1] {
    bytes = codec.from_hex(line.strip_prefix(":") else panic("no colon")) else panic("not hex")
    expect bytes.sum(byte => Int(byte)) % 256 == 0 and bytes.size == 5 + bytes[0]
    if bytes[3] == 4 {
      expect bytes[..3] == [2, 0, 0] and upper != Int(bytes.load_be16(4)) and is_upper_used
      upper = Int(bytes.load_be16(4))
      is_upper_used = false
      continue
    }

    start = ((upper else panic("data came first")) << 16) + bytes.load_be16(1)
    end = start + bytes[0]
    expect bytes[3] == 0 and start < end and start / 16 == (end - 1) / 16
    expect end % 16 == 0 or look_up(snapshot, end) is none
    for address in start..end { loaded.push((address, bytes[4 + address - start])) }
    is_upper_used = true
  }

  var expected = List<(Int, u8)>()
  for address in base..base + room {
    if look_up(snapshot, address) is some(byte) { expected.push((address, byte)) }
  }

  expect loaded == expected and is_upper_used
}
