// Lists how two snapshots' data differs.

part of snapshot

pub type DifferenceKind =
  | changed  // Both have data, and every byte differs.
  | lost     // Only the first has data, so there are no new bytes.
  | gained   // Only the second has data, so there are no old bytes.

pub data Difference {
  kind: DifferenceKind,
  address: u32,
  old_bytes: List<u8> = [],
  new_bytes: List<u8> = [],
}

pub fn Difference.size(self) -> Size { max(@old_bytes.size, @new_bytes.size) }

// Returns the longest runs that differ, in address order. The two ranges needn't be the same.
pub fn Snapshot.compare(self, later: Snapshot) -> List<Difference> {
  claim terminates

  var differences = List<Difference>(), address = 0
  var first = Reader { spans: @spans }, second = Reader { spans: later.spans }
  loop {
    decreases (1 << 32) - address

    address = min(first.find_data(address), second.find_data(address))
    at = u32.of(address) else return differences
    note_difference(edit differences, at, first.byte_at(at), second.byte_at(at))
    address += 1
  }
}

fn note_difference(edit differences: List<Difference>, address: u32, was: u8?, now: u8?) {
  if was == now { return }
  kind: DifferenceKind = if now is none { :lost } else if was is none { :gained } else { :changed }
  goes_on =
    differences.last() is some(last) and last.kind == kind and last.address + last.size() == address
  if not goes_on { differences.push(Difference { kind, address }) }

  edit run = differences[differences.size - 1]
  if was is some(byte) { run.old_bytes.push(byte) }
  if now is some(byte) { run.new_bytes.push(byte) }
}

// Goes through a snapshot's data in order. It has the spans that are left.
type Reader { spans: [Span] }

// Moves on to the first data at or after this address, and returns where that is, or else 1 << 32.
fn Reader.find_data(edit self, address: Int) -> Int {
  while @spans.first() is some(span) {
    if span.kind == :data and address < span.end() { return max(address, span.address) }
    @spans = @spans[1..]
  }

  1 << 32
}

fn Reader.byte_at(self, address: u32) -> u8? {
  span = try @spans.first()
  span.bytes.get(Int(address) - span.address)
}
