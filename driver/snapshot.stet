// What a range of addresses held. It's a plain value, which needs no probe.

part compare, intel_hex

import codec
import ./ledger
import ./rules
import ./snapshot_rules { bytes_in, says }

// An address has the first of these that applies.
pub type SpanKind =
  | skipped   // A read of its whole word would fetch it in one access with a marked byte.
  | unlisted  // No listed component holds it, and the snapshot wasn't exploring.
  // Its access didn't finish in time, or resets never let it finish. Or else it wasn't tried, since
  // that had happened to one before it in the same component or unlisted block.
  | stalled
  | refused  // The board refused a read of this byte alone.
  | data

// Only a span of data has bytes.
pub data Span { address: u32, size: Size, kind: SpanKind, bytes: List<u8> = [] }
  where 1 <= size <= (1 << 32) - Int(address) and bytes.size == if kind == :data { size } else { 0 }

pub fn Span.end(self) -> Int { Int(@address) + @size }

// It covers the addresses from `address` up to but not including `end`.
pub type Snapshot {
  pub readonly address: u32,
  pub readonly end: Int,
  pub readonly spans: List<Span>,
}
  // Each address is in just one span. They're in order, and neighbors differ in kind.
  claim @address <= @end <= 1 << 32
  claim if @spans.size == 0 {
    @end == @address
  } else {
    @spans[0].address == @address and @spans[@spans.size - 1].end() == @end
  }

  claim every i in 1..@spans.size {
    @spans[i].address == @spans[i - 1].end() and @spans[i].kind != @spans[i - 1].kind
  }

Snapshot is Equal

internal fn Snapshot.new(address: u32) -> Snapshot { Snapshot { address, end: address, spans: [] } }

// Adds the addresses from the snapshot's end up to this one.
internal fn Snapshot.add(edit self, kind: SpanKind, end: Int, bytes: [u8] = []) {
  require @end <= end <= 1 << 32, bytes.size == if kind == :data { end - @end } else { 0 }
  claim @address == old @address and @end == end
  claim bytes_in(@spans) == bytes_in(old @spans) + ledger.run_of(old @end, bytes, false)
  claim every address: Int {
    every other: SpanKind {
      if says(self, address, other) {
        says(old self, address, other) or (other == kind and old @end <= address < end)
      }
    }
  }

  if end == @end { return }
  span = if @spans.last()?.kind == kind and @spans.pop() is some(last) {
    proof rules.runs_join(last.address, last.bytes, bytes, false)
    Span { address: last.address, size: Size(end - last.address), kind, bytes: last.bytes + bytes }
  } else {
    Span { address: u32(@end), size: Size(end - @end), kind, bytes }
  }

  @spans.push(span)
  @end = end
}
