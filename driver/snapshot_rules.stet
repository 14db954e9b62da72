// Rules 2 and 8 to 10 in NOTES.md, in terms of how the ledger changes during one snapshot.
// Probe.snapshot claims them. Like the ledger, they don't call the driver's helpers.

import ./address_set { AddressSet }
import ./batch
import ./components { Component }
import ./ledger { Byte, Ledger }
import ./plan { Access }
import ./rules
import ./snapshot { Snapshot, Span, SpanKind }
import ./survey { CutShort }

// What a snapshot was asked for, and the ledger as it began.
pub spec data Order {
  start: Int,
  end: Int,
  is_exploring: Bool,
  marks: AddressSet,
  components: [Component],
  before: Ledger,
}

// Rule 9. The snapshot accounts for the range as far as `end`. Its type says that it does so once.
pub spec fn Order.has_got_to(self, end: Int, taken: Snapshot, now: Ledger) -> Bool {
  taken.address == @start
    and taken.end == end
    and end <= @end
    and @sends_only(now)
    and @has_kinds(taken)
    and now.confirmed == @before.confirmed + bytes_in(taken.spans)
}

// It stopped at an address that it had to read, and has everything before that.
pub spec fn Order.has_stopped(self, cut: CutShort, now: Ledger) -> Bool {
  cut.address < @end
    and @planned(cut.address) == :data
    and @has_got_to(cut.address, cut.snapshot, now)
    and has_true_refusals(cut.snapshot)
}

// Rule 8, for each access that may have reached the bus.
pub spec fn Order.sends_only(self, now: Ledger) -> Bool {
  @before.sent.is_prefix_of(now.sent)
    and every i in @before.sent.size..now.sent.size { @allows(now.sent[i]) }
}

pub spec fn Order.allows(self, access: Access) -> Bool {
  access.value is none
    and not rules.straddles(@components, access.address, access.width)
    and every byte in access.address..access.address + access.width {
      @start <= byte < @end and not @marks.has(byte) and @planned(byte) == :data
    }
}

// Just the addresses that should be are skipped or unlisted.
pub spec fn Order.has_kinds(self, taken: Snapshot) -> Bool {
  every address: Int {
    every kind: SpanKind {
      if says(taken, address, kind) { @planned(address) == as_planned(kind) }
    }
  }
}

pub spec fn as_planned(kind: SpanKind) -> SpanKind {
  if kind is :stalled | :refused { :data } else { kind }
}

pub spec fn Order.planned(self, address: Int) -> SpanKind {
  planned_kind(@components, @marks, @is_exploring, address)
}

// An address's kind, unless the board stalls or refuses it.
pub spec fn planned_kind(
  components: [Component],
  marks: AddressSet,
  is_exploring: Bool,
  address: Int,
) -> SpanKind {
  if is_skipped(components, marks, address) { return :skipped }
  if is_exploring or rules.one_holds(components, address, 1) { :data } else { :unlisted }
}

pub spec fn is_skipped(components: [Component], marks: AddressSet, address: Int) -> Bool {
  (first, end) = access_in_word(components, address)
  any byte in first..end { marks.has(byte) }
}

// The start and end of the access that fetches this address, in a read of its whole aligned word.
pub spec fn access_in_word(components: [Component], address: Int) -> (Int, Int) {
  (word, half) = (address - address % 4, address - address % 2)
  if not rules.straddles(components, word, 4) { return (word, word + 4) }
  if not rules.straddles(components, half, 2) { (half, half + 2) } else { (address, address + 1) }
}

pub spec fn says(taken: Snapshot, address: Int, kind: SpanKind) -> Bool {
  any span in taken.spans {
    span.kind == kind and span.address <= address < span.address + span.size
  }
}

// Rule 2. Each byte of data, with the address that it's said to come from.
pub spec fn bytes_in(spans: [Span]) -> [Byte] {
  last = spans.last() else return []
  bytes_in(spans[..spans.size - 1]) + ledger.run_of(last.address, last.bytes, false)
}

// Rule 10.
pub spec fn has_true_refusals(taken: Snapshot) -> Bool {
  every address: Int {
    if says(taken, address, :refused) { was_refused(address) }
  }
}

// One of this call's batches ended with the chip blaming an access of just this byte.
pub spec fn was_refused(address: Int) -> Bool {
  any batch.run(link, _, _) failed _ { is_blamed(address, link.ledger()) }
}

pub spec fn is_blamed(address: Int, now: Ledger) -> Bool {
  now.faulted is some(access) and access.address == address and access.width == 1
}
