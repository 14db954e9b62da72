// Rules 8, 9 and 11 in NOTES.md, in terms of how the ledger changes during one checked write.
// Probe.checked_write claims them. Like the ledger, they don't call the driver's helpers.

import ./address_set { AddressSet }
import ./checked { CheckedWrite, Run }
import ./components { Component }
import ./ledger { Byte, Ledger }
import ./plan { Access }
import ./rules
import ./snapshot_rules

// What a checked write was given, and the ledger as it began.
pub spec data Patch {
  start: u32,
  bytes: [u8],
  marks: AddressSet,
  components: [Component],
  before: Ledger,
}

pub spec fn Patch.end(self) -> Int { @start + @bytes.size }

// Rule 9. The answer's own type says that it has each address once.
pub spec fn Patch.is_done(self, answer: CheckedWrite, now: Ledger) -> Bool {
  answer.end == @end() and @has_got_to(answer, now)
}

// Rules 2 and 11. The chip confirmed the whole write, and then just the reads in the runs.
pub spec fn Patch.has_got_to(self, answer: CheckedWrite, now: Ledger) -> Bool {
  answer.address == @start
    and answer.end <= @end() <= 1 << 32
    and now.confirmed
      == @before.confirmed
        + ledger.run_of(@start, @bytes, true)
        + bytes_read(answer.runs, @start, @bytes)
    and wrong_bytes_differ(answer, @bytes)
    and @sends_only(now)
    and @never_repeats(now)
    and @excuses_unchecked(answer)
}

// What the runs say was read, of `written` at `start`.
pub spec fn bytes_read(runs: [Run], start: Int, written: [u8]) -> [Byte] {
  last = runs.last() else return []
  bytes_read(runs[..runs.size - 1], start, written)
    + ledger.run_of(last.address, values_of(last, start, written), false)
}

pub spec fn values_of(run: Run, start: Int, written: [u8]) -> [u8] {
  offset = run.address - start
  if run.kind == :good and 0 <= offset <= written.size - run.size {
    written[offset..offset + run.size]
  } else {
    run.bytes
  }
}

pub spec fn wrong_bytes_differ(answer: CheckedWrite, written: [u8]) -> Bool {
  every run in answer.runs {
    every at, byte in run.bytes { written.get(run.address - answer.address + at) != byte }
  }
}

// Rules 1, 7 and 8, for each access that may have reached the bus.
pub spec fn Patch.sends_only(self, now: Ledger) -> Bool {
  @before.sent.is_prefix_of(now.sent)
    and every i in @before.sent.size..now.sent.size { @allows(now.sent[i]) }
}

pub spec fn Patch.allows(self, access: Access) -> Bool {
  offset = access.address - @start
  0 <= offset
    and offset + access.width <= @bytes.size
    and not rules.straddles(@components, access.address, access.width)
    and every i in 0..access.width {
      if access.value is some(value) {
        value.le_bytes()[i] == @bytes[offset + i]
      } else {
        not @marks.has(access.address + i) and not @is_skipped(access.address + i)
      }
    }
}

// Rule 3. The write and the reads together can have reached a marked byte once at most.
pub spec fn Patch.never_repeats(self, now: Ledger) -> Bool {
  every address: Int {
    if @marks.has(address) { now.arrivals(address) <= @before.arrivals(address) + 1 }
  }
}

// Only a stop or a mark leaves an address unchecked, and a stop leaves at least the last one.
pub spec fn Patch.excuses_unchecked(self, answer: CheckedWrite) -> Bool {
  if answer.reason is not none {
    return answer.end == @end() and is_unchecked(answer, @end() - 1)
  }

  every address: Int {
    if is_unchecked(answer, address) { @is_skipped(address) }
  }
}

// Whether a snapshot would skip this address.
pub spec fn Patch.is_skipped(self, address: Int) -> Bool {
  snapshot_rules.is_skipped(@components, @marks, address)
}

pub spec fn is_unchecked(answer: CheckedWrite, address: Int) -> Bool {
  any run in answer.runs {
    run.kind == :unchecked and run.address <= address < run.address + run.size
  }
}
