// What a checked write found. It's a plain value, which needs no probe.

import ./batch { Reason }
import ./checked_rules { bytes_read, is_unchecked, wrong_bytes_differ }
import ./ledger
import ./rules

pub type RunKind =
  | good       // It was read back, and is as it was written.
  | wrong      // It was read back, and every byte differs.
  | unchecked  // It was written, but not read back.

// Only a wrong run has bytes, which are those that the board gave.
pub data Run { address: u32, size: Size, kind: RunKind, bytes: List<u8> = [] }
  where 1 <= size <= (1 << 32) - Int(address)
    and bytes.size == if kind == :wrong { size } else { 0 }

pub fn Run.end(self) -> Int { Int(@address) + @size }

// It covers the addresses from `address` up to but not including `end`.
pub type CheckedWrite {
  pub readonly address: u32,
  pub readonly end: Int,
  pub readonly runs: List<Run>,
  pub readonly reason: Reason? = none,  // Why reading back stopped, if it did.
}
  // Each address is in just one run. They're in order, and neighbors differ in kind.
  claim @address <= @end <= 1 << 32
  claim if @runs.size == 0 {
    @end == @address
  } else {
    @runs[0].address == @address and @runs[@runs.size - 1].end() == @end
  }

  claim every i in 1..@runs.size {
    @runs[i].address == @runs[i - 1].end() and @runs[i].kind != @runs[i - 1].kind
  }

CheckedWrite is Equal

pub fn CheckedWrite.is_all_good(self) -> Bool { @runs.all(run => run.kind == :good) }

internal fn CheckedWrite.new(address: u32) -> CheckedWrite {
  CheckedWrite { address, end: address, runs: [] }
}

// Adds the next bytes that were read back. `written` is the whole write.
internal fn CheckedWrite.compare(edit self, written: [u8], found: [u8]) {
  require @end + found.size <= @address + written.size <= 1 << 32
  claim @has_compared(written, found, old self)

  for at, byte in found {
    invariant @has_compared(written, found[..at], old self)

    @compare_byte(written, byte)
  }
}

fn CheckedWrite.compare_byte(edit self, written: [u8], byte: u8) {
  require @end < @address + written.size <= 1 << 32
  claim @has_compared(written, [byte], old self) by {
    if (old @runs).last() is some(last) {
      spec values = checked_rules.values_of(last, @address, written)
      spec run = @runs[@runs.size - 1]
      rules.runs_join(last.address, values, [byte], false)
      prove if run.address == last.address {
        checked_rules.values_of(run, @address, written) == values + [byte]
      }
    }
  }

  is_good = byte == written[@end - @address]
  if is_good { @add(:good, @end + 1) } else { @add(:wrong, @end + 1, [byte]) }
}

spec fn CheckedWrite.has_compared(self, written: [u8], found: [u8], earlier: CheckedWrite) -> Bool {
  @address == earlier.address
    and @end == earlier.end + found.size
    and @reason == earlier.reason
    and bytes_read(@runs, @address, written)
      == bytes_read(earlier.runs, @address, written) + ledger.run_of(earlier.end, found, false)
    and (wrong_bytes_differ(self, written) or not wrong_bytes_differ(earlier, written))
    and every address: Int {
      if is_unchecked(self, address) { is_unchecked(earlier, address) }
    }
}

// Leaves the addresses up to this one unchecked.
internal fn CheckedWrite.skip(edit self, end: Int) {
  require @end < end <= 1 << 32
  claim @address == old @address and @end == end and @reason == old @reason
  claim every written: [u8] {
    bytes_read(@runs, @address, written) == bytes_read(old @runs, @address, written)
      and (wrong_bytes_differ(self, written) or not wrong_bytes_differ(old self, written))
  }

  claim is_unchecked(self, end - 1)
  claim every address: Int {
    if is_unchecked(self, address) { is_unchecked(old self, address) or old @end <= address < end }
  }

  @add(:unchecked, end)
}

internal fn CheckedWrite.give_up(edit self, end: Int, reason: Reason) {
  require @end < end <= 1 << 32

  @skip(end)
  @reason = reason
}

// Adds the addresses from the end so far up to this one.
fn CheckedWrite.add(edit self, kind: RunKind, end: Int, bytes: [u8] = []) {
  require @end < end <= 1 << 32, bytes.size == if kind == :wrong { end - @end } else { 0 }

  run = if @runs.last()?.kind == kind and @runs.pop() is some(last) {
    Run { address: last.address, size: Size(end - last.address), kind, bytes: last.bytes + bytes }
  } else {
    Run { address: u32(@end), size: Size(end - @end), kind, bytes }
  }

  @runs.push(run)
  @end = end
}
