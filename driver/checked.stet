// What a checked write found. It's a plain value, which needs no probe.

import ./batch { Reason }

pub type RunKind =
  | good       // It was read back, and is as it was written.
  | wrong      // It was read back, and every byte differs.
  | unchecked  // It was written, but not read back.

// Only a wrong run has bytes, which are those that the board gave.
pub data Run { address: u32, size: Size, kind: RunKind, bytes: List<u8> = [] }
  where 1 <= size <= (1 << 32) - Int(address)
    and bytes.size == if kind == :wrong { size } else { 0 }

pub fn Run.end(self) -> Int { Int(@address) + @size }

// It covers the addresses from `address` up to but not including `end`.
pub type CheckedWrite {
  pub readonly address: u32,
  pub readonly end: Int,
  pub readonly runs: List<Run>,
  pub readonly reason: Reason? = none,  // Why reading back stopped, if it did.
}
  // Each address is in just one run. They're in order, and neighbors differ in kind.
  claim @address <= @end <= 1 << 32
  claim if @runs.size == 0 {
    @end == @address
  } else {
    @runs[0].address == @address and @runs[@runs.size - 1].end() == @end
  }

  claim every i in 1..@runs.size {
    @runs[i].address == @runs[i - 1].end() and @runs[i].kind != @runs[i - 1].kind
  }

CheckedWrite is Equal

pub fn CheckedWrite.is_all_good(self) -> Bool { @runs.all(run => run.kind == :good) }

internal fn CheckedWrite.new(address: u32) -> CheckedWrite {
  CheckedWrite { address, end: address, runs: [] }
}

// Adds the next bytes that were read back. `written` is the whole write.
internal fn CheckedWrite.compare(edit self, written: [u8], found: [u8]) {
  require @end + found.size <= @address + written.size <= 1 << 32

  for byte in found {
    if byte == written[@end - @address] {
      @add(:good, @end + 1)
    } else {
      @add(:wrong, @end + 1, [byte])
    }
  }
}

// Leaves the addresses up to this one unchecked.
internal fn CheckedWrite.skip(edit self, end: Int) {
  require @end < end <= 1 << 32

  @add(:unchecked, end)
}

internal fn CheckedWrite.give_up(edit self, end: Int, reason: Reason) {
  require @end < end <= 1 << 32

  @skip(end)
  @reason = reason
}

// Adds the addresses from the end so far up to this one.
fn CheckedWrite.add(edit self, kind: RunKind, end: Int, bytes: [u8] = []) {
  require @end < end <= 1 << 32, bytes.size == if kind == :wrong { end - @end } else { 0 }

  run = if @runs.last()?.kind == kind and @runs.pop() is some(last) {
    Run { address: last.address, size: Size(end - last.address), kind, bytes: last.bytes + bytes }
  } else {
    Run { address: u32(@end), size: Size(end - @end), kind, bytes }
  }

  @runs.push(run)
  @end = end
}
