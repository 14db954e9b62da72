// Works out which addresses a snapshot or a checked write reads, without visiting each one.

import ./chart { Chart }
import ./ledger { Ledger }
import ./plan { Request, Width }
import ./protocol { BlockSize }
import ./snapshot { SpanKind }
import ./snapshot_rules { Order }

pub data Scope { chart: read Chart, includes_unlisted: Bool }

// Addresses that are all skipped, all unlisted, or all to be read for their data.
pub data Stretch { start: Int, end: Int, kind: SpanKind }
  where 0 <= start < end <= 1 << 32 and kind is :skipped | :unlisted | :data

pub spec fn Scope.order(self, start: Int, end: Int, before: Ledger) -> Order {
  Order {
    start,
    end,
    is_exploring: @includes_unlisted,
    marks: @chart.marks,
    components: @chart.layout.components,
    before,
  }
}

pub spec fn Scope.planned(self, address: Int) -> SpanKind {
  snapshot_rules.planned_kind(@chart.layout.components, @chart.marks, @includes_unlisted, address)
}

// They follow on from `start` and from each other, and have the kinds that the rules give.
pub spec fn Scope.are_laid_out(self, stretches: [Stretch], start: Int, limit: Int) -> Bool {
  every at, stretch in stretches {
    stretch.start == end_of(stretches, at, start)
      and start <= stretch.start
      and stretch.end <= limit
      and @is_true_of(stretch)
  }
}

pub spec fn Scope.is_true_of(self, stretch: Stretch) -> Bool {
  every address in stretch.start..stretch.end { @planned(address) == stretch.kind }
}

// Where the first few stretches end.
pub spec fn end_of(stretches: [Stretch], count: Int, start: Int) -> Int {
  if 0 < count <= stretches.size { stretches[count - 1].end } else { start }
}

// Each stretch is as long as it can be, so that its accesses are as wide as they can be.
pub fn Scope.stretches(self, start: u32, end: Int) -> List<Stretch> {
  proved require start <= end <= 1 << 32
  claim @are_laid_out(result, start, end) and end_of(result, result.size, start) == end

  var stretches = List<Stretch>(), at = Int(start)
  while at < end {
    invariant at == end_of(stretches, stretches.size, start)
    decreases end - at

    var stretch = Stretch { start: at, end: @next_change(at, end), kind: @kind_at(u32(at)) }
    if stretches.last() is some(last) and last.kind == stretch.kind {
      stretch.start = last.start
      _ = stretches.pop()
    }

    stretches.push(stretch)
    at = stretch.end
  }

  stretches
}

fn Scope.kind_at(self, address: u32) -> SpanKind {
  claim result == @planned(address)

  access = Request.read(address - address % 4, 4).access_over(address, @chart.layout)
  if @chart.marks.touches(access.address, access.end()) { return :skipped }
  if @includes_unlisted or @is_listed(address) { :data } else { :unlisted }
}

fn Scope.is_listed(self, address: u32) -> Bool {
  @chart.layout.ones.touches(address, Int(address) + 1)
}

// The next address that may be of another kind, or the limit if that's sooner. A word that's only
// partly marked goes a byte at a time.
fn Scope.next_change(self, address: Int, limit: Int) -> Int {
  proved require 0 <= address < limit <= 1 << 32
  claim address < result <= limit
  claim every other in address..result { @planned(other) == @planned(address) }

  marks_change = @chart.marks.next_change(address - address % 4, 1 << 32)
  @chart.layout.ones.next_change(
    address,
    min(max(marks_change - marks_change % 4, address + 1), limit),
  )
}

// Where to try again after this access has stalled. Entries may overlap, so an edge may lie inside
// the access, and that one can't be the hung device's.
pub fn Scope.end_of_stall(self, address: u32, width: Width, block_size: BlockSize) -> Int {
  after = Int(address) + width
  var end = if @is_listed(address) { 1 << 32 } else { after.round_up(block_size) }
  for component in @chart.layout.components {
    if component.size == 0 { continue }
    for edge in [Int(component.start), Int(component.start) + component.size] {
      if edge >= after { end = min(end, edge) }
    }
  }

  end
}

pub spec fn Stretch.wanted(self) -> Int {
  if @kind == :data { @end - @start } else { 0 }
}

// A stretch that isn't to be read asks for no bytes, which costs no pulses.
pub fn Stretch.request(self) -> Request {
  :read(u32(@start), if @kind == :data { Size(@end - @start) } else { 0 })
}
