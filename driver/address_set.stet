// A set of addresses, such as those that have side effects.

data Interval { start: Int, end: Int } where start < end

// The intervals are in order, with a gap after each.
pub type AddressSet { intervals: List<Interval> }
  claim every j in 0..@intervals.size {
    every i in 0..j { @intervals[i].end < @intervals[j].start }
  }

pub spec fn AddressSet.has(self, address: Int) -> Bool {
  any interval in @intervals { interval.start <= address < interval.end }
}

pub spec fn AddressSet.includes(self, other: AddressSet) -> Bool {
  every address: Int {
    if other.has(address) { @has(address) }
  }
}

pub fn AddressSet.new() -> AddressSet {
  claim every address: Int { not result.has(address) }

  AddressSet { intervals: [] }
}

// Adds the addresses from start, up to but not including end.
pub fn AddressSet.add(edit self, start: Int, end: Int) {
  claim every address: Int {
    @has(address) == ((old self).has(address) or start <= address < end)
  }

  if start >= end { return }
  first = @intervals.partition_point(interval => interval.end < start)
  after = @intervals.partition_point(interval => interval.start <= end)
  if first == after { return @intervals.insert(first, Interval { start, end }) }

  @intervals[first] = Interval {
    start: min(start, @intervals[first].start),
    end: max(end, @intervals[after - 1].end),
  }

  @intervals.remove_range(first + 1, after)
}

// Whether any address from start, up to but not including end, is in the set.
pub fn AddressSet.touches(self, start: Int, end: Int) -> Bool {
  require start < end

  claim every address in start..end {
    if @has(address) { result }
  }

  claim if result {
    any address in start..end { @has(address) }
  }

  first = @intervals.partition_point(interval => interval.end <= start)
  prove if first < @intervals.size and @intervals[first].start < end {
    @has(max(start, @intervals[first].start))
  }

  first < @intervals.size and @intervals[first].start < end
}

// The first address after this one that differs from it in being in the set, or else the limit.
pub fn AddressSet.next_change(self, address: Int, limit: Int) -> Int {
  claim result <= limit and (address < result or limit <= address)
  claim every other in address..result { @has(other) == @has(address) }

  interval = @intervals.get(@intervals.partition_point(interval => interval.end <= address))
    else return limit
  min(if interval.start <= address { interval.end } else { interval.start }, limit)
}
