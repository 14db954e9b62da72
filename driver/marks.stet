// A set of addresses, such as those that have side effects.

data Span { start: Int, end: Int } where start < end

// The spans are in order, with a gap after each.
pub type Marks { spans: List<Span> }
  claim every j in 0..@spans.size {
    every i in 0..j { @spans[i].end < @spans[j].start }
  }

pub spec fn Marks.has(self, address: Int) -> Bool {
  any span in @spans { span.start <= address < span.end }
}

pub spec fn Marks.includes(self, other: Marks) -> Bool {
  every address: Int {
    if other.has(address) { @has(address) }
  }
}

pub fn Marks.new() -> Marks {
  claim every address: Int { not result.has(address) }

  Marks { spans: [] }
}

// Marks the addresses from start, up to but not including end.
pub fn Marks.add(edit self, start: Int, end: Int) {
  claim every address: Int {
    @has(address) == ((old self).has(address) or start <= address < end)
  }

  if start >= end { return }
  first = @spans.partition_point(span => span.end < start)
  after = @spans.partition_point(span => span.start <= end)
  if first == after { return @spans.insert(first, Span { start, end }) }

  @spans[first] = Span {
    start: min(start, @spans[first].start),
    end: max(end, @spans[after - 1].end),
  }

  @spans.remove_range(first + 1, after)
}

// Whether any address from start, up to but not including end, is marked.
pub fn Marks.touches(self, start: Int, end: Int) -> Bool {
  require start < end

  claim every address in start..end {
    if @has(address) { result }
  }

  claim if result {
    any address in start..end { @has(address) }
  }

  first = @spans.partition_point(span => span.end <= start)
  prove if first < @spans.size and @spans[first].start < end {
    @has(max(start, @spans[first].start))
  }

  first < @spans.size and @spans[first].start < end
}

// The first address after this one that differs from it in being marked, or else the limit.
pub fn Marks.next_change(self, address: Int, limit: Int) -> Int {
  claim result <= limit and (address < result or limit <= address)
  claim every other in address..result { @has(other) == @has(address) }

  span = @spans.get(@spans.partition_point(span => span.end <= address)) else return limit
  min(if span.start <= address { span.end } else { span.start }, limit)
}
