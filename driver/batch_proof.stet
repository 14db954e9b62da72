// What stays true as a batch runs.

part of batch

spec fn Batch.cursor(self) -> Place { Place { request: @request, offset: @offset } }

spec fn Batch.place_of(self, step: Step) -> Place {
  start = if @requests.get(step.request) is some(request) { rules.start_of(request) } else { 0 }
  Place { request: step.request, offset: step.access.address - start }
}

// The place of the first byte that isn't confirmed.
spec fn Batch.frontier(self) -> Place {
  if @pending is some(step) { @place_of(step) } else { @cursor() }
}

spec fn Batch.is_at(self, step: Step) -> Bool {
  @place_of(step) == @cursor() and @cursor().starts(step.access, @requests)
}

// The pending access is just behind the cursor, and has no marked byte.
spec fn Batch.is_in_order(self) -> Bool {
  @results.size == @requests.size
    and (every request in @requests { rules.start_of(request) + rules.size_of(request) <= 1 << 32 })
    and @cursor().is_within(@requests)
    and if @pending is some(step) {
      @place_of(step).starts(step.access, @requests)
        and @place_of(step).plus(step.access.width).leads_to(@cursor(), @requests)
        and is_unmarked(step.access, @marks)
    } else {
      true
    }
}

spec fn is_unmarked(access: Access, marks: Marks) -> Bool {
  every address in access.address..access.address + access.width { not marks.has(address) }
}

spec fn Batch.keeps_rules(self, now: Ledger) -> Bool {
  @is_in_order() and rules.sends_only(@requests, @frontier(), now, @before)
}

spec fn Batch.has_the_job_of(self, other: Batch) -> Bool {
  @requests == other.requests and @marks == other.marks and @before == other.before
}

spec fn Batch.explains(self, stopped: Stopped, now: Ledger) -> Bool {
  stopped.keeps_rules(@requests, now, @before)
}
