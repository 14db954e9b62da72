// What stays true as a snapshot is taken.

part of survey

spec fn Survey.order(self) -> Order { @scope.order(@snapshot.address, @limit, @before) }

spec fn Survey.keeps_rules(self, link: Link) -> Bool {
  link.awaited() is none and @order().has_got_to(@snapshot.end, @snapshot, link.ledger())
}

// The stretches carry on from the snapshot's end, and are what the rules say.
spec fn Survey.is_at(self, stretches: [Stretch]) -> Bool {
  @scope.are_laid_out(stretches, @snapshot.end, @limit)
}

// It keeps the rules, or has given up where they allow.
spec fn Survey.may_give(self, cut: CutShort) -> Bool {
  cut.snapshot == @snapshot
    and cut.address == @snapshot.end
    and cut.address < @limit
    and @order().planned(cut.address) == :data
}

// Whatever it has newly called refused, the chip has blamed.
spec fn Survey.adds_true_refusals(self, earlier: Survey) -> Bool {
  every address: Int {
    if says(@snapshot, address, :refused) {
      says(earlier.snapshot, address, :refused) or snapshot_rules.was_refused(address)
    }
  }
}

spec fn asks_for(job: Job, stretches: [Stretch]) -> Bool {
  job.requests.size == stretches.size and every at, stretch in stretches {
    job.requests[at] is :read(start, size) and start == stretch.start and size == stretch.wanted()
  }
}

spec fn Survey.has_filed(
  self,
  stretches: [Stretch],
  results: [List<u8>],
  count: Int,
  earlier: Survey,
) -> Bool {
  self == Survey { ..earlier, snapshot: @snapshot }
    and @snapshot.address == earlier.snapshot.address
    and @snapshot.end == end_of(stretches, count, earlier.snapshot.end)
    and bytes_in(@snapshot.spans)
      == bytes_in(earlier.snapshot.spans) + bytes_filed(stretches, results, count)
    and @order().has_kinds(@snapshot)
    and every address: Int {
      if says(@snapshot, address, :refused) { says(earlier.snapshot, address, :refused) }
    }
}

spec fn bytes_filed(stretches: [Stretch], results: [List<u8>], count: Int) -> [Byte] {
  if not (0 < count <= min(stretches.size, results.size)) { return [] }
  bytes_filed(stretches, results, count - 1)
    + ledger.run_of(stretches[count - 1].start, results[count - 1], false)
}

proof fn filing_keeps_the_bytes(
  job: Job,
  stretches: [Stretch],
  filed: [List<u8>],
  results: [List<u8>],
  count: Int,
) {
  require asks_for(job, stretches), 0 <= count <= min(stretches.size, filed.size)
  require filed.is_prefix_of(results)
  decreases count
  claim job.bytes_of_first(count, results) == bytes_filed(stretches, filed, count)

  if count > 0 {
    filing_keeps_the_bytes(job, stretches, filed, results, count - 1)
  }
}

proof fn reading_is_safe(
  survey: Survey,
  job: Job,
  stretches: [Stretch],
  place: Place,
  now: Ledger,
) {
  require survey.is_at(stretches), asks_for(job, stretches)
  require job.components == survey.scope.chart.layout.components
  require survey.order().sends_only(job.before), job.sends_only(place, now)
  claim survey.order().sends_only(now)
}
