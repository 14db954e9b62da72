// What stays true as a batch runs.

part of batch

spec fn Batch.job(self) -> Job { @chart.job(@requests, @before) }

spec fn Batch.cursor(self) -> Place { Place { request: @request, offset: @offset } }

spec fn Batch.place_of(self, step: Step) -> Place {
  start = if @requests.get(step.request) is some(request) { rules.start_of(request) } else { 0 }
  Place { request: step.request, offset: step.access.address - start }
}

// The place of the first byte that isn't confirmed.
spec fn Batch.frontier(self) -> Place {
  if @pending is some(step) { @place_of(step) } else { @cursor() }
}

spec fn Batch.is_at(self, step: Step) -> Bool {
  @place_of(step) == @cursor() and @job().has_access_at(@cursor(), step.access)
}

// The pending access is just behind the cursor, and has no marked byte.
spec fn Batch.is_in_order(self) -> Bool {
  job = @job()
  is_cursor_good =
    @results.size == @requests.size and job.is_in_range() and job.has_place(@cursor())
  step = @pending else return is_cursor_good
  is_cursor_good
    and job.has_access_at(@place_of(step), step.access)
    and job.leads(@place_of(step).past(step.access), @cursor())
    and job.is_unmarked(step.access)
    and @is_narrow_enough(step)
}

// Whether this place is in the wide access that faulted.
spec fn Batch.is_narrow_at(self, place: Place) -> Bool {
  faulted = @faulted else return false
  place.request == faulted.request and place.offset < @place_of(faulted).past(faulted.access).offset
}

spec fn Batch.is_narrow_enough(self, step: Step) -> Bool {
  step.access.width == 1 or not @is_narrow_at(@place_of(step))
}

spec fn Batch.is_past(self, earlier: Batch) -> Bool {
  (here, there) = (earlier.frontier(), @frontier())
  here.request < there.request or (here.request == there.request and here.offset < there.offset)
}

spec fn Batch.requests_left(self) -> Int { @requests.size - @frontier().request }

spec fn Batch.bytes_left(self) -> Int { (1 << 32) - @frontier().offset }

// At each place, a batch can narrow its access once, and speed up only before its first setback.
spec fn Batch.phase(self, link: Link) -> Int {
  chances_to_speed_up = if not link.policy.may_speed_up {
    0
  } else if @pending is none {
    2
  } else {
    1
  }

  chances_to_speed_up + if @is_narrow_at(@frontier()) { 0 } else { 3 }
}

spec fn Batch.keeps_rules(self, link: Link) -> Bool {
  @is_in_order() and @job().has_got_to(@frontier(), @results, link.ledger())
}

// It keeps the rules, and the access that it takes to be pending is the one that the chip has.
spec fn Batch.is_running(self, link: Link) -> Bool {
  @keeps_rules(link) and link.awaited() == @pending?.access
}

// It keeps the rules, and can go back to its frontier, or stop there.
spec fn Batch.can_recover(self, link: Link, trouble: Trouble) -> Bool {
  is_bus_fault = trouble is :refused(status) and status.has_bus_fault
  @keeps_rules(link)
    and link.awaited() is none
    and @job().has_byte_at(@frontier())
    and (not is_bus_fault or @pending is none or link.ledger().faulted == @pending?.access)
}

proof fn skipping_keeps_the_rules(earlier: Batch, now: Batch, link: Link) {
  require earlier.keeps_rules(link),
    now.is_in_order(),
    earlier.job().leads(earlier.cursor(), now.cursor())
  require now == Batch { ..earlier, request: now.request, offset: now.offset }
  claim now.keeps_rules(link)

  if now.pending is none {
    rules.going_on_asks_for_more(now.job(), earlier.cursor(), now.cursor(), link.ledger())
    rules.skipping_moves_nothing(now.job(), earlier.cursor(), now.cursor(), now.results)
  }
}

// Whether or not it goes through, sending a step keeps to the requests.
proof fn sending_is_safe(batch: Batch, step: Step, earlier: Link, link: Link) {
  spec job = batch.job()
  spec before = earlier.ledger()
  spec now = link.ledger()

  require batch.keeps_rules(earlier), batch.is_at(step), now.has_only_repeated(step.access, before)

  claim job.sends_only(batch.cursor(), now)
    and job.sends_only(batch.cursor().past(step.access), now)
  claim if batch.pending is none or step.access.value is none or now.sent == before.sent {
    job.sends_only(batch.frontier(), now)
  }
}

proof fn the_pipeline_repeats_nothing(batch: Batch, step: Step, earlier: Link, link: Link) {
  spec job = batch.job()

  require batch.keeps_rules(earlier),
    job.is_unmarked(step.access),
    link.ledger().has_only_sent(step.access, earlier.ledger())

  claim job.never_repeats(batch.frontier(), link.ledger())
    and job.never_repeats(batch.cursor(), link.ledger())

  rules.unmarked_bytes_may_be_repeated(
    job,
    batch.frontier(),
    step.access,
    earlier.ledger(),
    link.ledger(),
  )
}

proof fn one_access_repeats_nothing(batch: Batch, step: Step, earlier: Link, link: Link) {
  spec job = batch.job()
  spec place = batch.cursor()
  spec now = link.ledger()

  require batch.keeps_rules(earlier),
    batch.pending is none,
    batch.is_at(step),
    now.has_reached_at_most(step.access, earlier.ledger())

  claim job.never_repeats(place.past(step.access), now)
  claim job.never_repeats(Place { ..place, offset: place.offset + 4 }, now)
  claim if now.has_reached_at_most(none, earlier.ledger()) { job.never_repeats(place, now) }

  rules.reaching_once_is_no_repeat(job, place, step.access, earlier.ledger(), now)
}

proof fn a_trial_keeps_the_rules(batch: Batch, earlier: Link, link: Link) {
  require batch.is_running(earlier), batch.pending is none
  require link.ledger().has_same_lists(earlier.ledger()), link.awaited() is none
  claim batch.is_running(link)
}
