// Takes a snapshot, by batches of reads.

part survey_proof

import ../pins { Pins }
import ./batch { Halt, OutOfRange, Reason }
import ./ledger { Byte, Ledger }
import ./link { Link }
import ./plan { Request }
import ./rules { Job, Place }
import ./scope { Scope, Stretch, end_of }
import ./snapshot { Snapshot }
import ./snapshot_rules { Order, bytes_in, has_true_refusals, says }

// The snapshot has everything before the address.
pub data CutShort { reason: Reason, address: u32, snapshot: Snapshot }
  where reason is :link_lost | :different_chip

CutShort is Shown {
  fn text(self) -> Text { "{@reason.description()} at 0x{@address.hex(8)}" }
}

type Survey {
  scope: Scope,
  limit: ProofOnly<Int>,      // The end of the range.
  before: ProofOnly<Ledger>,  // As it was when the survey began.
  snapshot: Snapshot,
  narrow_until: Int = 0,  // The end of the last wide access that was refused, since any stall.
  stalled_until: Int = 0,
}

pub fn run(edit link: Link, scope: Scope, address: u32, size: Size) -> Snapshot
    fails OutOfRange | CutShort {
  proved require link.awaited() is none
  claim link.awaited() is none and link.has_counted_pulses(old link)
  claim before batch.run(_, chart, _) { chart == scope.chart }

  spec order = scope.order(address, address + size, old link.ledger())
  claim order.sends_only(link.ledger())
  claim if succeeds {
    order.has_got_to(order.end, result, link.ledger()) and has_true_refusals(result)
  }

  claim if fails CutShort(cut) { order.has_stopped(cut, link.ledger()) }
  claim (fails OutOfRange(_)) == (order.end > 1 << 32)
  claim if fails OutOfRange(_) { Pins.set_clock never called }

  if not Request.read(address, size).fits() { fail OutOfRange { request: 0 } }

  var survey = Survey {
    scope,
    limit: proof_only(order.end),
    before: proof_only(link.ledger()),
    snapshot: Snapshot.new(address),
  }

  stretches = scope.stretches(address, Int(address) + size)
  survey.read(edit link, stretches)

  // If that batch stopped, the rest go one at a time. Otherwise each refused byte would cost as
  // much work as there are stretches left.
  for at, stretch in stretches {
    invariant survey.snapshot.end >= end_of(stretches, at, address)

    while survey.snapshot.end < stretch.end {
      // The rules hold between batches, which is why the snapshot can be cut short at any of them.
      invariant survey.scope == scope and survey.order() == order and survey.keeps_rules(link)
      invariant has_true_refusals(survey.snapshot) and link.has_counted_pulses(old link)
      decreases (1 << 32) - survey.snapshot.end

      survey.resume(edit link, stretch)
    }
  }

  take survey.snapshot
}

// Adds some more of a stretch.
fn Survey.resume(edit self, edit link: Link, stretch: Stretch) fails CutShort {
  proved require @keeps_rules(link), @scope.is_true_of(stretch)
  proved require stretch.start <= @snapshot.end < stretch.end <= @limit
  claim @scope == old @scope and @order() == (old self).order()
  claim @keeps_rules(link) and @adds_true_refusals(old self) and link.has_counted_pulses(old link)
  claim if fails cut { @may_give(cut) } else { @snapshot.end > old @snapshot.end }
  claim before batch.run(_, chart, _) { chart == old @scope.chart }

  start = @snapshot.end
  if stretch.kind == :data and start < @stalled_until {
    return @snapshot.add(:stalled, min(@stalled_until, stretch.end))
  }

  // Trying the rest of a refused word two bytes at a time would make a hole cost a fifth more.
  end = if start < @narrow_until { start + 1 } else { stretch.end }
  @read(edit link, [Stretch { start, end, kind: stretch.kind }])
}

// Reads these stretches as one batch, and adds as much of them as that gets through.
fn Survey.read(edit self, edit link: Link, stretches: [Stretch]) fails CutShort {
  proved require @keeps_rules(link), @is_at(stretches)
  claim @scope == old @scope and @order() == (old self).order()
  claim @keeps_rules(link) and @adds_true_refusals(old self) and link.has_counted_pulses(old link)
  claim if fails cut {
    @may_give(cut)
  } else {
    stretches.size == 0 or @snapshot.end > old @snapshot.end
  }

  claim before batch.run(_, chart, _) { chart == old @scope.chart }

  requests = stretches.map(stretch => stretch.request())
  spec job = @scope.chart.job(requests, link.ledger())
  prove asks_for(job, stretches)
  results = batch.run(edit link, @scope.chart, requests) catch e {
    Halt(halt) = e else panic("every stretch is in range")
    stopped = halt.stopped
    spec done = stopped.finished.size
    spec place = Place { request: done, offset: stopped.address - stretches[done].start }
    proof reading_is_safe(self, job, stretches, place, link.ledger())
    proof filing_keeps_the_bytes(
      job,
      stretches,
      stopped.finished,
      stopped.finished + [stopped.partial],
      done,
    )
    @file(stretches, stopped.finished)
    @snapshot.add(:data, stopped.address, stopped.partial)
    return @go_past(link, requests[stopped.finished.size], halt)
  }

  proof reading_is_safe(self, job, stretches, job.end(), link.ledger())
  proof filing_keeps_the_bytes(job, stretches, results, results, results.size)
  @file(stretches, results)
}

fn Survey.file(edit self, stretches: [Stretch], results: [List<u8>]) {
  proved require @is_at(stretches), results.size <= stretches.size, @order().has_kinds(@snapshot)
  proved require every at, bytes in results { bytes.size == stretches[at].wanted() }
  claim @has_filed(stretches, results, results.size, old self)

  for at, bytes in results {
    invariant @has_filed(stretches, results, at, old self)

    @snapshot.add(stretches[at].kind, stretches[at].end, bytes)
  }
}

// Accounts for the address at which this request has just stopped, or gives up there.
fn Survey.go_past(edit self, link: Link, request: Request, halt: Halt) fails CutShort {
  spec at = old @snapshot.end
  proved require @keeps_rules(link), at < @limit, @scope.planned(at) == :data
  proved require request.fits(), request.address() <= at < request.address() + request.size()
  claim @scope == old @scope and @order() == (old self).order() and @keeps_rules(link)
  claim if fails cut { @may_give(cut) } else { @snapshot.end > at }
  claim every byte: Int {
    if says(@snapshot, byte, :refused) {
      says(old @snapshot, byte, :refused) or (halt.stopped.reason == :fault and byte == at)
    }
  }

  (address, reason) = (u32(@snapshot.end), halt.stopped.reason)
  match reason {
    // The batch has already narrowed the fault down to this byte.
    :fault => {
      @snapshot.add(:refused, Int(address) + 1)
      @narrow_until = max(@narrow_until, request.access_over(address, @scope.chart.layout).end())
    }
    :stalled => {
      @snapshot.add(:stalled, Int(address) + 1)
      @narrow_until = 0
      @stalled_until = @scope.end_of_stall(address, halt.access.width, link.identity.block_size)
    }
    :link_lost | :different_chip => fail CutShort { reason, address, snapshot: @snapshot }
    :uncertain => panic("a snapshot makes no access that has side effects")
  }
}
