// Runs a list of requests as one pipeline.
//
// The chip confirms an access only by accepting the command after it, so the latest access is
// always pending. When something goes wrong, the batch goes back to that one. So an access
// that has side effects never joins the pipeline.

part batch_proof

import ../pins { Pins }
import ./chart { Chart }
import ./ledger { Ledger }
import ./link { Link, Trouble }
import ./once
import ./plan { Access, Request }
import ./rules { Job, Place }
import ./wire { Wire }

pub type Reason =
  | fault  // The board refused the access, which changed nothing.
  // The access didn't finish in time, or has no side effects and resets never let it finish. It may
  // or may not have happened.
  | stalled
  | uncertain  // An access with side effects may or may not have happened, and wasn't repeated.
  // The chip stopped answering. A write here may have happened, if it had no side effects.
  | link_lost
  | different_chip  // Another kind of chip answers now. Connect again to use it.

// Everything before the address was done, and nothing after its access was written.
pub data Stopped {
  reason: Reason,
  address: u32,
  finished: List<List<u8>>,  // The results of the requests before the one that stopped.
  partial: List<u8>,         // The bytes that it read before it stopped.
}

Stopped is Shown {
  fn text(self) -> Text { "{@reason.description()} at 0x{@address.hex(8)}" }
}

internal fn Reason.description(self) -> Str {
  match self {
    :fault => "bus fault"
    :stalled => "the access never finished"
    :uncertain => "can't tell whether the register was accessed"
    :link_lost => "lost contact with the chip"
    :different_chip => "a different chip answered"
  }
}

// How a batch stopped, with the access that it had got to.
pub data Halt { stopped: Stopped, access: Access }

// A request runs past the last address. Nothing in its batch was sent.
pub data OutOfRange { request: Int }

OutOfRange is Shown {
  fn text(self) -> Text {
    "request {@request} runs past the end of the 32-bit address space"
  }
}

// An access, and the index of the request that it's part of.
data Step { request: Int, access: Access }

type Batch {
  requests: [Request],
  chart: read Chart,
  before: ProofOnly<Ledger>,  // As it was when the batch began.
  results: List<List<u8>>,
  request: Int = 0,  // The next access is in this request,
  offset: Size = 0,  // and this many bytes into it.
  pending: Step? = none,
  faulted: Step? = none,  // A wide access that's being redone a byte at a time.
}

// Returns the bytes that each request read, which for a write are none.
pub fn run(edit link: Link, chart: Chart, requests: [Request]) -> List<List<u8>>
    fails Halt | OutOfRange {
  proved require link.awaited() is none
  claim link.awaited() is none

  spec job = chart.job(requests, old link.ledger())
  claim if succeeds { job.is_done(result, link.ledger()) }
  claim if fails Halt(halt) { job.has_stopped(halt.stopped, link.ledger()) }
  claim (fails OutOfRange(_)) == not job.is_in_range()
  claim if fails OutOfRange(_) { link.ledger() == job.before and Pins.set_clock never called }

  // The pins move only in ways that the ledger is told of.
  claim never uses Pins except [Wire.transfer, Wire.reset_line, Wire.restart, Pins.pause]
  claim link.has_counted_pulses(old link)

  // No marked byte is ever sent down the pipeline, where it could be redone.
  claim before Link.start(_, access) {
    every address in access.address..access.end() { not chart.marks.has(address) }
  }

  if requests.find_where(request => not request.fits()) is some(request) {
    fail OutOfRange { request }
  }

  link.note_progress()

  var batch = Batch {
    requests,
    chart,
    before: proof_only(link.ledger()),
    results: List.filled(requests.size, List<u8>()),
  }

  loop {
    invariant batch.job() == job and batch.is_running(link)

    // Each round confirms some bytes, uses up a chance or a try, or starts an access.
    decreases (
      batch.requests_left(),
      batch.bytes_left(),
      batch.phase(link),
      link.tries().patience,
      link.tries().searches,
      link.tries().slower_ns,
      link.tries().attempts,
      Int(batch.pending is none),
    )

    spec earlier = batch
    step = batch.next_step()
    proof skipping_keeps_the_rules(earlier, batch, link)
    if step is none and batch.pending is none { return take batch.results }
    batch.advance(edit link, step) catch Trouble(trouble) { batch.recover(edit link, trouble) }
  }
}

// Moves past any requests that are all sent, and returns the next access, if there is one.
fn Batch.next_step(edit self) -> Step? {
  proved require @is_in_order()
  claim @is_in_order() and @job().leads((old self).cursor(), @cursor())
  claim self == Batch { ..old self, request: @request, offset: @offset }
  claim if result is some(step) {
    @is_at(step) and @is_narrow_enough(step)
  } else {
    @cursor() == @job().end()
  }

  while @offset == (try @requests.get(@request)).size() {
    @request += 1
    @offset = 0
  }

  Step { request: @request, access: @access_at_cursor() }
}

fn Batch.access_at_cursor(self) -> Access {
  proved require @is_in_order(), @job().has_byte_at(@cursor())

  widest = if @is_narrowing() { 1 } else { 4 }
  @requests[@request].access_at(@offset, widest, @chart.layout)
}

fn Batch.is_narrowing(self) -> Bool {
  require 0 <= @request < @requests.size

  faulted = @faulted else return false
  faulted.request == @request and @requests[@request].address() + @offset < faulted.access.end()
}

// Either starts the next step, or finishes the pending one.
fn Batch.advance(edit self, edit link: Link, next: Step?) fails Trouble | Halt {
  proved require @is_running(link)
  proved require if next is some(step) {
    @is_at(step) and @is_narrow_enough(step)
  } else {
    @pending is not none
  }

  claim @job() == (old self).job()
  claim if succeeds { @is_running(link) }
  claim if fails Trouble(trouble) { @can_recover(link, trouble) }
  claim if fails Halt(halt) {
    @job().has_stopped(halt.stopped, link.ledger()) and link.awaited() is none
  }

  // It gets somewhere, or it starts an access, or it leaves `recover` to use up a try.
  claim if succeeds {
    @is_past(old self)
      or ((old @pending) is none
        and @pending is not none
        and @frontier() == (old self).frontier()
        and link.policy.may_speed_up == old link.policy.may_speed_up
        and (link.policy.may_speed_up or link.tries().are_within(old link.tries())))
  }

  claim if fails Trouble(_) {
    @is_past(old self)
      or (self == old self
        and (old link.policy.may_speed_up or link.tries().are_within(old link.tries())))
  }

  claim @faulted == old @faulted

  // No marked byte is ever sent down the pipeline, where it could be redone.
  claim before Link.start(_, access) {
    every address in access.address..access.end() { not (old @chart).marks.has(address) }
  }

  step = next else return @finish_pending(edit link)
  if link.policy.is_trial_due() {
    @finish_pending(edit link)
    spec earlier = link
    link.speed_up()
    proof a_trial_keeps_the_rules(self, earlier, link)
  }

  is_alone = @pending is not none and not link.policy.may_pipeline()
  if @chart.marks.touches(step.access.address, step.access.end()) {
    @finish_pending(edit link)
    @perform_once(edit link, step)
  } else if @can_overlap(step.access) and not is_alone {
    @start(edit link, step)
  } else {
    @finish_pending(edit link)
  }
}

fn Batch.start(edit self, edit link: Link, step: Step) fails Trouble {
  proved require @is_running(link), @is_at(step)
  proved require @job().is_unmarked(step.access), @can_overlap(step.access), @is_narrow_enough(step)
  claim @job() == (old self).job()
  claim if fails trouble { @can_recover(link, trouble) } else { @is_running(link) } by {
    sending_is_safe(old self, step, old link, link)
    the_pipeline_repeats_nothing(old self, step, old link, link)
  }

  // These are for the proof that a batch ends.
  claim @faulted == old @faulted
  claim if succeeds {
    @frontier() == (old self).cursor()
      and (old @pending is not none
        or (@pending == step
          and link.tries().are_within(old link.tries())
          and link.policy.may_speed_up == old link.policy.may_speed_up))
  } else {
    self == old self and link.tries().are_within(old link.tries())
  }

  previous = link.start(step.access)
  if @pending is some(earlier) { @confirm(edit link, earlier, previous) }
  @pending = step
  @offset += step.access.width
}

fn Batch.finish_pending(edit self, edit link: Link) fails Trouble {
  proved require @is_running(link)
  claim self == Batch { ..old self, results: @results, pending: @pending }
  claim if fails or old @pending is none {
    self == old self and link.tries().are_within(old link.tries())
  }

  claim if old @pending is none { succeeds and link == old link }
  claim if fails trouble {
    @can_recover(link, trouble)
  } else {
    @is_running(link) and @pending is none
  } by {
    if old @pending is some(step) { the_pipeline_repeats_nothing(old self, step, old link, link) }
  }

  step = @pending else return
  word = link.finish()
  proof rules.going_on_allows_more(@job(), @frontier(), @cursor(), link.ledger())
  @confirm(edit link, step, word)
  @pending = none
}

fn Batch.perform_once(edit self, edit link: Link, step: Step) fails Halt {
  proved require @is_running(link),
    @pending is none,
    @is_at(step),
    not @job().is_unmarked(step.access)
  claim @job() == (old self).job() and link.awaited() is none
  claim if fails halt {
    @job().has_stopped(halt.stopped, link.ledger())
  } else {
    @is_running(link)
  } by {
    sending_is_safe(old self, step, old link, link)
    one_access_repeats_nothing(old self, step, old link, link)
  }

  claim @faulted == old @faulted and (fails or @is_past(old self))

  match once.perform(edit link, step.access) {
    :done(word) => @confirm(edit link, step, word)
    :not_reached => fail @stop(:link_lost)
    :different_chip => fail @stop(:different_chip)
    :fault => fail @stop(:fault)
    :stalled => fail @stop(:stalled)
    :uncertain => fail @stop(:uncertain)
  }

  @offset += step.access.width
}

// A store doesn't bring back a pending load's result. And if that load were redone after the store,
// it could see the new bytes.
fn Batch.can_overlap(self, access: Access) -> Bool {
  pending = @pending else return true
  access.value is none or pending.access.value is not none
}

fn Batch.confirm(edit self, edit link: Link, step: Step, word: u32) {
  spec job = (old self).job()
  spec place = (old self).place_of(step)
  spec later = if old @pending is none { place.past(step.access) } else { (old self).cursor() }
  proved require @is_in_order(), @pending == step or (@pending is none and @is_at(step))
  proved require job.are_sized_for(place, @results)
  claim link.ledger() == old link.ledger() and link.awaited() == (old link).awaited()
  claim self == Batch { ..old self, results: @results } and @results.size == old @results.size

  // The word is filed under the access that asked for it.
  claim job.are_sized_for(later, @results)
  claim job.bytes_up_to(later, @results)
    == job.bytes_up_to(place, old @results) + ledger.bytes_moved(step.access, word)

  link.note_progress()
  if step.access.value is none {
    @results[step.request].extend(word.le_bytes()[..step.access.width])
  }

  proof rules.filing_a_word_moves_its_bytes(job, place, step.access, word, old @results, @results)
  proof rules.skipping_moves_nothing(job, place.past(step.access), later, @results)
}

// Goes back to the first access that isn't confirmed, or stops the batch there.
fn Batch.recover(edit self, edit link: Link, trouble: Trouble) fails Halt {
  proved require @can_recover(link, trouble)
  claim @job() == (old self).job() and link.awaited() is none
  claim if fails halt { @job().has_stopped(halt.stopped, link.ledger()) } else { @is_running(link) }

  // Going back either uses up a try, or narrows the access, so it can't go on forever.
  claim if succeeds {
    @frontier() == (old self).frontier()
      and @pending is none
      and if @faulted == old @faulted and link.tries().are_fewer(old link.tries()) {
        not link.policy.may_speed_up
      } else {
        @is_narrow_at(@frontier()) and not (old self).is_narrow_at(@frontier())
      }
  }

  spec place = @frontier()
  proof rules.going_on_asks_for_more(
    @job(),
    place,
    Place { ..place, offset: place.offset + 4 },
    link.ledger(),
  )
  if @pending.take() is some(step) {
    @request = step.request
    @offset = Size(Int(step.access.address) - @requests[step.request].address())
    if trouble is :stalled { fail @stop(:stalled) }
    if trouble is :refused(status) and status.has_bus_fault {
      if step.access.width == 1 { fail @stop(:fault) }

      // Some of its bytes may be good, and the caller is owed the first bad one.
      @faulted = step
      return
    }
  }

  // With nothing pending, a fault or a stall is left over from an access that we'd given up on.
  if trouble is :different_chip { fail @stop(:different_chip) }
  if link.recover() == :give_up { fail @stop(:link_lost) }
}

fn Batch.stop(edit self, reason: Reason) -> Halt {
  spec job = (old self).job()
  spec place = (old self).cursor()
  proved require @is_in_order(), job.has_byte_at(place), job.are_sized_for(place, @results)

  spec stopped = result.stopped
  claim @job() == job and stopped.reason == reason and stopped.finished.size == place.request
  claim stopped.address == rules.start_of(job.requests[place.request]) + place.offset
  claim result.access.address == stopped.address

  spec kept = stopped.finished + [stopped.partial]
  claim job.are_sized_for(place, kept)
  claim job.bytes_up_to(place, kept) == job.bytes_up_to(place, old @results)

  access = @access_at_cursor()
  var finished = replace(edit @results, [])
  finished.truncate(@request + 1)
  partial = finished.pop() else panic("a batch only stops inside a request")
  Halt { stopped: Stopped { reason, address: access.address, finished, partial }, access }
}
