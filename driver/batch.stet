// Runs a list of requests as one pipeline.
//
// The chip confirms an access only by accepting the command after it, so the latest access is
// always pending. When something goes wrong, the batch goes back to that one. So an access
// that has side effects never joins the pipeline.

part batch_proof

import ./ledger { Ledger }
import ./link { Link, Trouble }
import ./marks { Marks }
import ./once
import ./plan { Access, Request }
import ./rules { Place }

pub type Reason =
  | fault      // The board refused the access, which changed nothing.
  | stalled    // The access didn't finish in time. It may or may not have happened.
  | uncertain  // An access with side effects may or may not have happened, and wasn't repeated.
  // The chip stopped answering. A write here may have happened, if it had no side effects.
  | link_lost
  | different_chip  // Another kind of chip answers now. Connect again to use it.

// Everything before the address was done, and nothing after its access was written.
pub data Stopped {
  reason: Reason,
  address: u32,
  finished: List<List<u8>>,  // The results of the requests before the one that stopped.
  partial: List<u8>,         // The bytes that it read before it stopped.
}

// Whether the rules were kept up to the address, which is in the request that isn't finished.
pub spec fn Stopped.keeps_rules(self, requests: [Request], now: Ledger, before: Ledger) -> Bool {
  request = requests.get(@finished.size) else return false
  place = Place { request: @finished.size, offset: @address - rules.start_of(request) }
  place.is_inside(requests) and rules.sends_only(requests, place, now, before)
}

Stopped is Shown {
  fn text(self) -> Text {
    what = match @reason {
      :fault => "bus fault"
      :stalled => "the access never finished"
      :uncertain => "can't tell whether the register was accessed"
      :link_lost => "lost contact with the chip"
      :different_chip => "a different chip answered"
    }

    "{what} at 0x{@address.hex(8)}"
  }
}

// A request runs past the last address. Nothing in its batch was sent.
pub data OutOfRange { request: Int }

OutOfRange is Shown {
  fn text(self) -> Text {
    "request {@request} runs past the end of the 32-bit address space"
  }
}

// An access, and the index of the request that it's part of.
data Step { request: Int, access: Access }

type Batch {
  requests: [Request],
  marks: read Marks,
  before: ProofOnly<Ledger>,
  results: List<List<u8>>,
  request: Int = 0,  // The next access is in this request,
  offset: Size = 0,  // and this many bytes into it.
  pending: Step? = none,
  faulted: Step? = none,  // A wide access that's being redone a byte at a time.
}

// Returns the bytes that each request read, which for a write are none.
pub fn run(edit link: Link, marks: Marks, requests: [Request]) -> List<List<u8>>
    fails Stopped | OutOfRange {
  proved require link.awaited() is none
  claim link.awaited() is none

  spec before = old link.ledger()
  claim if succeeds {
    rules.sends_only(requests, rules.end_of(requests), link.ledger(), before)
  }

  claim if fails Stopped(stopped) { stopped.keeps_rules(requests, link.ledger(), before) }
  claim (fails OutOfRange(_))
    == any request in requests { rules.start_of(request) + rules.size_of(request) > 1 << 32 }
  claim if fails OutOfRange(_) { link.ledger() == before }

  // No marked byte is ever sent down the pipeline, where it could be redone.
  claim before Link.start(_, access) {
    every address in access.address..access.end() { not marks.has(address) }
  }

  if requests.find_where(request => not request.fits()) is some(request) {
    fail OutOfRange { request }
  }

  // Another probe may have used the port since our last batch.
  link.forget_address()
  link.note_progress()

  var batch = Batch {
    requests,
    marks,
    before: proof_only(link.ledger()),
    results: List.filled(requests.size, List<u8>()),
  }

  loop {
    invariant batch.requests == requests and batch.marks == marks and batch.before == before
    invariant link.awaited() == batch.pending?.access, batch.keeps_rules(link.ledger())

    spec frontier = batch.frontier()
    step = batch.next_step()
    proof rules.going_on_allows_more(requests, frontier, batch.frontier(), link.ledger(), before)
    if step is none and batch.pending is none { return take batch.results }
    batch.advance(edit link, step) catch Trouble(trouble) { batch.recover(edit link, trouble) }
  }
}

// Moves past any requests that are all sent, and returns the next access, if there is one.
fn Batch.next_step(edit self) -> Step? {
  proved require @is_in_order()
  claim @is_in_order() and (old self).cursor().leads_to(@cursor(), @requests)
  claim self == Batch { ..old self, request: @request, offset: @offset }
  claim if result is some(step) { @is_at(step) } else { @cursor() == rules.end_of(@requests) }

  while @offset == (try @requests.get(@request)).size() {
    invariant @is_in_order() and (old self).cursor().leads_to(@cursor(), @requests)

    @request += 1
    @offset = 0
  }

  widest = if @is_narrowing() { 1 } else { 4 }
  Step { request: @request, access: @requests[@request].access_at(@offset, widest) }
}

fn Batch.is_narrowing(self) -> Bool {
  faulted = @faulted else return false
  faulted.request == @request and @requests[@request].address() + @offset < faulted.access.end()
}

// Either starts the next step, or finishes the pending one.
fn Batch.advance(edit self, edit link: Link, next: Step?) fails Trouble | Stopped {
  proved require link.awaited() == @pending?.access, @keeps_rules(link.ledger())
  proved require if next is some(step) { @is_at(step) }
  claim link.awaited() == if succeeds { @pending?.access } else { none }
  claim @has_the_job_of(old self)
  claim if fails Stopped(stopped) {
    @explains(stopped, link.ledger())
  } else {
    @keeps_rules(link.ledger())
  }

  claim if fails Trouble(_) { @frontier().is_inside(@requests) }

  // No marked byte is ever sent down the pipeline, where it could be redone.
  claim before Link.start(_, access) {
    every address in access.address..access.end() { not (old @marks).has(address) }
  }

  step = next else return @finish_pending(edit link)
  if link.line.is_trial_due() {
    @finish_pending(edit link)
    link.try_faster()
  }

  if @marks.touches(step.access.address, step.access.end()) {
    @finish_pending(edit link)
    @perform_once(edit link, step)
  } else if @can_overlap(step.access) {
    @start(edit link, step)
  } else {
    @finish_pending(edit link)
  }
}

fn Batch.start(edit self, edit link: Link, step: Step) fails Trouble {
  proved require link.awaited() == @pending?.access, @keeps_rules(link.ledger())
  proved require @is_at(step), is_unmarked(step.access, @marks), @can_overlap(step.access)
  claim link.awaited() == if succeeds { @pending?.access } else { none }
  claim @has_the_job_of(old self) and @keeps_rules(link.ledger())
  claim if fails { self == old self }

  spec (earlier_ledger, frontier, cursor) = (link.ledger(), @frontier(), @cursor())
  previous = link.start(step.access) catch trouble {
    proof rules.sending_keeps_to_the_requests(
      @requests,
      frontier,
      step.access,
      cursor,
      link.ledger(),
      earlier_ledger,
      @before,
    )
    fail trouble
  }

  proof rules.going_on_allows_more(@requests, frontier, cursor, earlier_ledger, @before)
  proof rules.sending_keeps_to_the_requests(
    @requests,
    cursor,
    step.access,
    cursor,
    link.ledger(),
    earlier_ledger,
    @before,
  )
  if @pending is some(earlier) { @confirm(edit link, earlier, previous) }
  @pending = step
  @offset += step.access.width
}

fn Batch.finish_pending(edit self, edit link: Link) fails Trouble {
  proved require link.awaited() == @pending?.access, @keeps_rules(link.ledger())
  claim link.awaited() is none and @keeps_rules(link.ledger())
  claim if succeeds {
    self == Batch { ..old self, results: @results, pending: none }
  } else {
    self == old self and @pending is not none
  }

  step = @pending else return
  word = link.finish()
  proof rules.going_on_allows_more(@requests, @frontier(), @cursor(), link.ledger(), @before)
  @confirm(edit link, step, word)
  @pending = none
}

fn Batch.perform_once(edit self, edit link: Link, step: Step) fails Stopped {
  proved require link.awaited() is none, @pending is none, @keeps_rules(link.ledger()), @is_at(step)
  claim link.awaited() is none and @pending is none and @has_the_job_of(old self)
  claim if fails Stopped(stopped) {
    @explains(stopped, link.ledger())
  } else {
    @keeps_rules(link.ledger())
  }

  spec (earlier_ledger, cursor) = (link.ledger(), @cursor())
  outcome = once.perform(edit link, step.access)
  proof rules.sending_keeps_to_the_requests(
    @requests,
    cursor,
    step.access,
    cursor,
    link.ledger(),
    earlier_ledger,
    @before,
  )
  proof rules.going_on_allows_more(
    @requests,
    cursor,
    cursor.plus(step.access.width),
    link.ledger(),
    @before,
  )
  match outcome {
    :done(word) => @confirm(edit link, step, word)
    :not_reached => fail @stop(:link_lost)
    :different_chip => fail @stop(:different_chip)
    :fault => fail @stop(:fault)
    :stalled => fail @stop(:stalled)
    :uncertain => fail @stop(:uncertain)
  }

  @offset += step.access.width
}

// A store doesn't bring back a pending load's result. And if that load were redone after the store,
// it could see the new bytes.
fn Batch.can_overlap(self, access: Access) -> Bool {
  pending = @pending else return true
  access.value is none or pending.access.value is not none
}

fn Batch.confirm(edit self, edit link: Link, step: Step, word: u32) {
  link.note_progress()
  if step.access.value is none {
    @results[step.request].extend(word.le_bytes()[..step.access.width])
  }
}

// Goes back to the first access that isn't confirmed, or stops the batch there.
fn Batch.recover(edit self, edit link: Link, trouble: Trouble) fails Stopped {
  proved require @keeps_rules(link.ledger()), @frontier().is_inside(@requests)
  claim link.ledger() == old link.ledger() and link.awaited() == (old link).awaited()
  claim @has_the_job_of(old self) and @pending is none
  claim if fails Stopped(stopped) {
    @explains(stopped, link.ledger())
  } else {
    @keeps_rules(link.ledger())
  }

  if @pending.take() is some(step) {
    @request = step.request
    @offset = Size(Int(step.access.address) - @requests[step.request].address())
    if trouble is :stalled { fail @stop(:stalled) }
    if trouble is :refused(status) and status.has_bus_fault {
      if step.access.width == 1 { fail @stop(:fault) }

      // Some of its bytes may be good, and the caller is owed the first bad one.
      @faulted = step
      return
    }
  }

  // With nothing pending, a fault or a stall is left over from an access that we'd given up on.
  if trouble is :different_chip { fail @stop(:different_chip) }
  if not link.may_retry() { fail @stop(:link_lost) }
}

fn Batch.stop(edit self, reason: Reason) -> Stopped {
  var finished = replace(edit @results, [])
  finished.truncate(@request + 1)
  partial = finished.pop() else panic("a batch only stops inside a request")
  Stopped { reason, address: u32(@requests[@request].address() + @offset), finished, partial }
}
