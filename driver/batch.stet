// Runs a list of requests as one pipeline.
//
// The chip confirms an access only by accepting the command after it, so the latest access is
// always pending. When something goes wrong, the batch goes back to that one. So an access
// that has side effects never joins the pipeline.

import ./link { Link, Trouble }
import ./marks { Marks }
import ./once
import ./plan { Access, Request }

pub type Reason =
  | fault      // The board refused the access, which changed nothing.
  | stalled    // The access didn't finish in time. It may or may not have happened.
  | uncertain  // An access with side effects may or may not have happened, and wasn't repeated.
  // The chip stopped answering. A write here may have happened, if it had no side effects.
  | link_lost
  | different_chip  // Another kind of chip answers now. Connect again to use it.

// Everything before the address was done, and nothing after its access was written.
pub data Stopped {
  reason: Reason,
  address: u32,
  finished: List<List<u8>>,  // The results of the requests before the one that stopped.
  partial: List<u8>,         // The bytes that it read before it stopped.
}

Stopped is Shown {
  fn text(self) -> Text {
    what = match @reason {
      :fault => "bus fault"
      :stalled => "the access never finished"
      :uncertain => "can't tell whether the register was accessed"
      :link_lost => "lost contact with the chip"
      :different_chip => "a different chip answered"
    }

    "{what} at 0x{@address.hex(8)}"
  }
}

// A request runs past the last address. Nothing in its batch was sent.
pub data OutOfRange { request: Int }

OutOfRange is Shown {
  fn text(self) -> Text {
    "request {@request} runs past the end of the 32-bit address space"
  }
}

// An access, and the index of the request that it's part of.
data Step { request: Int, access: Access }

type Batch {
  requests: [Request],
  marks: read Marks,
  results: List<List<u8>>,
  request: Int = 0,  // The next access is in this request,
  offset: Size = 0,  // and this many bytes into it.
  pending: Step? = none,
  faulted: Step? = none,  // A wide access that's being redone a byte at a time.
}

// Returns the bytes that each request read, which for a write are none.
pub fn run(edit link: Link, marks: Marks, requests: [Request]) -> List<List<u8>>
    fails Stopped | OutOfRange {
  proved require link.awaited() is none
  claim link.awaited() is none

  // No marked byte is ever sent down the pipeline, where it could be redone.
  claim before Link.start(_, access) {
    every address in access.address..access.end() { not marks.has(address) }
  }

  if requests.find_where(request => not request.fits()) is some(request) {
    fail OutOfRange { request }
  }

  // Another probe may have used the port since our last batch.
  link.forget_address()
  link.note_progress()

  var batch = Batch { requests, marks, results: List.filled(requests.size, List<u8>()) }
  loop {
    invariant link.awaited() == batch.pending?.access

    step = batch.next_step()
    if step is none and batch.pending is none { return take batch.results }
    batch.advance(edit link, step) catch Trouble(trouble) { batch.recover(edit link, trouble) }
  }
}

// Moves past any requests that are all sent, and returns the next access, if there is one.
fn Batch.next_step(edit self) -> Step? {
  while @offset == (try @requests.get(@request)).size() {
    @request += 1
    @offset = 0
  }

  widest = if @is_narrowing() { 1 } else { 4 }
  Step { request: @request, access: @requests[@request].access_at(@offset, widest) }
}

fn Batch.is_narrowing(self) -> Bool {
  faulted = @faulted else return false
  faulted.request == @request and @requests[@request].address() + @offset < faulted.access.end()
}

// Either starts the next step, or finishes the pending one.
fn Batch.advance(edit self, edit link: Link, next: Step?) fails Trouble | Stopped {
  proved require link.awaited() == @pending?.access
  claim link.awaited() == if succeeds { @pending?.access } else { none }

  // No marked byte is ever sent down the pipeline, where it could be redone.
  claim before Link.start(_, access) {
    every address in access.address..access.end() { not (old @marks).has(address) }
  }

  step = next else return @finish_pending(edit link)
  if link.line.is_trial_due() {
    @finish_pending(edit link)
    link.try_faster()
  }

  if @marks.touches(step.access.address, step.access.end()) {
    @finish_pending(edit link)
    @perform_once(edit link, step)
  } else if @can_overlap(step.access) {
    previous = link.start(step.access)
    if @pending is some(earlier) { @confirm(edit link, earlier, previous) }
    @pending = step
    @offset += step.access.width
  } else {
    @finish_pending(edit link)
  }
}

fn Batch.finish_pending(edit self, edit link: Link) fails Trouble {
  step = @pending else return
  word = link.finish()
  @confirm(edit link, step, word)
  @pending = none
}

fn Batch.perform_once(edit self, edit link: Link, step: Step) fails Stopped {
  proved require link.awaited() is none

  match once.perform(edit link, step.access) {
    :done(word) => @confirm(edit link, step, word)
    :not_reached => fail @stop(:link_lost)
    :different_chip => fail @stop(:different_chip)
    :fault => fail @stop(:fault)
    :stalled => fail @stop(:stalled)
    :uncertain => fail @stop(:uncertain)
  }

  @offset += step.access.width
}

// A store doesn't bring back a pending load's result. And if that load were redone after the store,
// it could see the new bytes.
fn Batch.can_overlap(self, access: Access) -> Bool {
  pending = @pending else return true
  access.value is none or pending.access.value is not none
}

fn Batch.confirm(edit self, edit link: Link, step: Step, word: u32) {
  link.note_progress()
  if step.access.value is none {
    @results[step.request].extend(word.le_bytes()[..step.access.width])
  }
}

// Goes back to the first access that isn't confirmed, or stops the batch there.
fn Batch.recover(edit self, edit link: Link, trouble: Trouble) fails Stopped {
  if @pending.take() is some(step) {
    @request = step.request
    @offset = Size(Int(step.access.address) - @requests[step.request].address())
    if trouble is :stalled { fail @stop(:stalled) }
    if trouble is :refused(status) and status.has_bus_fault {
      if step.access.width == 1 { fail @stop(:fault) }

      // Some of its bytes may be good, and the caller is owed the first bad one.
      @faulted = step
      return
    }
  }

  // With nothing pending, a fault or a stall is left over from an access that we'd given up on.
  if trouble is :different_chip { fail @stop(:different_chip) }
  if not link.may_retry() { fail @stop(:link_lost) }
}

fn Batch.stop(edit self, reason: Reason) -> Stopped {
  var finished = replace(edit @results, [])
  finished.truncate(@request + 1)
  partial = finished.pop() else panic("a batch only stops inside a request")
  Stopped { reason, address: u32(@requests[@request].address() + @offset), finished, partial }
}
