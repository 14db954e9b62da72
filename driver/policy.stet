// Decides when the probe retries, waits, changes its speed and gives up. It's told what happens on
// the wire, and touches no pins. pace.stet and patience.stet do its sums for the clock and the
// waits.
//
// - It retries a setback, which is a try that got nowhere, while it has attempts left. They're
//   restored by progress, a WAIT, a slower clock, or a search that finds a faster one.
// - It waits for a busy chip until its patience runs out, and then the access has stalled.
// - It slows down when errors come too often, or when errors that it was putting up with have used
//   half of the attempts.
// - It tries the next faster speed after enough clean transfers, but only straight after progress.
// - It searches all the speeds when the attempts run out, and at the next setback after a reset or
//   a stall has found that the clock has sunk. It gets one search for each progress or WAIT, and
//   none while the clock is at its fastest.
// - It gives up when the attempts have run out and no search finds a faster speed.

import ./pace { Pace }
import ./patience { Patience }
import ./protocol { Status }
import ./wire { Reply }

pub type Attempts = Int where it >= 1

// What to do about a setback.
pub type Remedy =
  | retry
  | search_and_retry
  | search_or_give_up  // Retry only if the search finds a faster speed.
  | give_up

// The shortest half period that a search has found for this cable, unless it's time for another.
type BestSpeed = found(Size) | in_doubt

// How waiting has gone since the last progress.
type Polling =
  | unbroken
  | broken   // A poll was lost, and the chip hasn't answered one since.
  | resumed  // A poll was lost, and the chip was still busy afterward.

pub type Policy {
  pub readonly speed: Pace,
  best_speed: BestSpeed,
  patience: Patience,
  polling: Polling = :unbroken,
  attempts: Attempts,
  setbacks: Int = 0,  // How many of the attempts are gone.
  searches_left: Int where 0 <= it <= 1 = 1,

  // Only progress earns a trial. Otherwise the clock could go up and down forever, and since
  // slowing down restores the attempts, we'd never give up.
  pub readonly may_speed_up: Bool = true,

  pub readonly waits: Int = 0,
  pub readonly errors: Int = 0,
}
  claim 0 <= @setbacks < @attempts
  claim every method { @speed.has_limits_of(old @speed) }
  claim every method except [note_progress, note_setback] { @may_speed_up == old @may_speed_up }

  // Its tries only run down, apart from progress, giving up and a faster clock.
  claim every method except [note_progress, restore_tries, note_setback, note_trial, note_search] {
    @tries().are_within(old @tries())
  }

// How far a policy is from giving up, which is what shows that each call ends. A part may only grow
// when an earlier one shrinks.
pub spec data Tries { patience: Int, searches: Int, slower_ns: Int, attempts: Int }

pub spec fn Policy.tries(self) -> Tries {
  claim result.patience >= 0 and result.searches >= 0
  claim result.slower_ns >= 0 and result.attempts >= 1

  Tries {
    patience: @patience.left(),
    searches: @searches_left,
    slower_ns: @speed.slowest_ns - @speed.half_period_ns,
    attempts: @attempts - @setbacks,
  }
}

pub spec fn Tries.are_within(self, before: Tries) -> Bool { self == before or @are_fewer(before) }

pub spec fn Tries.are_fewer(self, before: Tries) -> Bool {
  if @patience != before.patience { return @patience < before.patience }
  if @searches != before.searches { return @searches < before.searches }
  if @slower_ns != before.slower_ns { return @slower_ns < before.slower_ns }
  @attempts < before.attempts
}

// The speed is the one that connecting found.
pub fn Policy.new(speed: Pace, attempts: Attempts, limit: Duration) -> Policy {
  Policy {
    speed,
    best_speed: :found(speed.half_period_ns),
    patience: Patience.new(limit),
    attempts,
  }
}

pub fn Policy.note_progress(edit self) {
  @restore_tries()
  @patience.note_progress()
  @polling = :unbroken
  @may_speed_up = true
}

fn Policy.restore_tries(edit self) {
  @setbacks = 0
  @searches_left = 1
}

// Counts a setback, and says what to do about it. After the last, the count starts afresh.
pub fn Policy.note_setback(edit self) -> Remedy {
  claim not @may_speed_up and @tries().patience == old @tries().patience
  claim if result is :retry | :search_and_retry { @tries().are_fewer(old @tries()) }
  claim if result is :search_and_retry | :search_or_give_up { @tries().searches == 1 }

  @may_speed_up = false
  has_attempts = @spend_attempt()
  if not has_attempts { @setbacks = 0 }
  can_search = @searches_left > 0 and @speed.half_period_ns > @speed.fastest_ns
  remedy_for(has_attempts, can_search, @best_speed)
}

// Slowing down cures a bad cable, but between a watchdog's resets only a faster clock gets through.
table remedy_for(has_attempts: Bool, can_search: Bool, best_speed: BestSpeed) -> Remedy {
  true  | true  | :in_doubt => :search_and_retry
  true  | _     | _         => :retry
  false | true  | _         => :search_or_give_up
  false | false | _         => :give_up
}

// Counts a setback that calls for no search, and returns true, unless it would be the last.
pub fn Policy.spend_attempt(edit self) -> Bool {
  claim if result { @tries().are_fewer(old @tries()) } else { self == old self }

  if @setbacks + 1 == @attempts { return false }
  @setbacks += 1
  true
}

// The same for a fetch that was lost, which is only worth sending again as the next poll of a wait.
pub fn Policy.spend_attempt_on_poll(edit self) -> Bool {
  claim if result { @tries().are_fewer(old @tries()) } else { self == old self }

  @patience.is_waiting and @spend_attempt()
}

// Takes up the speed that a search found and returns true, if it's faster.
pub fn Policy.note_search(edit self, found: Pace) -> Bool {
  proved require found.has_limits_of(@speed)
  claim @tries().searches == 0 and @tries().patience == old @tries().patience
  claim @speed == if result { found } else { old @speed }
  claim result == (found.half_period_ns < old @speed.half_period_ns)

  @searches_left = 0
  is_faster = found.half_period_ns < @speed.half_period_ns
  if is_faster {
    @speed = found
    @setbacks = 0
  }

  @best_speed = match @best_speed {
    :found(best_ns) => :found(min(best_ns, found.half_period_ns))
    // The chip had just been heard, so this is now the best that the cable can do.
    :in_doubt => :found(@speed.half_period_ns)
  }

  is_faster
}

pub fn Policy.is_trial_due(self) -> Bool { @may_speed_up and @speed.is_trial_due() }

pub fn Policy.note_trial(edit self, has_passed: Bool) { @speed.note_trial(has_passed) }

// The chip has said WAIT. Returns how long to pause, or none if its access has stalled.
pub fn Policy.note_busy(edit self) -> Duration? {
  claim if result is some(pause) {
    1us <= pause <= 100ms and @tries().patience < old @tries().patience
  }

  pause = @patience.spend() else {
    @end_wait(has_finished: false)
    @doubt_speed()
    return none
  }

  // The chip was heard, so the link isn't lost.
  @restore_tries()
  if @polling == :broken { @polling = :resumed }
  pause
}

fn Policy.end_wait(edit self, has_finished: Bool) {
  @patience.end_wait(has_finished)
  if @polling == :broken { @polling = :unbroken }
}

// In the pipeline, the next command is the poll, and losing it means going back. A wait that has
// outlasted one lost poll is sure to lose another, so its access is then finished alone.
pub fn Policy.may_pipeline(self) -> Bool { @polling != :resumed }

// During a wait, a command is a poll. Any answer to it but WAIT ends the wait.
pub fn Policy.note_command(edit self, reply: Reply) {
  if @patience.is_waiting and reply == :no_answer { return @note_lost_poll() }
  @note_transfer(reply)
  if reply is not :wait | :no_answer { @end_wait(has_finished: reply is :ok(_)) }
}

// Waking the chip never ends a wait, but is part of the next poll.
pub fn Policy.note_waking(edit self, reply: Reply) {
  if @patience.is_waiting and reply is :damaged_word | :no_answer { return @note_lost_poll() }
  @note_transfer(reply)
}

// For a transfer that isn't a poll.
pub fn Policy.note_transfer(edit self, reply: Reply) {
  match reply {
    :ok(_) | :fault => @speed.note_clean_transfer()
    :damaged_word | :no_answer => @note_error()
    // Polls get nowhere, so they mustn't make up for errors, or we'd give up before slowing down.
    :wait => @waits += 1
  }
}

// The chip refused a command, and had these flags set.
pub fn Policy.note_refusal(edit self, status: Status) {
  if status.has_parity_error { @note_error() }

  // A reset spoils a transfer or two, on any cable.
  if status.was_reset {
    @speed.excuse_errors()
    @doubt_speed()
  }
}

// Half is rounded down here, so that even a single attempt isn't given up as mere noise.
fn Policy.note_error(edit self) {
  @errors += 1
  if @speed.note_error(is_stuck: @setbacks >= @attempts / 2) { @setbacks = 0 }
}

// A long enough wait meets any number of errors, and they cost it no time. So they only slow the
// clock once half of the attempts have gone with no poll getting through. Half is rounded up here,
// so that one lost poll never slows it, even with a single attempt.
fn Policy.note_lost_poll(edit self) {
  @errors += 1
  if @polling == :unbroken { @polling = :broken }
  if @setbacks >= @attempts.ceil_div(2) and @speed.slow_down() { @setbacks = 0 }
}

// Resets and stalls can keep a clock that has sunk from earning its way back. So one that's down by
// more than a step is searched for again, at the next setback.
fn Policy.doubt_speed(edit self) {
  if @best_speed is :found(best_ns) and @speed.half_period_ns > 2 * best_ns {
    @best_speed = :in_doubt
  }
}
