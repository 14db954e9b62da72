// Keeps score of how well the wire is working. It sets the clock's speed, and decides when to give
// up.

import ../pins { Pins }
import ./ledger { Ledger }
import ./pace { Pace }
import ./protocol { Command }
import ./trials { Occasion }
import ./wire { Reply, Wire }

pub type Attempts = Int where it >= 1

pub type Line {
  pub readonly wire: Wire,
  pub readonly speed: Pace,
  attempts: Attempts,
  setbacks: Int = 0,      // Since the last progress or WAIT, or since the clock last slowed down.
  is_fresh: Bool = true,  // Whether nothing has had to be retried since the last progress.
  found_ns: Size,         // The best speed that a search has found for this cable.
  is_search_wanted: Bool = false,
  may_search: Bool = true,  // Once for each progress or WAIT, or we'd never give up.
  pub readonly waits: Int = 0,
  pub readonly errors: Int = 0,
}
  claim 0 <= @setbacks < @attempts

  // The wire stays within the clock's limits, even during a trial.
  claim @speed.fastest_ns <= @wire.half_period_ns <= @speed.slowest_ns
  claim every method {
    before Pins.pause(nanoseconds) {
      old @speed.fastest_ns <= nanoseconds <= old @speed.slowest_ns
    }
  }

  claim every method {
    @speed.fastest_ns == old @speed.fastest_ns and @speed.slowest_ns == old @speed.slowest_ns
  }

  claim every method except [note_progress, may_retry] { @is_fresh == old @is_fresh }
  claim every method { wire.are_all_counted(@wire.pulses - old @wire.pulses) }

// How far a line is from giving up. Without progress, this only runs down. A link adds its
// patience.
pub spec data Tries { patience: Int = 0, slower_ns: Int, at_this_speed: Int, is_fresh: Bool }

pub spec fn Line.tries(self) -> Tries {
  claim result.slower_ns >= 0 and result.at_this_speed >= 1

  Tries {
    // A search can win back the clock's whole range.
    slower_ns: @speed.slowest_ns - @speed.half_period_ns + if @may_search { 1 << 30 } else { 0 },
    at_this_speed: @attempts - @setbacks,
    is_fresh: @is_fresh,
  }
}

pub spec fn Tries.are_within(self, before: Tries) -> Bool { self == before or @are_fewer(before) }

pub spec fn Tries.are_fewer(self, before: Tries) -> Bool {
  if @patience != before.patience { return @patience < before.patience }
  @slower_ns < before.slower_ns
    or (@slower_ns == before.slower_ns and @at_this_speed < before.at_this_speed)
}

pub fn Line.new(speed: Pace, attempts: Attempts) -> Line {
  Line { wire: Wire.new(speed.half_period_ns), speed, attempts, found_ns: speed.slowest_ns }
}

pub spec fn Line.ledger(self) -> Ledger { @wire.ledger }

pub fn Line.transfer(
  edit self,
  command: Command,
  word: u32 = 0,
  is_waiting: Bool = false,
) -> Reply {
  proved require @ledger().allows(command)
  claim @ledger() == (old @ledger()).after(command, word, result)
  claim if result is :damaged_word { command.word_from == :chip }
  claim @tries().are_within(old @tries())
  claim result is :damaged_word | :no_answer or @tries() == old @tries()

  @wire.half_period_ns = @speed.half_period_ns
  reply = @wire.transfer(command, word)
  match reply {
    :ok(_) | :fault => @speed.note_clean_transfer()
    :damaged_word | :no_answer => {
      is_poll_lost = is_waiting and (reply == :no_answer or command == :identify)
      if is_poll_lost { @note_lost_poll() } else { @note_error() }
    }
    // Polls get nowhere, so they mustn't make up for errors, or we'd give up before slowing down.
    :wait => @waits += 1
  }

  reply
}

// Resets the line, and returns the chip's identity word if it answers.
pub fn Line.wake(edit self, is_waiting: Bool = false) -> u32? {
  claim @tries().are_within(old @tries()) and (result is none or @tries() == old @tries())
  claim @ledger().has_only_woken(old @ledger())
  claim if result is some(word) { @ledger().is_in_step and @ledger().identity == word }

  @wire.half_period_ns = @speed.half_period_ns
  @wire.reset_line()
  @identify(is_waiting)
}

pub fn Line.identify(edit self, is_waiting: Bool = false) -> u32? {
  proved require @ledger().is_in_step
  claim @tries().are_within(old @tries()) and (result is none or @tries() == old @tries())
  claim if (old @ledger()).is_fresh() { @ledger().has_only_woken(old @ledger()) }
  claim if result is some(word) { @ledger().is_in_step and @ledger().identity == word }

  if @transfer(:identify, 0, is_waiting) is :ok(word) { word } else { none }
}

// Leaves the chip between transfers, since another probe can't know that it isn't. The clock may be
// what went wrong, so that's done at its slowest.
pub fn Line.leave(edit self) {
  claim @ledger() == (old @ledger()).after_line_reset() and @tries() == old @tries()
  claim if old @ledger().is_in_step { Pins.set_clock never called }

  if not @wire.is_in_step {
    @wire.half_period_ns = @speed.slowest_ns
    @wire.reset_line()
  }

  @wire.leave()
}

pub fn Line.note_error(edit self) {
  @errors += 1
  if @speed.note_error(is_stuck: @setbacks >= @attempts / 2) { @setbacks = 0 }
}

// A long enough wait meets any number of errors, and they cost it no time. So they only slow the
// clock once half of the attempts have gone with no poll getting through.
fn Line.note_lost_poll(edit self) {
  @errors += 1
  if @setbacks >= @attempts - @attempts / 2 and @speed.slow_down() { @setbacks = 0 }
}

// A reset spoils a transfer or two, on any cable.
pub fn Line.note_reset(edit self) {
  @speed.excuse_errors()
  @doubt_speed()
}

// Resets and stalls can keep a clock that has sunk from earning its way back. So one that's down by
// more than a step is searched for again, at the next setback.
pub fn Line.doubt_speed(edit self) {
  if @speed.half_period_ns > 2 * @found_ns { @is_search_wanted = true }
}

// The chip was heard, so the link isn't lost.
pub fn Line.note_wait(edit self) {
  @setbacks = 0
  @may_search = true
}

pub fn Line.note_progress(edit self) {
  @setbacks = 0
  @is_fresh = true
  @may_search = true
}

// Counts a setback, unless it would be the last.
pub fn Line.spare_an_attempt(edit self) -> Bool {
  claim if result { @tries().are_fewer(old @tries()) } else { self == old self }

  if @setbacks + 1 == @attempts { return false }
  @setbacks += 1
  true
}

// Counts a setback, and says whether to try again. After a no, the count starts afresh.
pub fn Line.may_retry(edit self) -> Bool {
  claim if result { @tries().are_fewer(old @tries()) and not @tries().is_fresh }

  @is_fresh = false
  if @spare_an_attempt() { return true }
  @setbacks = 0
  false
}

// Slows down until a speed passes its trial, or there's none slower. The chip then needs waking.
pub fn Line.find_speed(edit self, occasion: Occasion = :connecting) {
  claim @ledger().has_only_woken(old @ledger())

  trials.search(edit @wire, edit @speed, occasion)
  @found_ns = min(@found_ns, @speed.half_period_ns)
}

// Slowing down cures a bad cable, but between a watchdog's resets only a faster clock gets through.
pub fn Line.is_search_due(self, is_giving_up: Bool) -> Bool {
  @may_search and (is_giving_up or @is_search_wanted) and @speed.half_period_ns > @speed.fastest_ns
}

// Looks for a speed as connecting does, and takes it up if it's faster. The chip then needs waking.
pub fn Line.search_again(edit self) -> Bool {
  claim @ledger().has_only_woken(old @ledger())
  claim @tries().slower_ns < old @tries().slower_ns or not old @may_search
  claim if @speed.half_period_ns < old @speed.half_period_ns {
    trials.has_just_passed(@speed.half_period_ns)
  }

  @may_search = false
  earlier = copy @speed
  @speed.start_over()
  @find_speed(:recovering)
  is_faster = @speed.half_period_ns < earlier.half_period_ns
  if is_faster { @setbacks = 0 } else { @speed = earlier }

  // The chip had just been heard, so this is now the best that the cable can do.
  if replace(edit @is_search_wanted, false) { @found_ns = @speed.half_period_ns }
  is_faster
}

// Only progress earns a trial. Otherwise the clock could go up and down forever, and since slowing
// down forgives setbacks, we'd never give up.
pub fn Line.is_trial_due(self) -> Bool { @is_fresh and @speed.is_trial_due() }

// Speeds up for as long as the trials pass. The chip then needs waking.
pub fn Line.try_faster(edit self) {
  claim @tries().is_fresh == old @tries().is_fresh
  claim @ledger() == old @ledger() or @ledger().has_only_woken(old @ledger())

  // However many chances it had, a speed is only taken up straight after eight clean rounds.
  claim before Pace.note_trial(pace, has_passed) {
    if has_passed { trials.has_just_passed(pace.faster_ns()) }
  }

  while @speed.is_trial_due() {
    decreases if @speed.is_trial_due() { @speed.half_period_ns } else { 0 }

    @speed.note_trial(trials.try_next_speed(edit @wire, @speed))
  }
}
