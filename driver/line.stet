// Runs the wire at the speeds that it's given, and keeps it within the clock's limits.

import ../pins { Pins }
import ./ledger { Ledger }
import ./pace { Pace }
import ./protocol { Command }
import ./trials { Occasion }
import ./wire { Reply, Wire }

pub type Line { pub readonly wire: Wire, pub readonly limits: Pace }
  // The wire stays within the clock's limits, even during a trial.
  claim @limits.allows(@wire.half_period_ns)
  claim every method {
    before Pins.pause(nanoseconds) { (old @limits).allows(nanoseconds) }
  }

  claim every method { @limits == old @limits }
  claim every method { wire.are_all_counted(@wire.pulses - old @wire.pulses) }

pub fn Line.new(limits: Pace) -> Line { Line { wire: Wire.new(limits.half_period_ns), limits } }

pub spec fn Line.ledger(self) -> Ledger { @wire.ledger }

pub fn Line.transfer(edit self, speed: Pace, command: Command, word: u32 = 0) -> Reply {
  proved require speed.has_limits_of(@limits), @ledger().allows(command)
  claim @ledger() == (old @ledger()).after(command, word, result)
  claim if result is :damaged_word { command.word_from == :chip }

  @wire.half_period_ns = speed.half_period_ns
  @wire.transfer(command, word)
}

// Wakes the chip, which then takes nothing but `identify`.
pub fn Line.reset(edit self, speed: Pace) {
  proved require speed.has_limits_of(@limits)
  claim @ledger() == (old @ledger()).after_line_reset()

  @wire.half_period_ns = speed.half_period_ns
  @wire.reset_line()
}

// Leaves the chip between transfers, since another probe can't know that it isn't. The clock may be
// what went wrong, so that's done at its slowest.
pub fn Line.leave(edit self) {
  claim @ledger() == (old @ledger()).after_ending_call()
  claim if old @ledger().is_in_step { Pins.set_clock never called }

  if not @wire.is_in_step {
    @wire.half_period_ns = @limits.slowest_ns
    @wire.reset_line()
  }

  @wire.leave()
}

// Returns the fastest speed that passes its trial, or else the slowest. The chip then needs waking.
pub fn Line.search(edit self, occasion: Occasion) -> Pace {
  claim @ledger().has_only_woken(old @ledger()) and result.has_limits_of(@limits)
  claim result.half_period_ns == result.slowest_ns or trials.has_just_passed(result.half_period_ns)

  var speed = copy @limits
  speed.start_over()
  trials.search(edit @wire, edit speed, occasion)
  speed
}

// Returns true if the speed that's one step faster passes its trial. The chip then needs waking.
pub fn Line.try_next_speed(edit self, speed: Pace) -> Bool {
  proved require speed.has_limits_of(@limits)
  claim @ledger().has_only_woken(old @ledger())
  claim if result { trials.has_just_passed(speed.faster_ns()) }

  trials.try_next_speed(edit @wire, speed)
}
