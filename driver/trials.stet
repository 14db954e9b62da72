// Tries clock speeds out on the wire. The chip needs waking after any trial.

import ../pins { Pins }
import ./pace { Pace }
import ./wire { Wire }

// A speed is tried out by waking the chip and asking for its identity this many times.
const trial_rounds = 8

// Where 1 bit in 500 is wrong, a good speed passes with about one chance in six.
const chances_through_noise = 16

// Why a search is being made.
pub type Occasion = connecting | recovering

// Slows down until a speed passes its trial, or there's none slower.
pub fn search(edit wire: Wire, edit speed: Pace, occasion: Occasion) {
  claim wire.ledger.has_only_woken(old wire.ledger)
  claim has_counted_pulses(wire, old wire)
  claim speed.half_period_ns == speed.slowest_ns or has_just_passed(speed.half_period_ns)
  claim speed.has_limits_of(old speed) and speed.allows(wire.half_period_ns)
  claim before Pins.pause(nanoseconds) { (old speed).allows(nanoseconds) }

  var chances = 1
  loop {
    decreases speed.slowest_ns - speed.half_period_ns

    var rounds = trial(edit wire, speed.half_period_ns, speed.slowest_ns, chances)

    // A watchdog spoils a slower trial more surely, so a speed that nearly worked is tried again.
    if occasion == :recovering and chances == 1 and 0 < rounds < trial_rounds {
      rounds = trial(edit wire, speed.half_period_ns, speed.slowest_ns, chances_through_noise)
    }

    if rounds == trial_rounds or not speed.slow_down() { break }

    // That speed nearly worked, so if a slower one fails too, it's likely to be from noise.
    if rounds > 0 { chances = chances_through_noise }
  }
}

// Tries the speed that's one step faster, and returns true if it passes.
pub fn try_next_speed(edit wire: Wire, speed: Pace) -> Bool {
  claim wire.ledger.has_only_woken(old wire.ledger)
  claim has_counted_pulses(wire, old wire)
  claim if result { has_just_passed(speed.faster_ns()) }
  claim speed.allows(wire.half_period_ns)
  claim before Pins.pause(nanoseconds) { speed.allows(nanoseconds) }

  trial(edit wire, speed.faster_ns(), speed.half_period_ns, speed.chances()) == trial_rounds
}

spec fn has_counted_pulses(now: Wire, before: Wire) -> Bool {
  wire.are_all_counted(now.pulses - before.pulses)
}

// Whether the latest chance at this speed had eight clean rounds.
pub spec fn has_just_passed(half_period_ns: Size) -> Bool {
  last clean_rounds(_, half_period_ns, _) returned 8
}

// Returns the most clean rounds in a row from any of its chances. It passes if that's all of them.
fn trial(edit wire: Wire, trial_ns: Size, trusted_ns: Size, chances: Int) -> Int {
  proved require trial_ns <= trusted_ns
  claim wire.ledger.has_only_woken(old wire.ledger)
  claim has_counted_pulses(wire, old wire)
  claim before Pins.pause(nanoseconds) { trial_ns <= nanoseconds <= trusted_ns }

  var most = clean_rounds(edit wire, trial_ns, trusted_ns)
  for _ in 1..chances {
    if most == trial_rounds { break }
    most = max(most, clean_rounds(edit wire, trial_ns, trusted_ns))
  }

  most
}

// A clock that's too fast can turn any bits into a read. So the chip is only open to an access at
// the trusted speed. At the other, it's asleep, or answering, or will take nothing but `identify`.
fn clean_rounds(edit wire: Wire, trial_ns: Size, trusted_ns: Size) -> Int {
  proved require trial_ns <= trusted_ns
  claim before Wire.transfer(used, command, _) {
    command == :identify and used.half_period_ns == trial_ns
  }

  claim if result == 8 {
    Wire.transfer.calls.size == 8
      and every Wire.transfer(_, _, _) returned reply { reply is :ok(_) }
  }

  claim wire.ledger.has_only_woken(old wire.ledger)
  claim has_counted_pulses(wire, old wire)
  claim before Pins.pause(nanoseconds) { trial_ns <= nanoseconds <= trusted_ns }

  wire.half_period_ns = trusted_ns
  wire.reset_line()
  wire.half_period_ns = trial_ns
  for round in 0..trial_rounds {
    wire.restart(trusted_ns)
    if wire.transfer(:identify) is not :ok(_) { return round }
  }

  trial_rounds
}
