// Works out, for the policy, how fast the clock runs. Each step halves or doubles it.
//
// Errors slow the clock, and the slower speed then shows whether that helped. Errors that go on
// there are noise, which no speed cures. They make it easier to go back up, and to stay there for a
// while.

pub type Hertz = Int where 1 <= it <= 500_000_000
type HalfPeriod = Int where 1 <= it <= 500_000_000

// An error adds this much strain, and a clean transfer takes away 1. So the clock slows down when
// more than about one transfer in 16 is bad, but never for one or two stray errors.
const strain_per_error = 16
const most_strain = 2 * strain_per_error

// During a grace, an error adds less, so it takes about one bad transfer in 5.
const strain_per_excused_error = 4

// This many errors with nothing between them are a speed that doesn't work, and not noise.
const dead_run = 3

// How many clean transfers it takes to earn a trial of a faster clock.
const first_interval = 128
const longest_interval = 65_536

// Noise is measured by counting bursts of errors, over the 128 clean transfers before a trial. More
// than this many would make a trial too easy for a speed that the cable can't carry.
const most_bursts = 32

pub type Pace {
  pub readonly fastest_ns: HalfPeriod,
  pub readonly slowest_ns: HalfPeriod,
  pub readonly half_period_ns: HalfPeriod,
  strain: Int = 0,
  interval: Int = first_interval,
  until_trial: Int = first_interval,
  errors_in_a_row: Int where 0 <= it <= dead_run = 0,
  bursts: Int where 0 <= it <= most_bursts = 0,
  grace: Int = 0,  // For this many more clean transfers, errors are put down to noise.
}
  claim @fastest_ns <= @half_period_ns <= @slowest_ns
  claim 0 < @interval <= longest_interval and 0 <= @strain <= most_strain
  claim every method { @has_limits_of(old self) }

pub spec fn Pace.has_limits_of(self, other: Pace) -> Bool {
  @fastest_ns == other.fastest_ns and @slowest_ns == other.slowest_ns
}

pub spec fn Pace.allows(self, half_period_ns: Int) -> Bool {
  @fastest_ns <= half_period_ns <= @slowest_ns
}

// If the limits cross, the clock stays at `fastest`, since going too fast is what does harm.
pub fn Pace.new(fastest: Hertz, slowest: Hertz) -> Pace {
  // A period takes at least 1/fastest of a second.
  claim 2 * result.fastest_ns * fastest >= 1_000_000_000
  claim if slowest <= fastest and result.slowest_ns > result.fastest_ns {
    2 * result.slowest_ns * slowest <= 1_000_000_000
  }

  fastest_ns = 500_000_000.ceil_div(fastest)
  slowest_ns = max(500_000_000 / slowest, fastest_ns)
  Pace { fastest_ns, slowest_ns, half_period_ns: fastest_ns }
}

pub fn Pace.start_over(edit self) {
  self = Pace { fastest_ns: @fastest_ns, slowest_ns: @slowest_ns, half_period_ns: @fastest_ns }
}

pub fn Pace.hertz(self) -> Int { 500_000_000 / @half_period_ns }

pub fn Pace.note_clean_transfer(edit self) {
  if @strain > 0 { @strain -= 1 }
  if @until_trial > 0 { @until_trial -= 1 }
  if @grace > 0 { @grace -= 1 }
  @errors_in_a_row = 0
}

// Returns true if this error slowed the clock. A grace doesn't hold up a line that's stuck, which
// would give up without having tried a slower clock.
pub fn Pace.note_error(edit self, is_stuck: Bool = false) -> Bool {
  if @errors_in_a_row == 0 and @until_trial <= first_interval {
    @bursts = min(@bursts + 1, most_bursts)
  }

  @errors_in_a_row = min(@errors_in_a_row + 1, dead_run)
  @strain += if @grace > 0 { strain_per_excused_error } else { strain_per_error }
  if @strain <= most_strain and not (is_stuck and @grace > 0) { return false }
  @strain = 0
  if not @slow_down() { return false }

  // Scattered errors may be noise, so the new speed is kept for long enough to measure that.
  if @errors_in_a_row < dead_run { @grace = first_interval }
  true
}

// The errors so far weren't the cable's fault.
pub fn Pace.excuse_errors(edit self) { @strain = 0 }

// Returns false if the clock is already at its slowest.
pub fn Pace.slow_down(edit self) -> Bool {
  claim result == (@half_period_ns > old @half_period_ns)
  claim result == (old @half_period_ns < @slowest_ns)

  if @half_period_ns == @slowest_ns { return false }
  @half_period_ns = min(2 * @half_period_ns, @slowest_ns)
  @interval = first_interval
  @until_trial = first_interval
  @bursts = 0
  @grace = 0
  true
}

pub fn Pace.is_trial_due(self) -> Bool { @until_trial == 0 and @half_period_ns > @fastest_ns }

// The half period that's one step faster.
pub fn Pace.faster_ns(self) -> HalfPeriod { max(@half_period_ns / 2, @fastest_ns) }

// How many chances the next trial gets. Noise spoils most of them, even at a speed that's good.
pub fn Pace.chances(self) -> Int { 1 + 2 * @noise() }

// One burst proves nothing, since the chip may report an error after it has slowed the clock.
fn Pace.noise(self) -> Int { max(@bursts - 1, 0) }

// After a pass, the next trial is due at once. After a failure, it waits twice as long as this one.
pub fn Pace.note_trial(edit self, has_passed: Bool) {
  if has_passed {
    @half_period_ns = @faster_ns()
    @grace = @noise() * first_interval
  } else {
    @interval = min(2 * @interval, longest_interval)
    @until_trial = @interval
    @bursts = 0
  }
}
