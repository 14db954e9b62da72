import ../board { Board, Device }
import ../pins { Pins }
import ../tests/timing { line_reset_pulses }

with Pins = Board.new([Device { name: "fifo", kind: :fifo, start: 0, size: 4 }])

// The chip is awake, and would accept an access.
fn awake_line(speed: Pace) -> Line {
  var line = Line.new(speed)
  line.reset(speed)
  expect line.transfer(speed, :identify) is :ok(_) and line.transfer(speed, :clear) is :ok(_)
  line
}

// The worst that a cable can do to a clock that's too fast for it. Eight of the pulses that are
// shorter than it can carry spell a command, and it leaves the others alone.
type Forger {
  settle_ns: Size,
  command: Command,
  start: Int,  // How many fast pulses come before the command.
  fast_pulses: Int = 0,
  is_clock_high: Bool = true,
  output: Bool? = none,
}

Forger is Pins {
  fn set_clock(edit self, is_high: Bool) {
    @is_clock_high = is_high
    Pins.set_clock(is_high)
    if @output is some(level) { Pins.drive_data(level) } else { Pins.release_data() }
  }

  fn drive_data(edit self, is_high: Bool) {
    @output = is_high
    Pins.drive_data(is_high)
  }

  fn release_data(edit self) {
    @output = none
    Pins.release_data()
  }

  fn pause(edit self, nanoseconds: Size) {
    if not @is_clock_high and nanoseconds < @settle_ns {
      bit = @fast_pulses - @start
      if 0 <= bit < 8 { Pins.drive_data(((@command.bits >> bit) & 1) == 1) }
      @fast_pulses += 1
    }

    Pins.pause(nanoseconds)
  }

  forward read_data
}

// More pulses than a trial makes at the speed that it's trying.
const trial_pulses = 1000

test "no trial reaches the bus, wherever a clock that's too fast spells a read" {
  // A trial of 10 MHz is due.
  var speed = Pace.new(10_000_000, 5_000_000)
  _ = speed.slow_down()
  for _ in 0..128 { speed.note_clean_transfer() }
  var line = awake_line(speed)
  Pins.start_log()

  var cable = Forger { settle_ns: 100, command: :read8, start: each(0..trial_pulses) }
  var fresh = Line.new(speed)
  is_connecting = each(true, false)
  with Pins = edit cable {
    if is_connecting { _ = fresh.search(:connecting) } else { _ = line.try_next_speed(speed) }
  }

  expect Pins.log() == []
  expect 0 < cable.fast_pulses <= trial_pulses
}

test "a trial's second chance doesn't reach the bus, whatever spoiled its first" {
  // Three bursts of errors earn five chances. The flip spoils one, and the cable two at most.
  var speed = Pace.new(10_000_000, 5_000_000)
  _ = speed.slow_down()
  for _ in 0..3 {
    _ = speed.note_error()
    for _ in 0..43 { speed.note_clean_transfer() }
  }

  var line = awake_line(speed)
  Pins.start_log()

  // The flip is in the first round's ones, its command, its answer or its word.
  Pins.schedule(:flip, Size(line_reset_pulses + each(30, 60, 68, 90)))
  var cable = Forger { settle_ns: 100, command: :read8, start: each(0..250) }
  speed.note_trial(with Pins = edit cable { line.try_next_speed(speed) })
  expect Pins.log() == [] and speed.hertz() == 10_000_000
}
