// A board whose mishaps come by the time, and not by the pulse.

import ../board { Board, Cable }
import ../pins { Pins }

pub type Event =
  | watchdog(Duration)  // The chip is reset, and again after each such period.
  | new_cable(Cable)

pub data TimedBoard { target: Board, event: Event, due: Duration? }

pub fn with_watchdog(take target: Board, period: Duration) -> TimedBoard {
  TimedBoard { target, event: :watchdog(period), due: 0s }
}

pub fn with_new_cable(take target: Board, cable: Cable, due: Duration) -> TimedBoard {
  TimedBoard { target, event: :new_cable(cable), due }
}

pub TimedBoard is Pins {
  fn set_clock(edit self, is_high: Bool) {
    with Pins = edit @target { Pins.set_clock(is_high) }
  }

  fn drive_data(edit self, is_high: Bool) {
    with Pins = edit @target { Pins.drive_data(is_high) }
  }

  fn release_data(edit self) {
    with Pins = edit @target { Pins.release_data() }
  }

  fn read_data(edit self) -> Bool {
    with Pins = edit @target { Pins.read_data() }
  }

  fn pause(edit self, nanoseconds: Size) {
    with Pins = edit @target { Pins.pause(nanoseconds) }
    if @due is some(due) and @target.elapsed() >= due { @happen() }
  }
}

fn TimedBoard.happen(edit self) {
  match @event {
    :watchdog(period) => {
      @target.schedule(:reset)
      @due = @target.elapsed() + period
    }
    :new_cable(cable) => {
      @target.set_cable(cable)
      @due = none
    }
  }
}
