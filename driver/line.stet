// Keeps score of how well the wire is working, and decides when to give up on it.

import ./protocol { Command }
import ./wire { Reply, Wire }

pub type Attempts = Int where it >= 1

pub type Line {
  pub readonly wire: Wire,
  attempts: Attempts,
  setbacks: Int = 0,  // Since the last progress.
  pub readonly waits: Int = 0,
  pub readonly errors: Int = 0,
}

pub fn Line.new(half_period_ns: Size, attempts: Attempts) -> Line {
  Line { wire: Wire.new(half_period_ns), attempts }
}

pub fn Line.transfer(edit self, command: Command, word: u32 = 0) -> Reply {
  reply = @wire.transfer(command, word)
  if reply is :wait { @waits += 1 }
  if reply is :damaged_word | :no_answer { @note_error() }
  reply
}

// Resets the line, and returns the chip's identity word if it answers.
pub fn Line.wake(edit self) -> u32? {
  @wire.reset_line()
  if @transfer(:identify) is :ok(word) { word } else { none }
}

pub fn Line.note_error(edit self) { @errors += 1 }

pub fn Line.note_progress(edit self) { @setbacks = 0 }

// Counts a setback, and says whether to try again. After a no, the count starts afresh.
pub fn Line.may_retry(edit self) -> Bool {
  @setbacks += 1
  if @setbacks < @attempts { return true }
  @setbacks = 0
  false
}
