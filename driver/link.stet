// Sends commands to one chip. It waits while the chip is busy, wakes it when it has lost step, and
// keeps track of its address register.

import ../pins { Pins }
import ./line { Line }
import ./plan { Access }
import ./protocol { Command, Identity, Status }
import ./wire { Reply, Wire }

// Why a command didn't go through.
pub type Trouble =
  | noise            // A transfer was damaged or unanswered, so the command may have been accepted.
  | refused(Status)  // The chip had these flags set, and ignored the command.
  | stalled          // The chip stayed busy for too long, and was told to abandon its access.
  | different_chip   // The probe has been moved to another kind of board.

pub type ConnectError = no_answer | unknown_chip(u32)

ConnectError is Shown {
  fn text(self) -> Text {
    match self {
      :no_answer => "no chip answers: check the cable and the board's power"
      :unknown_chip(word) => "the chip identifies itself as 0x{word.hex(8)}, which isn't supported"
    }
  }
}

// The shortest pause after a WAIT.
const first_pause = 1us

// The longest single pause, so that a long wait doesn't run far past the end of its access.
const longest_pause = 100ms

pub type Link {
  pub line: Line,
  pub readonly identity: Identity,
  patience: Duration,
  is_in_step: Bool = true,         // Whether the chip agrees with us on where a transfer starts.
  address: u32? = none,            // What the chip's address register will hold, if we know.
  last_wait: Duration = 0s,        // How long we paused for the last time that the chip was busy.
  is_reset_counted: Bool = false,  // The flag may take several tries to clear.
  pub readonly resets: Int = 0,
}

pub fn Link.open(take line: Line, patience: Duration) -> Link {
  line.find_speed()
  loop {
    if line.wake() is some(word) {
      identity = protocol.parse_identity(word) else fail ConnectError.unknown_chip(word)
      if line.transfer(:clear) is :ok(_) {
        line.note_progress()
        return Link { line, identity, patience }
      }
    }

    if not line.may_retry() { fail ConnectError.no_answer }
  }
}

pub fn Link.locate_table(edit self) -> u32 { @request(:locate_table) }

// No access may be pending.
pub fn Link.try_faster(edit self) {
  @line.try_faster()
  @is_in_step = false
  @address = none
}

pub fn Link.forget_address(edit self) { @address = none }

pub fn Link.set_address(edit self, address: u32) {
  _ = @request(:set_address, address)
  @address = address
}

// Starts an access, which also shows that the one before it succeeded. For a load, it returns the
// result of the load before it.
pub fn Link.start(edit self, access: Access) -> u32 {
  if @address != access.address { @set_address(access.address) }
  previous = @request(access.command(), access.value else 0)
  @address = access.address_after(@identity.block_size)
  previous
}

// Sends an access's command exactly once, straight after its address. Returns true if the chip was
// heard to accept it. Otherwise it still may have.
pub fn Link.send_once(edit self, access: Access) -> Bool {
  claim Wire.transfer.calls.size == 1

  @address = none
  @transfer(access.command(), access.value else 0) is :ok(_) | :damaged_word
}

// Waits for the last access to succeed, and returns the result of the last load.
pub fn Link.finish(edit self) -> u32 { @request(:fetch) }

// Sends a command, and sends it again for as long as the chip says WAIT, up to our patience.
fn Link.request(edit self, command: Command, word: u32 = 0) -> u32 fails Trouble {
  if not @is_in_step { @get_in_step() }

  // Slow memory tends to stay slow, so starting from the last wait saves most of the polls.
  var waited = 0s, pause = max(@last_wait / 2, first_pause)
  loop {
    match @transfer(command, word) {
      :ok(received) => {
        if waited > 0s { @last_wait = waited }
        @is_reset_counted = false
        return received
      }
      :fault => fail :refused(@take_status())
      :damaged_word | :no_answer => fail :noise
      :wait => {
        if waited >= @patience {
          @clear()
          fail :stalled
        }

        pause = min(min(pause, longest_pause), @patience - waited)
        Pins.pause(Size(pause.micros() * 1000))
        waited += pause
        pause = pause * 2
      }
    }
  }
}

fn Link.get_in_step(edit self) fails Trouble {
  word = @line.wake() else fail :noise
  if protocol.parse_identity(word) != @identity {
    // Ask twice, so that a burst of noise isn't taken for another board.
    fail if @line.transfer(:identify) == :ok(word) { Trouble.different_chip } else { Trouble.noise }
  }

  @is_in_step = true
}

pub fn Link.status(edit self) -> Status fails Trouble {
  :ok(word) = @transfer(:status) else fail :noise
  protocol.parse_status(word)
}

// Reads the flags, and then clears them.
fn Link.take_status(edit self) -> Status fails Trouble {
  status = @status()
  if status.has_parity_error { @line.note_error() }
  if status.was_reset and not @is_reset_counted {
    @resets += 1
    @is_reset_counted = true
  }

  @clear()
  status
}

// If this doesn't get through, a later command is refused or stalls, and we clear again then.
fn Link.clear(edit self) {
  @address = none
  if @transfer(:clear) is :ok(_) { @is_reset_counted = false }
}

fn Link.transfer(edit self, command: Command, word: u32 = 0) -> Reply {
  reply = @line.transfer(command, word)
  if reply is :fault | :damaged_word | :no_answer { @address = none }
  if reply is :no_answer { @is_in_step = false }
  reply
}
