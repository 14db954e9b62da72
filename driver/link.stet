// Sends commands to one chip, waits while it's busy, and keeps track of its address register.

import ../pins { Pins }
import ./plan { Access }
import ./protocol { Command, Identity, Status }
import ./wire { Reply, Wire }

// Why a command didn't go through.
pub type Trouble =
  | noise            // A transfer was damaged or unanswered, so the command may have been accepted.
  | refused(Status)  // The chip had these flags set, and ignored the command.
  | stalled          // The chip stayed busy for too long, and was told to abandon its access.

pub type ConnectError = no_answer | unknown_chip(u32)

ConnectError is Shown {
  fn text(self) -> Text {
    match self {
      :no_answer => "no chip answers: check the cable and the board's power"
      :unknown_chip(word) => "the chip identifies itself as 0x{word.hex(8)}, which isn't supported"
    }
  }
}

// The shortest pause after a WAIT.
const first_pause = 1us

// The longest single pause, so that a long wait doesn't run far past the end of its access.
const longest_pause = 100ms

pub type Link {
  pub readonly wire: Wire,
  pub readonly identity: Identity,
  patience: Duration,
  address: u32? = none,      // What the chip's address register will hold, if we know.
  last_wait: Duration = 0s,  // How long we paused for the last time that the chip was busy.
  pub readonly waits: Int = 0,
}

pub fn Link.open(half_period_ns: Size, patience: Duration) -> Link {
  var wire = Wire.new(half_period_ns)
  wire.reset_line()
  :ok(word) = wire.transfer(:identify) else fail ConnectError.no_answer
  identity = protocol.parse_identity(word) else fail ConnectError.unknown_chip(word)
  if wire.transfer(:clear) is not :ok(_) { fail ConnectError.no_answer }
  Link { wire, identity, patience }
}

pub fn Link.forget_address(edit self) { @address = none }

// Starts an access, which also shows that the one before it succeeded. For a load, it returns the
// result of the load before it.
pub fn Link.start(edit self, access: Access) -> u32 {
  if @address != access.address { _ = @request(:set_address, access.address) }
  previous = @request(access.command(), access.value else 0)
  @address = access.address_after(@identity.block_size)
  previous
}

// Waits for the last access to succeed, and returns the result of the last load.
pub fn Link.finish(edit self) -> u32 { @request(:fetch) }

// Sends a command, and sends it again for as long as the chip says WAIT, up to our patience.
fn Link.request(edit self, command: Command, word: u32 = 0) -> u32 fails Trouble {
  // Slow memory tends to stay slow, so starting from the last wait saves most of the polls.
  var waited = 0s, pause = max(@last_wait / 2, first_pause)
  loop {
    match @transfer(command, word) {
      :ok(received) => {
        if waited > 0s { @last_wait = waited }
        return received
      }
      :fault => fail :refused(@take_status())
      :damaged_word | :no_answer => fail :noise
      :wait => {
        if waited >= @patience {
          @clear()
          fail :stalled
        }

        pause = min(min(pause, longest_pause), @patience - waited)
        Pins.pause(Size(pause.micros() * 1000))
        waited += pause
        pause = pause * 2
      }
    }
  }
}

// Reads the flags, and then clears them.
fn Link.take_status(edit self) -> Status fails Trouble {
  :ok(word) = @transfer(:status) else fail :noise
  @clear()
  protocol.parse_status(word)
}

// If this doesn't get through, a later command is refused or stalls, and we clear again then.
fn Link.clear(edit self) {
  @address = none
  _ = @transfer(:clear)
}

fn Link.transfer(edit self, command: Command, word: u32 = 0) -> Reply {
  reply = @wire.transfer(command, word)
  match reply {
    :ok(_) => {}
    :wait => @waits += 1
    :fault | :damaged_word | :no_answer => @address = none
  }

  reply
}
