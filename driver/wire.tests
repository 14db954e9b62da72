import ../board { Board, Device }
import ../sim/serial

// Writes down the data pin at each rising edge: 0 and 1 from the probe, and L and H otherwise.
type Scope { output: Bool? = none, trace: Text = "" }

Scope is Pins {
  fn set_clock(edit self, is_high: Bool) {
    if is_high {
      @trace.add(match @output {
        some(level) => if level { "1" } else { "0" }
        none => if Pins.read_data() { "H" } else { "L" }
      })
    }

    Pins.set_clock(is_high)
  }

  fn drive_data(edit self, is_high: Bool) {
    @output = is_high
    Pins.drive_data(is_high)
  }

  fn release_data(edit self) {
    @output = none
    Pins.release_data()
  }

  forward read_data, pause
}

with Pins = Board.new([Device { name: "ram", kind: :ram, start: 0, size: 16, latency: 5us }])

fn awake_wire() -> Wire {
  var wire = Wire.new(50)
  wire.reset_line()
  expect wire.transfer(:identify) == :ok(0x2d0a_0001)
  expect wire.transfer(:clear) == :ok(0)
  wire
}

test "the pins carry the bits that PROTOCOL.md gives" {
  var wire = awake_wire(), scope = Scope {}
  with Pins = edit scope {
    _ = wire.transfer(:set_address, 1)
    _ = wire.transfer(:fetch)
  }

  set_address = "00011110" + "H" + "HHLLLL" + "H" + "1" + "0".repeat(31) + "0001101" + "0"
  fetch = "00101101" + "H" + "HHLLLL" + "L".repeat(32) + "HLHLHLH" + "L" + "H"
  expect scope.trace == set_address + fetch
}

test "a word is written, and comes back one read later" {
  var wire = awake_wire()
  expect wire.transfer(:write32, 0xdead_beef) == :ok(0)
  expect wire.transfer(:set_address, 0) == :wait
  Pins.pause(5000)
  expect wire.transfer(:set_address, 0) == :ok(0)
  expect wire.transfer(:read32) == :ok(0)
  Pins.pause(5000)
  expect wire.transfer(:fetch) == :ok(0xdead_beef)
  expect wire.pulses == Pins.pulses and Pins.clashes == 0
}

test "the port is silent until a line reset and an identify" {
  var wire = Wire.new(50)
  expect wire.transfer(:identify) == :no_answer
  wire.reset_line()
  expect wire.transfer(:status) == :no_answer
  wire.reset_line()
  expect wire.transfer(:identify) is :ok(_)
  expect wire.transfer(:fetch) == :fault
}

test "a line reset works from the middle of any transfer, and writes nothing" {
  var wire = awake_wire()
  wire.send(each(Command.write32, :read32, :clear).bits, command_bits)
  wire.turn()
  _ = wire.receive(each(answer_bits, word_bits))
  wire.reset_line()
  expect wire.transfer(:identify) is :ok(_)
  expect Pins.peek(0, 16) == [0; 16] and Pins.clashes == 0
}

test "the driver's masks agree with the chip's shift register" (word: u32) {
  expect protocol.seal(word) == serial.with_parity(word)
  for bit in 0..32 {
    expect protocol.seal(1 << bit) == serial.with_parity(1 << bit)
  }
}
