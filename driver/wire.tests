import ../board { Board, Cable, Device }
import ../sim/serial

// Writes down the data pin at each rising edge: 0 and 1 from the probe, and L and H otherwise.
type Scope { output: Bool? = none, trace: Text = "" }

Scope is Pins {
  fn set_clock(edit self, is_high: Bool) {
    if is_high {
      @trace.add(match @output {
        some(level) => if level { "1" } else { "0" }
        none => if Pins.read_data() { "H" } else { "L" }
      })
    }

    Pins.set_clock(is_high)
  }

  fn drive_data(edit self, is_high: Bool) {
    @output = is_high
    Pins.drive_data(is_high)
  }

  fn release_data(edit self) {
    @output = none
    Pins.release_data()
  }

  forward read_data, pause
}

with Pins = Board.new([Device { name: "ram", kind: :ram, start: 0, size: 16, latency: 5us }])

fn awake_wire() -> Wire {
  var wire = Wire.new(50)
  wire.reset_line()
  expect wire.transfer(:identify) == :ok(0x2d0a_0001)
  expect wire.transfer(:clear) == :ok(0)
  wire
}

test "the pins carry the bits that PROTOCOL.md gives" {
  var wire = awake_wire(), scope = Scope {}
  with Pins = edit scope {
    _ = wire.transfer(:set_address, 1)
    _ = wire.transfer(:fetch)
  }

  set_address = "00011110" + "H" + "HHLLLL" + "H" + "1" + "0".repeat(31) + "0001101" + "0"
  fetch = "00101101" + "H" + "HHLLLL" + "L".repeat(32) + "HLHLHLH" + "L" + "H"
  expect scope.trace == set_address + fetch
}

test "a word is written, and comes back one read later" {
  var wire = awake_wire()
  expect wire.transfer(:write32, 0xdead_beef) == :ok(0)
  expect wire.transfer(:set_address, 0) == :wait
  Pins.pause(5000)
  expect wire.transfer(:set_address, 0) == :ok(0)
  expect wire.transfer(:read32) == :ok(0)
  Pins.pause(5000)
  expect wire.transfer(:fetch) == :ok(0xdead_beef)
  expect wire.pulses == Pins.pulses and Pins.clashes == 0
}

test "the port is silent until a line reset and an identify" {
  var wire = Wire.new(50)
  expect wire.transfer(:identify) == :no_answer
  wire.reset_line()
  expect wire.transfer(:status) == :no_answer
  wire.reset_line()
  expect wire.transfer(:identify) is :ok(_)
  expect wire.transfer(:fetch) == :fault
}

test "a line reset works from the middle of any transfer, and writes nothing" {
  var wire = awake_wire()
  wire.send(each(Command.write32, :read32, :clear).bits, command_bits)
  wire.turn()
  _ = wire.receive(each(answer_bits, word_bits))
  wire.reset_line()
  expect wire.transfer(:identify) is :ok(_)
  expect Pins.peek(0, 16) == [0; 16] and Pins.clashes == 0
}

test "driving over the chip's answer isn't put down to noise, even after noise has woken it" {
  var wire = Wire.new(50)
  if each(true, false) {
    for pulse in [92, 94, 100] { Pins.schedule(:flip, Size(pulse)) }
    wire.reset_line()
    expect wire.transfer(:identify) == :no_answer and Pins.early_clashes == 4
  }

  wire.reset_line()
  wire.send(Command.identify.bits, command_bits)
  wire.turn()
  wire.send(0, answer_bits)
  expect Pins.clashes == Pins.early_clashes + answer_bits
}

test "a restart leaves the port taking nothing but identify" {
  var wire = awake_wire()
  (command, reply) =
    each((Command.identify, Reply.ok(0x2d0a_0001)), (Command.fetch, Reply.no_answer))
  wire.restart(400)
  expect wire.transfer(command) == reply and Pins.clashes == 0
}

test "the driver's masks agree with the chip's shift register" (word: u32) {
  expect protocol.seal(word) == serial.with_parity(word)
  for bit in 0..32 {
    expect protocol.seal(1 << bit) == serial.with_parity(1 << bit)
  }
}

test "a flipped bit has the effect that its place in the transfer gives it" {
  var wire = awake_wire()
  (pulse, reply) = each(
    (3, Reply.no_answer),
    (8, Reply.ok(0)),
    (10, Reply.no_answer),
    (20, Reply.damaged_word),
    (54, Reply.damaged_word),
  )

  Pins.schedule(:flip, Size(pulse))
  expect wire.transfer(:fetch) == reply
}

test "the chip throws away a damaged word, and says so" {
  var wire = awake_wire()
  Pins.schedule(:flip, Size(each(16..56)))
  expect wire.transfer(:write32, 7) == :ok(0)
  expect wire.transfer(:fetch) == :fault and wire.transfer(:status) == :ok(2)
  expect Pins.peek(0, 4) == [0; 4]
}

test "a word that's cut short by a reset or a pulled plug is never accepted" {
  var wire = awake_wire()
  Pins.schedule(each(:reset, :unplug), Size(each(0..55)))
  expect wire.transfer(:identify) is :no_answer | :damaged_word
}

fn good_identifies(edit wire: Wire) -> Int {
  var good = 0
  for _ in 0..20 {
    wire.reset_line()
    good += Int(wire.transfer(:identify) is :ok(_))
  }

  good
}

test "a long cable only works with a slow clock" {
  Pins.set_cable(Cable { settle_ns: 400 })
  var wire = Wire.new(50)
  expect good_identifies(edit wire) == 0
  wire.half_period_ns = 400
  expect good_identifies(edit wire) == 20
}
