// A simulated board. It provides Pins, and sees only the levels on them and the time that passes.

pub module

import ./pins { Pins }
import ./sim/bus
import ./sim/cable { Noise, Schedule }
import ./sim/chip { Chip }
import ./sim/listing
import ./sim/serial { Serial }

pub type BlockSize = chip.BlockSize
pub type BusAccess = bus.BusAccess
pub type Cable = cable.Cable
pub type Device = bus.Device
pub type DeviceKind = bus.DeviceKind
pub type Mishap = cable.Mishap
pub type NoDevice = bus.NoDevice
pub type Probability = cable.Probability

// The pulses of a command, a turn, and an answer with its word.
const first_reply_pulses = 8 + 1 + 6 + 40

pub type Board {
  target: Chip,
  serial: Serial = Serial.asleep(),
  noise: Noise = Noise.new(Cable {}),
  mishaps: Schedule = Schedule.new(),
  is_plugged_in: Bool = true,
  is_flipped: Bool = false,  // By a mishap, for this pulse.
  is_clock_high: Bool = true,
  clock_fell_ns: Int = 0,
  probe_output: Bool? = none,
  early_reply_ends: Int = 0,  // The last pulse of the chip's first reply, if noise woke it.
  pub readonly pulses: Int = 0,
  pub readonly clashes: Int = 0,  // Pulses in which both sides drove the data pin.

  // Those of them in which the chip answered early, because noise in a line reset had woken it.
  pub readonly early_clashes: Int = 0,
}

// Automatic addressing wraps at each multiple of the block size. The board also gets a ROM at
// table_start, with 32 bytes for each device, that lists them. None of these may overlap.
pub fn Board.new(
  devices: [Device],
  block_size: BlockSize = 1024,
  part_number: u16 = 1,
  table_start: u32 = 0xe000_0000,
) -> Board {
  require table_start % 4 == 0

  (rom, first_entry) = listing.build_table(devices, table_start)
  table_rom = Device { name: "table", kind: :rom, start: table_start, size: u32(rom.size) }
  var target = Chip.new(part_number, block_size)

  // allow(slow-guard): a board has few devices, and they're only checked here.
  for device in devices + [table_rom] { target.bus.add(device) }
  target.bus.poke(table_start, rom) catch _ { panic("the table's ROM was just added") }
  target.table_address = first_entry
  Board { target }
}

pub fn Board.set_cable(edit self, new_cable: Cable) { @noise = Noise.new(new_cable) }

// Has a mishap happen once this many more pulses have passed, as the next one begins.
pub fn Board.schedule(edit self, mishap: Mishap, after_pulses: Size = 0) {
  @mishaps.add(@pulses + after_pulses, mishap)
}

// Reads memory behind the probe's back. The bytes have to be in one RAM or ROM.
pub fn Board.peek(self, address: u32, size: Size) -> List<u8> fails NoDevice {
  @target.bus.peek(address, size)
}

// Writes memory behind the probe's back. The bytes have to be in one RAM or ROM.
pub fn Board.poke(edit self, address: u32, bytes: [u8]) fails NoDevice {
  @target.bus.poke(address, bytes)
}

// From now on, a write to these bytes succeeds but leaves them as they are. They have to be in one
// RAM. `poke` still changes them, so that you can choose what they're stuck at.
pub fn Board.make_stuck(edit self, address: u32, size: Size) fails NoDevice {
  @target.bus.make_stuck(address, size)
}

// The values in the FIFO at this address, oldest first.
pub fn Board.queued(self, address: u32) -> List<u32> fails NoDevice { @target.bus.queued(address) }

pub fn Board.enqueue(edit self, address: u32, values: [u32]) fails NoDevice {
  @target.bus.enqueue(address, values)
}

// Starts a new log of the accesses that succeed.
pub fn Board.start_log(edit self) { @target.log = [] }

pub fn Board.log(self) -> List<BusAccess> { @target.log else panic("the log wasn't started") }

// The simulated time, which passes only when the probe pauses.
pub fn Board.elapsed(self) -> Duration { (@target.now_ns / 1000) * 1us }

pub Board is Pins {
  fn set_clock(edit self, is_high: Bool) {
    if is_high == @is_clock_high { return }
    @is_clock_high = is_high
    if is_high { @rising_edge() } else { @falling_edge() }
  }

  fn drive_data(edit self, is_high: Bool) { @probe_output = is_high }
  fn release_data(edit self) { @probe_output = none }
  fn read_data(edit self) -> Bool { not @is_plugged_in or @sample() }
  fn pause(edit self, nanoseconds: Size) { @target.pass_time(nanoseconds) }
}

// The data pin's level, as it looks from the far end of the cable.
fn Board.sample(edit self) -> Bool {
  level = @probe_output else @serial.output() else true
  is_noisy = @noise.flips(@target.now_ns - @clock_fell_ns)
  level != (is_noisy or @is_flipped)
}

fn Board.falling_edge(edit self) {
  @clock_fell_ns = @target.now_ns
  @is_flipped = false
  while @mishaps.take_due(@pulses) is some(mishap) {
    match mishap {
      :flip => @is_flipped = true
      :reset => {
        @serial.sleep(edit @target)
        @target.reset()
      }
      :unplug => {
        @is_plugged_in = false
        @serial.sleep(edit @target)
      }
      :plug_in => @is_plugged_in = true
    }
  }
}

fn Board.rising_edge(edit self) {
  @pulses += 1
  if not @is_plugged_in { return }
  if @probe_output is not none and @serial.output() is not none {
    @clashes += 1
    if @pulses <= @early_reply_ends { @early_clashes += 1 }
  }

  was_asleep = @serial.is_asleep()
  level = @sample()
  @serial.rising_edge(edit @target, level)
  if was_asleep and not @serial.is_asleep() and @probe_output != false {
    @early_reply_ends = @pulses + first_reply_pulses
  }
}
