// The simulated chip's debug registers, and what each command does to them.

import ./bus { Bus, BusAccess }

pub type BlockSize = Int where 8 <= it <= 32768 and it.is_power_of_two()
pub type Answer = ok | wait | fault

pub type Command =
  | identify
  | locate_table
  | status
  | clear
  | set_address
  | fetch
  | load(Int)
  | store(Int)

pub table decode_command(bits: u64) -> Command? {
  0x2d => :identify
  0x1e => :locate_table
  0x4b => :status
  0x87 => :clear
  0x78 => :set_address
  0xb4 => :fetch
  0xe1 => :load(1)
  0xd2 => :load(2)
  0x33 => :load(4)
  0x55 => :store(1)
  0x66 => :store(2)
  0x99 => :store(4)
  else => none
}

data Flags { bus_fault: Bool = false, parity_error: Bool = false, reset: Bool = false }
data Running { access: BusAccess, started_ns: Int, latency: Duration }

pub type Chip {
  part_number: u16,
  block_size: BlockSize,
  pub table_address: u32 = 0xffff_ffff,
  pub bus: Bus = Bus.new(),
  pub log: List<BusAccess>? = none,  // The accesses that succeeded, if anyone wants them.
  pub readonly now_ns: Int = 0,
  address: u32 = 0,
  buffer: u32 = 0,
  flags: Flags = Flags { reset: true },
  running: Running? = none,
}

pub fn Chip.new(part_number: u16, block_size: BlockSize) -> Chip {
  Chip { part_number, block_size }
}

pub fn Chip.reset(edit self) {
  @address = 0
  @buffer = 0
  @flags = Flags { reset: true }
  @running = none
}

pub fn Chip.answer(self, command: Command) -> Answer {
  if command is :identify | :locate_table | :status | :clear { return :ok }
  if @running is not none { :wait } else if @flags != Flags {} { :fault } else { :ok }
}

// Carries out a command that got OK, and returns the word that the chip sends, if it sends one.
pub fn Chip.begin(edit self, command: Command) -> u32? {
  match command {
    :identify => 0x2d00_0000 | (u32(@block_size.trailing_zeros()) << 16) | u32(@part_number)
    :locate_table => @table_address
    :status => (@address <<% 16)
      | u32(@flags.bus_fault)
      | (u32(@flags.parity_error) << 1)
      | (u32(@flags.reset) << 2)
    :fetch => @buffer
    :load(width) => {
      previous = copy @buffer
      @start(BusAccess { address: @address, width })
      previous
    }
    :clear => {
      @flags = Flags {}
      @running = none
      none
    }
    :set_address | :store(_) => none
  }
}

// Finishes a command that takes a word from the probe. The word is none if it was damaged.
pub fn Chip.receive(edit self, command: Command, word: u32?) {
  value = word else {
    @flags.parity_error = true
    return
  }

  match command {
    :set_address => @address = value
    :store(width) => @start(BusAccess { address: @address, width, value })
    else => panic("this command takes no word")
  }
}

pub fn Chip.pass_time(edit self, nanoseconds: Int) {
  @now_ns += nanoseconds
  if @running is some(running)
      and (@now_ns - running.started_ns) / 1000 >= running.latency.micros() {
    @finish(running.access)
  }
}

fn Chip.start(edit self, access: BusAccess) {
  @running = Running { access, started_ns: @now_ns, latency: @bus.latency(access) }
}

fn Chip.finish(edit self, access: BusAccess) {
  @running = none
  value = @bus.perform(access) else {
    @flags.bus_fault = true
    return
  }

  if access.value is none { @buffer = value }
  if edit @log is some(log) { log.push(access) }
  offset = Int(@address) % @block_size
  @address = u32(Int(@address) - offset + (offset + access.width) % @block_size)
}
