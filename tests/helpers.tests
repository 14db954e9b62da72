import random
import ../board { Board, BusAccess, Device, Mishap }
import ../pins { Pins }
import ../twowire { Probe, Request, Run, Span, SpanKind }

pub const ram: u32 = 0x2000_0000
pub const ram_size = 254  // Its last word is half missing.
pub const flash: u32 = 0x0800_0000
pub const hung: u32 = 0x3000_0000
pub const fifo: u32 = 0x4000_000c  // The address register wraps after it.
pub const top: u32 = 0xffff_fff0

// No two bytes of the RAM are alike, so a byte from the wrong address always shows.
pub fn pattern(from: Int, size: Size) -> List<u8> { List.filled_by(size, i => u8(from + i)) }

// Its blocks are small, so that short requests cross their edges.
pub fn test_board() -> Board {
  devices = [
    Device { name: "ram", kind: :ram, start: ram, size: ram_size },
    Device { name: "flash", kind: :rom, start: flash, size: 64, latency: 20us },
    Device { name: "hung", kind: :ram, start: hung, size: 8, latency: 1h },
    Device { name: "fifo", kind: :fifo, start: fifo, size: 4, latency: 8us },
    Device { name: "top", kind: :ram, start: top, size: 16 },
  ]

  var board = Board.new(devices, block_size: 16)
  board.poke(ram, pattern(0, ram_size))
  board.poke(flash, pattern(100, 64))
  board
}

// Connecting takes longer than most tests' own work, so those with thousands of runs start from
// copies of this board and its probe.
pub const connected: (Board, Probe) = connect_to(test_board())

pub fn connect_to(take board: Board) -> (Board, Probe) {
  probe = with Pins = edit board { Probe.connect() }
  (board, probe)
}

// It has 2 KiB of RAM at 0x2000.
pub fn plain_board() -> Board {
  Board.new([Device { name: "ram", kind: :ram, start: 0x2000, size: 2048 }])
}

// Its RAM shares a word with its FIFO, and there's a hole before its ROM.
pub fn small_board() -> Board {
  var board = Board.new([
    Device { name: "ram", kind: :ram, start: 0x2000, size: 6 },
    Device { name: "fifo", kind: :fifo, start: 0x2006, size: 2 },
    Device { name: "rom", kind: :rom, start: 0x200c, size: 4 },
  ])

  board.poke(0x2000, [1, 2, 3, 4, 5, 6])
  board.enqueue(0x2006, [0x1234, 7])
  board.poke(0x200c, [0xaa, 0xbb, 0xcc, 0xdd])
  board
}

pub fn data_at(address: u32, bytes: [u8]) -> Span {
  Span { address, size: bytes.size, kind: :data, bytes }
}

pub fn gap(kind: SpanKind, address: u32, size: Size) -> Span { Span { address, size, kind } }

pub fn good(address: u32, size: Size) -> Run { Run { address, size, kind: :good } }

pub fn wrong(address: u32, bytes: [u8]) -> Run {
  Run { address, size: bytes.size, kind: :wrong, bytes }
}

pub fn unchecked(address: u32, size: Size) -> Run { Run { address, size, kind: :unchecked } }

// Whether the access lies inside a request of its own kind, and stores just that request's bytes.
pub fn is_requested(access: BusAccess, requests: [Request]) -> Bool {
  requests.any(request => match (request, access.value) {
    (:read(start, size), none) => 0 <= Int(access.address) - start <= size - access.width
    (:write(start, bytes), some(value)) => {
      offset = Int(access.address) - start
      bytes.slice(offset, offset + access.width) == value.le_bytes()[..access.width]
    }
    else => false
  })
}

// Each scattered mishap has a slot of this many pulses, and stays out of its last 60. So no two
// fall in one transfer, where they could go unnoticed.
const slot_pulses = 300

// Puts a mishap of one of these kinds in each of the first slots. A plug is only out for a moment.
pub fn scatter_mishaps(edit board: Board, edit rng: random.Rng, slots: Int, kinds: [Mishap]) {
  for slot in 0..slots {
    pulse = Size(slot * slot_pulses + rng.below(slot_pulses - 60))
    board.schedule(kinds[rng.below(kinds.size)], pulse)
    board.schedule(:plug_in, pulse + 3)
  }
}

// Pulls the plug for good, somewhere in the slot that follows those.
pub fn pull_plug_after(edit board: Board, edit rng: random.Rng, slots: Int) {
  board.schedule(:unplug, Size(slots * slot_pulses + rng.below(slot_pulses)))
}

// A cable that's moved from the board in `Pins` to another, after this many pulses.
pub data MovedCable { other: Board, pulses_left: Int }

pub MovedCable is Pins {
  fn set_clock(edit self, is_high: Bool) {
    if not is_high { @pulses_left -= 1 }
    if @pulses_left >= 0 { return Pins.set_clock(is_high) }
    with Pins = edit @other { Pins.set_clock(is_high) }
  }

  fn drive_data(edit self, is_high: Bool) {
    Pins.drive_data(is_high)
    with Pins = edit @other { Pins.drive_data(is_high) }
  }

  fn release_data(edit self) {
    Pins.release_data()
    with Pins = edit @other { Pins.release_data() }
  }

  fn read_data(edit self) -> Bool {
    if @pulses_left >= 0 { return Pins.read_data() }
    with Pins = edit @other { Pins.read_data() }
  }

  fn pause(edit self, nanoseconds: Size) {
    Pins.pause(nanoseconds)
    with Pins = edit @other { Pins.pause(nanoseconds) }
  }
}
