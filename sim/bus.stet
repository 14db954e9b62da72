// The simulated board's devices, as the chip's memory bus sees them.

// A FIFO is a register with side effects. At any of its addresses, a write adds a value to its
// queue, and a read removes the oldest one, or gives 0 if there's none.
pub type DeviceKind = ram | rom | fifo

pub data Device {
  name: Text,
  kind: DeviceKind,
  start: u32,
  size: u32,
  latency: Duration = 0s,  // How long each access takes.
} where name.size <= 8 and Int(start) + size <= 1 << 32

// One load or store. A load has no value.
pub data BusAccess { address: u32, width: Int, value: u32? = none } where width is 1 | 2 | 4

type Slot {
  device: Device,
  memory: List<u8>,
  is_stuck: List<Bool> = [],  // For each byte of memory, as far as the last one that is.
  queue: Deque<u32> = Deque(),
}

pub type Bus { slots: List<Slot> }

pub fn Bus.new() -> Bus { Bus { slots: [] } }

pub fn Bus.add(edit self, take device: Device) {
  require @slots.all(slot => not overlap(slot.device, device))

  memory = List.filled(if device.kind == :fifo { 0 } else { device.size }, u8(0))
  @slots.push(Slot { device, memory })
}

fn overlap(a: Device, b: Device) -> Bool {
  max(a.start, b.start) < min(Int(a.start) + a.size, Int(b.start) + b.size)
}

fn holds(device: Device, address: u32, size: Size) -> Bool {
  device.start <= address and Int(address) + size <= Int(device.start) + device.size
}

// Returns the position of the device that holds all of these bytes.
fn Bus.find(self, address: u32, size: Size) -> Int? {
  @slots.find_where(slot => holds(slot.device, address, size))
}

pub fn Bus.latency(self, access: BusAccess) -> Duration {
  at = @find(access.address, access.width) else return 0s
  @slots[at].device.latency
}

// Returns the value that was loaded or stored, or none for a bus fault.
pub fn Bus.perform(edit self, access: BusAccess) -> u32? {
  if Int(access.address) % access.width != 0 { return none }
  at = try @find(access.address, access.width)
  edit slot = @slots[at]
  offset = Int(access.address) - slot.device.start
  mask = u32((1 << (8 * access.width)) - 1)

  match (slot.device.kind, access.value) {
    (:fifo, none) => (slot.queue.pop_front() else 0) & mask
    (:fifo, some(value)) => {
      slot.queue.push_back(value & mask)
      value
    }
    (:ram | :rom, none) => u32(slot.memory[offset..offset + access.width].load_le64_padded())
    (:ram, some(value)) => {
      for i, byte in value.le_bytes()[..access.width] {
        if slot.is_stuck.get(offset + i) != true { slot.memory[offset + i] = byte }
      }

      value
    }
    (:rom, some(_)) => none
  }
}

// No one device of the right kind holds all the bytes at this address.
pub data NoDevice { address: u32 }

NoDevice is Shown {
  fn text(self) -> Text { "the board has no suitable device at 0x{@address.hex(8)}" }
}

// Returns the position of the memory that holds these bytes, and how far into it they are. Where
// two devices meet, an empty range is in both, so the kind is part of the search.
fn Bus.find_memory(self, address: u32, size: Size, kinds: [DeviceKind]) -> (Int, Int) {
  found =
    @slots.find_where(slot => kinds.has(slot.device.kind) and holds(slot.device, address, size))
  at = found else fail NoDevice { address }
  (at, Int(address) - @slots[at].device.start)
}

pub fn Bus.peek(self, address: u32, size: Size) -> List<u8> {
  (at, offset) = @find_memory(address, size, [:ram, :rom])
  copy @slots[at].memory[offset..offset + size]
}

pub fn Bus.poke(edit self, address: u32, bytes: [u8]) {
  (at, offset) = @find_memory(address, bytes.size, [:ram, :rom])
  @slots[at].memory[offset..offset + bytes.size].copy_from(bytes)
}

pub fn Bus.make_stuck(edit self, address: u32, size: Size) {
  (at, offset) = @find_memory(address, size, [:ram])
  edit slot = @slots[at]
  slot.is_stuck.grow_to(offset + size, false)
  slot.is_stuck[offset..offset + size].fill(true)
}

fn Bus.find_fifo(self, address: u32) -> Int {
  at = @find(address, 1) else fail NoDevice { address }
  if @slots[at].device.kind != :fifo { fail NoDevice { address } }
  at
}

pub fn Bus.queued(self, address: u32) -> List<u32> {
  @slots[@find_fifo(address)].queue.map(value => value)
}

pub fn Bus.enqueue(edit self, address: u32, values: [u32]) {
  at = @find_fifo(address)
  for value in values { @slots[at].queue.push_back(value) }
}
