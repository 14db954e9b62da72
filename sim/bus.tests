fn small_bus() -> Bus {
  var bus = Bus.new()
  bus.add(Device { name: "rom", kind: :rom, start: 0, size: 8 })
  bus.add(Device { name: "ram", kind: :ram, start: 0x100, size: 10, latency: 3us })
  bus.add(Device { name: "fifo", kind: :fifo, start: 0x200, size: 4 })
  bus
}

test "a store changes only its own bytes, lowest first" {
  var bus = small_bus()
  _ = bus.perform(BusAccess { address: 0x102, width: 2, value: 0xaabb_ccdd })
  expect bus.peek(0x100, 6) == [0, 0, 0xdd, 0xcc, 0, 0]
  expect bus.perform(BusAccess { address: 0x100, width: 4 }) == 0xccdd_0000
  expect bus.latency(BusAccess { address: 0x100, width: 4 }) == 3us
}

test "an access faults if it's unaligned, outside a device, or a store to ROM" {
  var bus = small_bus()
  bus.poke(0, [7])
  access = each(
    BusAccess { address: 0x101, width: 2, value: 1 },
    BusAccess { address: 0x108, width: 4, value: 1 },
    BusAccess { address: 0x300, width: 1 },
    BusAccess { address: 0, width: 1, value: 1 },
  )

  expect bus.perform(access) is none
  expect bus.peek(0x100, 10) == [0; 10] and bus.peek(0, 1) == [7]
}

test "a FIFO gives each value once" {
  var bus = small_bus()
  bus.enqueue(0x200, [5])
  _ = bus.perform(BusAccess { address: 0x200, width: 1, value: 0x106 })
  expect bus.queued(0x200) == [5, 6]

  load = BusAccess { address: 0x200, width: 4 }
  for value in [5, 6, 0] { expect bus.perform(load) == u32(value) }
}

test "peeking and poking fail outside a device of the right kind" {
  var bus = small_bus()
  expect bus.poke(0x108, [1, 2, 3]) fails NoDevice { address: 0x108 }
  expect bus.peek(0x200, 1) fails NoDevice { address: 0x200 }
  expect bus.queued(each(0x100, 0x300)) fails NoDevice { .. }
}

test "a store to a stuck byte succeeds, and changes only the bytes beside it" {
  var bus = small_bus()
  bus.poke(0x101, [7])
  bus.make_stuck(0x105, 2)
  bus.make_stuck(0x101, 1)
  for address in [0x100, 0x104] {
    store = BusAccess { address: u32(address), width: 4, value: 0x4433_2211 }
    expect bus.perform(store) is not none
  }

  expect bus.peek(0x100, 8) == [0x11, 7, 0x33, 0x44, 0x11, 0, 0, 0x44]
}

test "poking a stuck byte changes what it's stuck at" {
  var bus = small_bus()
  bus.make_stuck(0x109, 1)
  bus.poke(0x109, [7])
  _ = bus.perform(BusAccess { address: 0x109, width: 1, value: 8 })
  expect bus.peek(0x109, 1) == [7]
}

test "only bytes in one RAM can be made stuck" {
  var bus = small_bus()
  address: u32 = each(0, 0x109, 0x200, 0x300)
  expect bus.make_stuck(address, 2) fails NoDevice { address }
}

test "peeking, poking and sticking work just where one device of the right kind holds the range" {
  kinds = [each(DeviceKind.all), each(DeviceKind.all)]
  var bus = Bus.new()
  for nth in each([0, 1], [1, 0]) {
    bus.add(Device { name: "device", kind: kinds[nth], start: u32(1 + 2 * nth), size: 2 })
  }

  for address in u32(0)..7 {
    for size in 0..4 {
      holders = [0, 1].filter(nth => 1 + 2 * nth <= address and address + size <= 3 + 2 * nth)
      is_memory = holders.any(nth => kinds[nth] != :fifo)
      is_ram = holders.any(nth => kinds[nth] == :ram)
      expect (bus.peek(address, size) succeeds) == is_memory
      expect (bus.poke(address, List.filled(size, u8(1))) succeeds) == is_memory
      expect (bus.make_stuck(address, size) succeeds) == is_ram
    }
  }
}
