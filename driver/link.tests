import ../board { Board, Device }

const devices: List<Device> = [
  Device { name: "ram", kind: :ram, start: 0, size: 64 },
  Device { name: "flash", kind: :rom, start: 0x100, size: 256, latency: 300us },
  Device { name: "hung", kind: :ram, start: 0x200, size: 4, latency: 1h },
]

with Pins = Board.new(devices, block_size: 16, part_number: 7)

fn open_link() -> Link { Link.open(Line.new(Pace.new(10_000_000, 10_000)), 16, 1s) }

fn load(address: u32) -> Access { Access { address, width: 4, value: none } }

test "the address is sent only at the start and at a block's edge" {
  Pins.poke(0, List.filled_by(64, i => u8(i)))
  var link = open_link()
  expect link.identity == Identity { part_number: 7, block_size: 16 }

  before = Pins.pulses
  _ = link.start(load(8))
  expect link.start(load(12)) == 0x0b0a_0908
  expect link.start(load(16)) == 0x0f0e_0d0c
  expect link.finish() == 0x1312_1110
  expect Pins.pulses - before == (2 + 3 + 1) * 56
}

test "slow memory is polled about twice a word" {
  var link = open_link()
  for word in 0..64 { _ = link.start(load(u32(0x100 + 4 * word))) }
  expect 63 <= link.policy.waits <= 2 * 64 + 8
  expect Pins.elapsed() < 64 * 900us
}

test "a fault is reported once, and then the link works again" {
  var link = open_link()
  _ = link.start(load(0x80))
  expect link.finish() fails :refused(Status { has_bus_fault: true, low_address: 0x80, .. })
  _ = link.start(load(0))
  expect link.finish() == 0
}

test "an access that never ends is abandoned when our patience runs out" {
  var link = open_link()
  started = Pins.elapsed()
  _ = link.start(load(0x200))
  expect link.finish() fails :stalled
  expect 1s <= Pins.elapsed() - started < 1.001s and link.policy.waits < 30
  _ = link.start(load(0))
  expect link.finish() == 0
}
