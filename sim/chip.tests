import ./bus { Device }

// A chip with blocks of 8 bytes, whose RAM holds the bytes 0 to 15 and takes 2us an access.
fn ready_chip(address: u32) -> Chip {
  var chip = Chip.new(0x1234, 8)
  chip.bus.add(Device { name: "ram", kind: :ram, start: 0x100, size: 16, latency: 2us })
  chip.bus.poke(0x100, List.filled_by(16, i => u8(i)))
  _ = chip.begin(:clear)
  chip.receive(:set_address, address)
  chip
}

fn Chip.load_word(edit self) -> u32? {
  word = @begin(:load(4))
  @pass_time(2000)
  word
}

test "a read returns the previous read's result, and the address wraps in its block" {
  var chip = ready_chip(0x10c)
  expect chip.load_word() == 0
  expect chip.load_word() == 0x0f0e_0d0c
  expect chip.begin(:fetch) == 0x0b0a_0908
  expect chip.begin(:status) == 0x010c_0000
}

test "the chip answers WAIT until an access has finished" {
  var chip = ready_chip(0x100)
  chip.receive(:store(1), 0xaa)
  chip.pass_time(1999)
  expect chip.answer(:fetch) == :wait and chip.answer(:status) == :ok
  expect chip.bus.peek(0x100, 2) == [0, 1]
  chip.pass_time(1)
  expect chip.answer(:fetch) == :ok and chip.bus.peek(0x100, 2) == [0xaa, 1]
}

test "a flag gets FAULT until it's cleared" {
  var chip = ready_chip(0x110)
  (mishap, status) = each(("fault", 0x0110_0001), ("parity", 0x0110_0002), ("reset", 4))
  match mishap {
    "fault" => _ = chip.load_word()
    "parity" => chip.receive(:set_address, none)
    else => chip.reset()
  }

  expect chip.answer(:load(4)) == :fault and chip.begin(:status) == u32(status)
  _ = chip.begin(:clear)
  expect chip.answer(:load(4)) == :ok
}

test "clear abandons an access that's still running" {
  var chip = ready_chip(0x100)
  chip.receive(:store(1), 0xaa)
  _ = chip.begin(:clear)
  chip.pass_time(5000)
  expect chip.bus.peek(0x100, 1) == [0]
}

test "identify gives the part and the block size" {
  var chip = Chip.new(0x1234, 1024)
  expect chip.begin(:identify) == 0x2d0a_1234
}
