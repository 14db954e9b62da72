fn widths(request: Request) -> List<Int> {
  var widths = List<Int>(), offset = 0
  while offset < request.size() {
    width = request.access_at(offset, 4, Layout.new()).width
    widths.push(width)
    offset += width
  }

  widths
}

test widths {
  :read(0x100, 0)       => []
  :read(0x100, 8)       => [4, 4]
  :read(0x101, 2)       => [1, 1]
  :read(0x101, 14)      => [1, 2, 4, 4, 2, 1]
  :read(0xffff_fffd, 3) => [1, 2]
}

test "a store carries its own bytes" {
  request = Request.write(0x101, [1, 2, 3, 4])
  expect request.access_at(1, 4, Layout.new()) == Access { address: 0x102, width: 2, value: 0x0302 }
  expect request.access_at(1, 1, Layout.new()) == Access { address: 0x102, width: 1, value: 2 }
}

expect Request.read(0xffff_ffff, 1).fits()
expect not Request.read(0xffff_ffff, 2).fits()

fn after_word(address: u32) -> u32 {
  Access { address, width: 4, value: none }.address_after(1024)
}

test after_word {
  0x7f8       => 0x7fc
  0x7fc       => 0x400
  0xffff_fffc => 0xffff_fc00
}
