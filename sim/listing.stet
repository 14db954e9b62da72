// Builds the simulated chip's component table.

import ./bus { Device }

// Entries are spaced out, and in reverse, so that only their links lead from one to the next.
const stride = 32

// Returns the bytes of a ROM at this address, and the address of the first entry.
pub fn build_table(devices: [Device], rom_start: u32) -> (List<u8>, u32) {
  var rom = List<u8>(), first: u32 = 0xffff_ffff
  for device in reverse devices {
    at = rom.size
    rom.extend("TW")
    rom.push(kind_code(device.kind))
    rom.push(u8(device.kind == :fifo))
    rom.put_le32(device.start)
    rom.put_le32(device.size)
    rom.put_le32(first)
    rom.extend(device.name)
    rom.grow_to(at + stride, 0)
    first = rom_start + u32(at)
  }

  (rom, first)
}

table kind_code(kind: bus.DeviceKind) -> u8 {
  :ram  => 0
  :rom  => 1
  :fifo => 2
}
