// Splits requests into the accesses that the chip can make.

import ./layout { Layout }
import ./ledger { Ledger }
import ./protocol { BlockSize, Command }
import ./rules
import ./snapshot_rules

// Each has an address, and then how many bytes to read, or the bytes to write.
pub type Request = read(u32, Size) | write(u32, List<u8>)

pub type Width = Int where it is 1 | 2 | 4

// One load or store. A load has no value.
pub data Access { address: u32, width: Width, value: u32? } where Int(address) % width == 0

internal fn Request.address(self) -> u32 {
  match self {
    :read(address, _) | :write(address, _) => address
  }
}

internal fn Request.size(self) -> Size {
  match self {
    :read(_, size) => size
    :write(_, bytes) => bytes.size
  }
}

// Whether the request ends within the address space.
internal fn Request.fits(self) -> Bool { @size() <= (1 << 32) - Int(@address()) }

// Returns the access that starts this far into the request. It's never widened to a whole word,
// even for a read, since the bytes next door may fault or have side effects.
internal fn Request.access_at(self, offset: Size, widest: Width, layout: Layout) -> Access {
  require @fits(), offset < @size()

  claim never panics
  claim result.address == @address() + offset and offset + result.width <= @size()
  claim result.width <= widest
  claim not rules.straddles(layout.components, result.address, result.width)
  claim (result.value is none) == (self is :read(_, _))
  claim if self is :write(_, bytes) and result.value is some(value) {
    every i in 0..result.width { value.le_bytes()[i] == bytes[offset + i] }
  }

  address = u32(Int(@address()) + offset)
  width = width_at(address, min(@size() - offset, widest), layout)
  value = match self {
    :read(_, _) => none
    :write(_, bytes) => some(pack(bytes[offset..offset + width]))
  }

  Access { address, width, value }
}

// Returns the access in which the request first tries this address. None crosses a word's edge, so
// the search can begin at one.
internal fn Request.access_over(self, address: u32, layout: Layout) -> Access {
  require @fits(), @address() <= address < Int(@address()) + @size()

  claim result.address <= address < result.end()
  claim if @address() % 4 == 0 and @size() == 4 {
    (Int(result.address), result.end()) == snapshot_rules.access_in_word(layout.components, address)
  }

  var at = Int(max(@address(), address - address % 4))
  loop {
    invariant if @address() % 4 == 0 and @size() == 4 {
      snapshot_rules.access_in_word(layout.components, at).0 == at
    }

    decreases address - at

    access = @access_at(Size(at - @address()), 4, layout)
    if address < access.end() { return access }
    at = access.end()
  }
}

// The widest access that's aligned at this address, has no more than `room` bytes, and doesn't
// straddle a component's edge.
fn width_at(address: u32, room: Int, layout: Layout) -> Width {
  require room >= 1

  claim every width: Width {
    if width <= room and Int(address) % width == 0 {
      width <= result or rules.straddles(layout.components, address, width)
    }
  }

  if room >= 4 and address % 4 == 0 and not layout.straddles(address, 4) { return 4 }
  if room >= 2 and address % 2 == 0 and not layout.straddles(address, 2) { 2 } else { 1 }
}

fn pack(bytes: [u8]) -> u32 {
  require bytes.size is 1 | 2 | 4

  claim every i in 0..bytes.size { result.le_bytes()[i] == bytes[i] }

  match bytes.size {
    1 => u32(bytes[0])
    2 => u32(bytes.load_le16(0))
    else => bytes.load_le32(0)
  }
}

// What the chip's address register holds once this access has succeeded. An access is aligned, so
// it can end at a block's edge, but never crosses one.
pub fn Access.address_after(self, block_size: BlockSize) -> u32 {
  claim never panics

  // The next address in memory, unless that's in another block.
  claim if @end() % block_size != 0 { result == @end() } else { result == @end() - block_size }

  end = @end()
  u32(if (end & (block_size - 1)) == 0 { end - block_size } else { end })
}

pub fn Access.end(self) -> Int {
  claim result == @address + @width

  Int(@address) + @width
}

pub fn Access.command(self) -> Command {
  // The chip takes it as an access of just this width and direction.
  claim Ledger { address: @address }.access_for(result, @value else 0) == self

  command_for(@value is not none, @width)
}

table command_for(is_write: Bool, width: Width) -> Command {
  false | 1 => :read8
  false | 2 => :read16
  false | _ => :read32
  true  | 1 => :write8
  true  | 2 => :write16
  true  | _ => :write32
}
