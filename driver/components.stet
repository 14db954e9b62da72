// Follows the chip's linked table of components. Nothing in the table is trusted.

import ./batch { Stopped }
import ./chart { Chart }
import ./link { Link }
import ./plan { Request }

pub type ComponentKind = ram | rom | registers | other(u8)

pub data Component {
  name: Text,
  kind: ComponentKind,
  start: u32,
  size: u32,
  has_side_effects: Bool,
} where Int(start) + size <= 1 << 32

pub type TableError =
  | not_located  // The link was lost before the chip said where the table is.
  | unreadable(Stopped)
  | bad_link(u32)  // It's unaligned, or leads to a place where an entry can't be.
  | bad_entry(u32)
  | loops(u32)  // A link leads back to this entry.

TableError is Shown {
  fn text(self) -> Text {
    match self {
      :not_located => "lost contact with the chip while asking for its component table"
      :unreadable(stopped) => "can't read the component table: {stopped}"
      :bad_link(address) => "the component table has a bad link, to 0x{address.hex(8)}"
      :bad_entry(address) => "the component table has a bad entry at 0x{address.hex(8)}"
      :loops(address) => "the component table loops back to 0x{address.hex(8)}"
    }
  }
}

const entry_size = 24
const end_of_table: u32 = 0xffff_ffff

data Entry { component: Component, next: u32 }

// Returns a chart of what the table lists.
pub fn discover(edit link: Link) -> Chart fails TableError {
  proved require link.awaited() is none
  claim link.awaited() is none

  // It follows the links from the first entry to the table's end, and leaves no entry out.
  claim before read_entry(_, _, address) { is_linked_to(address) }
  claim if succeeds { is_linked_to(0xffff_ffff) }
  claim if succeeds {
    every read_entry(_, _, _) returned entry { result.layout.components.has(entry.component) }
  }

  var chart = Chart.new(), seen = Set<u32>(), address = locate(edit link)
  while address != end_of_table {
    invariant is_linked_to(address)
    decreases (1 << 32) - seen.size

    if seen.has(address) { fail :loops(address) }
    seen.add(address)

    Entry { component, next } = read_entry(edit link, chart, address)
    chart.add(component)
    address = next
  }

  chart
}

spec fn is_linked_to(address: u32) -> Bool {
  if read_entry called {
    last read_entry returned entry and entry.next == address
  } else {
    last Link.locate_table returned first and first == address
  }
}

fn locate(edit link: Link) -> u32 fails TableError {
  proved require link.awaited() is none
  claim link.awaited() is none

  loop {
    spec tries = link.tries()

    decreases (tries.patience, tries.searches, tries.slower_ns, tries.attempts)

    return link.locate_table() catch _ {
      // Connecting has only just searched for a speed.
      if not link.spend_attempt() { fail :not_located }
      continue
    }
  }
}

fn read_entry(edit link: Link, chart: Chart, address: u32) -> Entry fails TableError {
  proved require link.awaited() is none
  claim before batch.run(_, known, requests) {
    requests == [Request.read(address, 24)]
      and known == chart
      and every byte in address..address + 24 { not chart.marks.has(byte) }
  }

  claim if succeeds {
    last batch.run returned results and results.size > 0 and spells(results[0], result)
  }

  // Looking for an entry mustn't set off a register.
  if address % 4 != 0 or chart.marks.touches(address, Int(address) + entry_size) {
    fail :bad_link(address)
  }

  results = batch.run(edit link, chart, [:read(address, entry_size)]) catch e {
    match e {
      batch.Halt(halt) => fail :unreadable(halt.stopped)
      batch.OutOfRange(_) => fail :bad_link(address)
    }
  }

  parse_entry(results[0]) else fail :bad_entry(address)
}

// Whether these bytes are this entry, in all that decides what's marked.
spec fn spells(bytes: [u8], entry: Entry) -> Bool {
  bytes.size == 24
    and entry.component.has_side_effects == (bytes[3] % 2 == 1)
    and entry.component.start == little_endian(bytes[4..8])
    and entry.component.size == little_endian(bytes[8..12])
    and entry.next == little_endian(bytes[12..16])
}

fn parse_entry(bytes: [u8]) -> Entry? {
  claim never panics
  claim if result is some(entry) { spells(bytes, entry) }

  if bytes.size != entry_size or not bytes.starts_with("TW") { return none }
  (start, size) = (bytes.load_le32(4), bytes.load_le32(8))
  if Int(start) + size > 1 << 32 { return none }

  name = bytes[16..].cut(0).0.utf8_lossy()
  has_side_effects = (bytes[3] & 1) != 0
  component = Component { name, kind: kind_of(bytes[2]), start, size, has_side_effects }
  Entry { component, next: bytes.load_le32(12) }
}

table kind_of(code: u8) -> ComponentKind {
  0    => :ram
  1    => :rom
  2    => :registers
  else => :other(code)
}
