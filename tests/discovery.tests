import ../board { Board, Device }
import ../pins { Pins }
import ../twowire { Component, Probe, Stopped }
import ./entries { entry_from_last, field_at }
import ./helpers { plain_board }
import ./timing { in_first_access_answer }

const devices: List<Device> = [
  Device { name: "uart", kind: :fifo, start: 0x4000, size: 32 },
  Device { name: "bootcode", kind: :rom, start: 0, size: 64 },
  Device { name: "sram", kind: :ram, start: 0x2000, size: 256 },
]

const listed: List<Component> = [
  Component { name: "uart", kind: :registers, start: 0x4000, size: 32, has_side_effects: true },
  Component { name: "bootcode", kind: :rom, start: 0, size: 64, has_side_effects: false },
  Component { name: "sram", kind: :ram, start: 0x2000, size: 256, has_side_effects: false },
]

const table_start: u32 = 0x8000
const first_entry: u32 = entry_from_last(2, table_start)
const last_entry: u32 = entry_from_last(0, table_start)

with Pins = Board.new(devices, block_size: 16, table_start: table_start)

test "connecting lists the components in the order of their links" {
  probe = Probe.connect()
  expect probe.components == listed
  expect probe.component("sram") == listed[2] and probe.component("dram") is none
}

test "the list is the same whichever pulse goes wrong" {
  Pins.schedule(each(:flip, :reset), Size(each(0..600) * 5))
  expect Probe.connect().components == listed
}

test "a table may be empty" with Pins = Board.new([]) { expect Probe.connect().components == [] }

test "an unknown kind is kept, with its side effects" {
  Pins.poke(field_at(last_entry, :kind), [9])
  Pins.poke(field_at(last_entry, :flags), [0xff])
  expect Probe.connect().components[2] is Component { kind: :other(9), has_side_effects: true, .. }
}

test "a table that loops is refused, but the board can still be read" {
  Pins.poke(field_at(last_entry, :link), first_entry.le_bytes())
  expect Probe.connect() fails :loops(0x8040)
  var probe = Probe.connect_without_table()
  expect probe.read(first_entry, 2) == "TW".bytes
}

test "a link isn't followed if it's unaligned, at the very end, or into a register" {
  Pins.enqueue(0x4000, [1])
  address = each<u32>(0x2001, 0xffff_fff0, 0x4000, 0x3fec)
  Pins.poke(field_at(last_entry, :link), address.le_bytes())
  expect Probe.connect() fails twowire.TableError.bad_link(address)
  expect Pins.queued(0x4000) == [1]
}

test "a link to missing memory names the fault" {
  Pins.poke(field_at(last_entry, :link), u32(0x20f0).le_bytes())
  expect Probe.connect() fails :unreadable(Stopped { reason: :fault, address: 0x2100, .. })
}

test "an entry needs its tag, and has to end within the address space" {
  Pins.poke(field_at(last_entry, each(:tag, :size)), [0xff; 4])
  expect Probe.connect() fails :bad_entry(0x8000)
}

fn why_connecting_fails() -> Text {
  _ = Probe.connect() catch e { return "{e}" }
  panic("it connected")
}

test "a failure to connect says what to check when there's no chip" with Pins = plain_board() {
  Pins.schedule(:unplug)
  expect why_connecting_fails() == "no chip answers: check the cable and the board's power"
}

test "a failure to connect says what's wrong with the table, and where" with Pins = plain_board() {
  (link, text) = each<(u32, Text)>(
    (0xe000_0000, "the component table loops back to 0xe0000000"),
    (0x2001, "the component table has a bad link, to 0x00002001"),
    (0x2000, "the component table has a bad entry at 0x00002000"),
    (0x3000, "can't read the component table: bus fault at 0x00003000"),
  )

  Pins.poke(field_at(entries.last_entry, :link), link.le_bytes())
  expect why_connecting_fails() == text
}

test "a plug that's pulled during discovery gives a failure, and never half a list" {
  Pins.schedule(:unplug, Size(each(0..26) * 100 + 50))
  _ = Probe.connect() catch e {
    expect e is twowire.ConnectError(:no_answer)
      | twowire.TableError(:not_located | :unreadable(Stopped { reason: :link_lost, .. }))
    return
  }

  panic("it connected")
}

test "a component's side effects reach to its last byte" {
  var probe = Probe.connect()
  Pins.enqueue(0x4000, [1, 2])
  Pins.schedule(:flip, in_first_access_answer)
  expect probe.read(each<u32>(0x4000, 0x401f), 1) == [1] and Pins.queued(0x4000) == [2]
}
