import ../board { Board, Device }
import ../pins { Pins }
import ../twowire { Component, Probe, Stopped }
import ./helpers { greeting, plain_board }

const devices: List<Device> = [
  Device { name: "uart", kind: :fifo, start: 0x4000, size: 32 },
  Device { name: "bootcode", kind: :rom, start: 0, size: 64 },
  Device { name: "sram", kind: :ram, start: 0x2000, size: 256 },
]

const listed: List<Component> = [
  Component { name: "uart", kind: :registers, start: 0x4000, size: 32, has_side_effects: true },
  Component { name: "bootcode", kind: :rom, start: 0, size: 64, has_side_effects: false },
  Component { name: "sram", kind: :ram, start: 0x2000, size: 256, has_side_effects: false },
]

// The board lays its entries out backward, 32 bytes apart.
const first_entry: u32 = 0x8040
const last_entry: u32 = 0x8000

with Pins = Board.new(devices, block_size: 16, table_start: 0x8000)

test "connecting lists the components in the order of their links" {
  probe = Probe.connect()
  expect probe.components == listed
  expect probe.component("sram") == listed[2] and probe.component("dram") is none
}

test "the list is the same whichever pulse goes wrong" {
  Pins.schedule(each(:flip, :reset), Size(each(0..600) * 5))
  expect Probe.connect().components == listed
}

test "a table may be empty" with Pins = Board.new([]) { expect Probe.connect().components == [] }

test "an unknown kind is kept, with its side effects" {
  Pins.poke(last_entry + 2, [9, 0xff])
  expect Probe.connect().components[2] is Component { kind: :other(9), has_side_effects: true, .. }
}

test "a table that loops is refused, but the board can still be read" {
  Pins.poke(last_entry + 12, first_entry.le_bytes())
  expect Probe.connect() fails :loops(0x8040)
  var probe = Probe.connect_without_table()
  expect probe.read(first_entry, 2) == "TW".bytes
}

test "a link isn't followed if it's unaligned, at the very end, or into a register" {
  Pins.enqueue(0x4000, [1])
  address = each<u32>(0x2001, 0xffff_fff0, 0x4000, 0x3fec)
  Pins.poke(last_entry + 12, address.le_bytes())
  expect Probe.connect() fails twowire.TableError.bad_link(address)
  expect Pins.queued(0x4000) == [1]
}

test "a link to missing memory names the fault" {
  Pins.poke(last_entry + 12, u32(0x20f0).le_bytes())
  expect Probe.connect() fails :unreadable(Stopped { reason: :fault, address: 0x2100, .. })
}

test "an entry needs its tag, and has to end within the address space" {
  Pins.poke(last_entry + each<u32>(0, 8), [0xff; 4])
  expect Probe.connect() fails :bad_entry(0x8000)
}

fn why_connecting_fails() -> Text {
  _ = Probe.connect() catch e { return "{e}" }
  panic("it connected")
}

test "a failure to connect says what to check when there's no chip" with Pins = plain_board() {
  Pins.schedule(:unplug)
  expect why_connecting_fails() == "no chip answers: check the cable and the board's power"
}

test "a failure to connect says what's wrong with the table, and where" with Pins = plain_board() {
  (link, text) = each<(u32, Text)>(
    (0xe000_0000, "the component table loops back to 0xe0000000"),
    (0x2001, "the component table has a bad link, to 0x00002001"),
    (0x2000, "the component table has a bad entry at 0x00002000"),
    (0x3000, "can't read the component table: bus fault at 0x00003000"),
  )

  Pins.poke(0xe000_0000 + 12, link.le_bytes())
  expect why_connecting_fails() == text
}

test "a plug that's pulled during discovery gives a failure, and never half a list" {
  Pins.schedule(:unplug, Size(each(0..26) * 100 + 50))
  _ = Probe.connect() catch e {
    expect e is twowire.ConnectError(:no_answer)
      | twowire.TableError(:not_located | :unreadable(Stopped { reason: :link_lost, .. }))
    return
  }

  panic("it connected")
}

test "a component's side effects reach to its last byte" {
  var probe = Probe.connect()
  Pins.enqueue(0x4000, [1, 2])
  Pins.schedule(:flip, greeting + 66)  // The read's answer is lost.
  expect probe.read(each<u32>(0x4000, 0x401f), 1) == [1] and Pins.queued(0x4000) == [2]
}
