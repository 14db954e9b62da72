// A tour of the probe, on a simulated board.

import codec
import twowire { Probe, Stopped }
import twowire/board { Board, Cable, Device }
import twowire/pins { Pins }

const sram: u32 = 0x2000_0000
const uart: u32 = 0x4000_0000

fn clients_board() -> Board {
  var target = Board.new([
    Device { name: "flash", kind: :rom, start: 0, size: 0x1000, latency: 10us },
    Device { name: "sram", kind: :ram, start: sram, size: 0x4000 },
    Device { name: "uart", kind: :fifo, start: uart, size: 4 },
  ])

  target.poke(0x3fa, "firmware 1.4")
  target.poke(sram, [0xee; 8])
  target.enqueue(uart, ['o', 'k'])
  target
}

// Code that uses the probe doesn't know what provides the pins.
fn look_around(edit probe: Probe) {
  Console.print("Part {probe.part_number()} at {probe.clock_hz().with_commas()} Hz:")
  for component in probe.components {
    note = if component.has_side_effects { ", with side effects" } else { "" }
    Console.print("  0x{component.start.hex(8)} {component.name}, {component.size} bytes{note}")
  }

  Console.print("Across a block's edge: {probe.read(0x3fa, 12).utf8_lossy()}")

  results = probe.run([:write(sram + 1, [1, 2, 3, 4, 5]), :read(sram, 8)])
  Console.print("After an unaligned write: {codec.hex(results[1])}")

  _ = probe.read(sram + 0x3ffb, 16) catch Stopped(stopped) {
    Console.print("Off the end of sram: {stopped}, after {stopped.partial.size} good bytes")
    stopped.partial
  }
}

fn copy_firmware(edit probe: Probe) {
  firmware = probe.read(0, 0x1000)
  probe.write(sram, firmware)
  verdict = if probe.read(sram, firmware.size) == firmware { "intact" } else { "DAMAGED" }
  stats = probe.stats()
  Console.print("On a bad cable: copied {firmware.size} bytes {verdict}")
  Console.print("  wire errors: {stats.wire_errors}, resets: {stats.resets}")
  Console.print("  the clock is now {probe.clock_hz().with_commas()} Hz")
}

// Each read takes a byte out of the UART, so the probe never repeats one that may have arrived.
fn read_uart(edit probe: Probe) {
  results = probe.run([:read(uart, 1), :read(uart, 1)])
  Console.print("From the UART: {(results[0] + results[1]).utf8_lossy()}")
}

fn main() {
  var target = clients_board()
  var probe = with Pins = edit target { Probe.connect() }
  with Pins = edit target { look_around(edit probe) }

  target.set_cable(Cable { settle_ns: 350, noise: 0.0001 })
  target.schedule(:reset, after_pulses: 50_000)
  with Pins = edit target {
    copy_firmware(edit probe)
    read_uart(edit probe)
  }
}
