import ../board { Board, Cable, Device }
import ../pins { Pins }
import ../twowire { Options, Probe, Reason, Request, Stopped }
import ./helpers { fifo, pattern, ram, test_board }
import ./timing { after_transfers, line_reset_pulses }

with Pins = test_board()

// 1.25 MHz has a half period of 400 ns, and is the fastest of our speeds that this cable can carry.
fn long_cable(seed: Int) -> Cable { Cable { settle_ns: 350, seed } }

test "a good cable runs at full speed" {
  var probe = Probe.connect(Options { fastest_hz: 2_000_000 })
  expect probe.read(ram, 200) == pattern(0, 200)
  expect probe.clock_hz() == 2_000_000 and probe.stats().wire_errors == 0

  // The trial's line reset, and the start of each of its rounds, are at the slowest speed.
  slow_pulses = line_reset_pulses + 8 * 8
  expect Pins.elapsed() == slow_pulses * 100us + ((Pins.pulses - slow_pulses) / 2) * 1us
}

test "connecting finds the fastest speed that a long cable can carry" {
  Pins.set_cable(long_cable(each(0..20)))
  probe = Probe.connect()
  expect probe.clock_hz() == 1_250_000 and probe.stats().wire_errors == 0
}

test "the clock slows when a cable goes bad, and recovers when it's mended" {
  var probe = Probe.connect()
  Pins.set_cable(long_cable(each(0..20)))
  probe.write(ram + 1, pattern(50, 200))
  probe.write_word(fifo, 7)
  expect probe.clock_hz() == 1_250_000
  expect Pins.peek(ram, 202) == [u8(0)] + pattern(50, 200) + [u8(201)] and Pins.queued(fifo) == [7]

  Pins.set_cable(Cable {})
  for _ in 0..4 { expect probe.read(ram + 1, 200) == pattern(50, 200) }
  expect probe.clock_hz() == 10_000_000
}

test "trials of a faster clock cost little on a cable that stays bad" {
  Pins.set_cable(long_cable(1))
  var probe = Probe.connect()
  before = Pins.pulses
  for _ in 0..40 { expect probe.read(ram, 240) == pattern(0, 240) }
  ideal = 40 * after_transfers(60 + 15 + 1)
  expect ideal < Pins.pulses - before < ideal * 102 / 100
}

// Reading its status leaves the chip's address register on its FIFO.
fn uart_board(cable: Cable) -> Board {
  var board = Board.new([
    Device { name: "status", kind: :ram, start: 0x1000, size: 4 },
    Device { name: "uart", kind: :fifo, start: 0x1004, size: 4 },
  ])

  board.enqueue(0x1004, [1, 2, 3])
  board.set_cable(cable)
  board
}

test "polling over a long cable takes nothing from the FIFO next door"
    with Pins = uart_board(long_cable(6628)) {
  var probe = Probe.connect()
  for _ in 0..330 { _ = probe.read_word(0x1000) }
  expect probe.stats().wire_errors == 0
  expect Pins.queued(0x1004) == [1, 2, 3]
}

test "connecting again over a long cable takes nothing from a FIFO"
    with Pins = uart_board(long_cable(251)) {
  var probe = Probe.connect()
  for _ in 0..330 { _ = probe.read_word(0x1000) }
  expect Pins.queued(0x1004) == [1, 2, 3]
  _ = Probe.connect()
  expect Pins.queued(0x1004) == [1, 2, 3]
}

fn slow_ram_on_cable(latency: Duration, cable: Cable) -> Board {
  var board = Board.new([Device { name: "slow", kind: :ram, start: 0, size: 4, latency }])
  board.set_cable(cable)
  board
}

test "a long write finishes on a cable that's only just too slow"
    with Pins = slow_ram_on_cable(30s, Cable { settle_ns: 201, seed: each(0..20) }) {
  var probe = Probe.connect(Options { patience: 1m })
  probe.write(0, [1, 2, 3, 4])
  expect Pins.peek(0, 4) == [1, 2, 3, 4]
}

test "on a cable that some speed suits, only an access's own time decides how it ends" {
  // At this half period, from about 1 bit in 5,000 to 1 in 300 is wrong.
  half_period_ns = each(400, 3200, 25_600)
  settle_ns = Size(half_period_ns + (half_period_ns * each(1, 3, 6, 15)).ceil_div(1000))
  latency = each(1ms, 900ms, 50s, 1h)
  request = each<Request>(:read(0, 4), :write(0, [1, 2, 3, 4]))
  var board = slow_ram_on_cable(latency, Cable { settle_ns, seed: settle_ns })
  var probe = with Pins = edit board { Probe.connect(Options { patience: 1m }) }
  if each(true, false) { probe.mark_side_effects(0, 4) }

  var reason: Reason? = none
  with Pins = edit board { _ = probe.run([request]) } catch Stopped(stopped) {
    reason = stopped.reason
  }

  expect reason == if latency > 1m { some(Reason.stalled) } else { none }
}

test "a cable that's bad at every speed is given up on" {
  var probe = Probe.connect()
  Pins.set_cable(Cable { noise: each(0.05, 0.5, 1.0), seed: each(0..5) })
  expect probe.read(ram, 200) fails Stopped { reason: :link_lost, .. }
  expect probe.clock_hz() == 10_000
  expect Probe.connect() fails :no_answer
}

test "the clock never goes below its limit" {
  Pins.set_cable(long_cable(0))
  expect Probe.connect(Options { slowest_hz: 5_000_000 }) fails :no_answer
}
