// Makes checked writes to random boards. The model is an ordinary write to a copy of the board,
// whose memory is then compared one address at a time, leaving out what a snapshot skips.

import random
import ../board { Board, BusAccess, Device, DeviceKind }
import ../pins { Pins }
import ../twowire { CheckedWrite, Probe, RunKind, Stopped }
import ./helpers { pull_plug_after, scatter_mishaps }

// Each board's devices fill this many bytes.
const room = 48

// What's said of one address.
data Cell { kind: RunKind, value: u8? = none }

data Bench { target: Board, probe: Probe, skipped: Set<Int>, address: u32, bytes: List<u8> }

fn random_devices(base: Int, edit rng: random.Rng) -> List<Device> {
  var devices = List<Device>(), at = 0
  while at < room {
    size = min(1 + rng.below(16), room - at)
    kind: DeviceKind = if rng.chance(0.8) { :ram } else if rng.chance(0.8) { :fifo } else { :rom }
    latency = [0s, 0s, 0s, 5us, 200us][rng.below(5)]
    devices.push(Device { name: "device", kind, start: u32(base + at), size: u32(size), latency })
    at += size
  }

  devices
}

fn Bench.new(edit rng: random.Rng) -> Bench {
  base = [0, 0x1000, (1 << 32) - room][rng.below(3)]
  devices = random_devices(base, edit rng)
  var target = Board.new(devices, block_size: 8 << rng.below(3))
  var probe = with Pins = edit target {
    if rng.chance(0.7) { Probe.connect() } else { Probe.connect_without_table() }
  }

  for device in devices {
    for address in Int(device.start)..Int(device.start) + device.size {
      if device.kind == :ram and rng.chance(0.4) { target.make_stuck(u32(address), 1) }
      if device.kind == :fifo or rng.chance(0.03) { probe.mark_side_effects(u32(address), 1) }
    }
  }

  var skipped = Set<Int>(), twin = copy probe
  snapshot = with Pins = copy target { twin.snapshot(u32(base), room) }
  for span in snapshot.spans.filter(span => span.kind == :skipped) {
    for address in Int(span.address)..span.end() { skipped.add(address) }
  }

  // The values are few, so that a stuck byte is often right.
  offset = rng.below(room)
  bytes = List.filled_by(Size(rng.below(room - offset + 1)), _ => u8(rng.below(4)))
  target.start_log()
  Bench { target, probe, skipped, address: u32(base + offset), bytes }
}

fn Bench.is_skipped(self, access: BusAccess) -> Bool {
  List.filled_by(Size(access.width), i => access.address + i).any(byte => @skipped.has(byte))
}

// Makes an ordinary write, and returns what a checked one should have said.
fn Bench.model(edit self) -> List<Cell> {
  with Pins = edit @target { @probe.write(@address, @bytes) }
  var cells = List<Cell>()
  for access in @target.log() {
    for address in Int(access.address)..access.address + access.width {
      if @skipped.has(address) {
        cells.push(Cell { kind: :unchecked })
        continue
      }

      value = @target.peek(u32(address), 1)[0]
      is_good = value == @bytes[address - @address]
      cells.push(if is_good { Cell { kind: :good } } else { Cell { kind: :wrong, value } })
    }
  }

  cells
}

fn Bench.checked_write(edit self) -> CheckedWrite {
  with Pins = edit @target { @probe.checked_write(@address, @bytes) }
}

// Also checks that the runs follow on from each other, and that neighbors differ.
fn cells_of(answer: CheckedWrite, start: Int) -> List<Cell> {
  var cells = List<Cell>()
  for run in answer.runs {
    expect run.address == start + cells.size and cells.last()?.kind != run.kind
    for at in 0..run.size {
      cells.push(Cell { kind: run.kind, value: run.bytes.get(at) })
    }
  }

  expect answer.is_all_good() == cells.all(cell => cell.kind == :good)
  cells
}

test "a checked write has the model's runs, and makes a write's and a read's accesses but no more" {
  var rng = random.new(each(0..1000))
  var bench = Bench(edit rng)
  var twin = copy bench
  cells = twin.model() catch Stopped(stopped) {
    expect bench.checked_write() fails Stopped {
      reason: stopped.reason,
      address: stopped.address,
      finished: [],
      partial: [],
    }

    expect bench.target.log() == twin.target.log() and bench.target.pulses == twin.target.pulses
    return
  }

  answer = bench.checked_write()
  expect cells_of(answer, bench.address) == cells and answer.reason is none

  _ = with Pins = edit twin.target { twin.probe.read(twin.address, twin.bytes.size) }
  expect bench.target.pulses <= twin.target.pulses
  expect bench.target.log()
    == twin.target.log().filter(access => access.value is not none or not twin.is_skipped(access))
}

test "through flips, resets and loose plugs, a checked write agrees with the model as far as it gets" {
  var rng = random.new(each(0..600))
  var bench = Bench(edit rng)
  var calm = copy bench
  mishaps = rng.below(9)
  scatter_mishaps(edit bench.target, edit rng, mishaps, [:flip, :flip, :unplug, :reset])
  is_pulled = rng.chance(0.5)
  if is_pulled { pull_plug_after(edit bench.target, edit rng, mishaps) }

  var twin = copy bench
  with Pins = edit twin.target {
    twin.probe.write(twin.address, twin.bytes)
  } catch Stopped(stopped) {
    expect bench.checked_write() fails Stopped {
      reason: stopped.reason,
      address: stopped.address,
      finished: [],
      partial: [],
    }

    expect bench.target.log() == twin.target.log()
    return
  }

  answer = bench.checked_write()
  var expected = calm.model()
  if answer.reason is some(reason) {
    rest = answer.runs[answer.runs.size - 1]
    expect is_pulled and reason == :link_lost
    expected[rest.address - bench.address..].fill(Cell { kind: :unchecked })
  }

  expect cells_of(answer, bench.address) == expected
  for access in bench.target.log()[twin.target.log().size..] {
    expect access.value is none and not bench.is_skipped(access)
  }
}
