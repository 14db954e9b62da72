// Takes snapshots of random boards, beside a model that goes one address at a time. Their tables
// may leave devices out, overlap them, and list memory that isn't there.

import random
import ../board { Board, BusAccess, Device, DeviceKind }
import ../pins { Pins }
import ../twowire { Component, CutShort, Probe, Request, Snapshot, SpanKind }
import ./entries { entry_from_last, field_at }
import ./helpers { pull_plug_after, scatter_mishaps }

// Each board's devices lie in this many bytes.
const room = 48

// What one address holds.
data Cell { kind: SpanKind, value: u8? = none }

data Model {
  base: Int,
  block_size: Int,
  devices: List<Device>,
  memory: List<u8>,
  listed: List<Component>,
  marked: Set<Int>,
  start: Int,
  end: Int,
  is_exploring: Bool,
}

fn Model.holds(self, address: Int, width: Int) -> Bool {
  @listed.any(entry => entry.start <= address and address + width <= Int(entry.start) + entry.size)
}

fn Model.device_of(self, address: Int, width: Int) -> Device? {
  @devices.first_where(device => {
    device.start <= address and address + width <= Int(device.start) + device.size
  })
}

// The first address and the width of the widest access over this address, of bytes that are
// allowed.
fn Model.access_over(self, address: Int, is_allowed: fn(Int) -> Bool) -> (Int, Int) {
  for width in [4, 2] {
    first = address - address % width
    bytes = List.filled_by(Size(width), i => first + i)
    is_split = bytes.any(byte => @holds(byte, 1)) and not @holds(first, width)
    if not is_split and bytes.all(byte => is_allowed(byte)) { return (first, width) }
  }

  (address, 1)
}

fn Model.left_out_as(self, address: Int) -> SpanKind? {
  (first, width) = @access_over(address, _ => true)
  for byte in first..first + width {
    if @marked.has(byte) { return :skipped }
  }

  if @is_exploring or @holds(address, 1) { none } else { :unlisted }
}

fn Model.is_edge(self, address: Int) -> Bool {
  @listed.any(entry => {
    entry.size > 0 and (address == entry.start or address == Int(entry.start) + entry.size)
  })
}

// Returns each address's cell, the accesses that succeed, and how many stall.
fn Model.run(self) -> (List<Cell>, List<BusAccess>, Int) {
  var cells = List<Cell>(), log = List<BusAccess>(), stalls = 0, stalled_until = 0
  for address in @start..@end {
    if @left_out_as(address) is some(kind) {
      cells.push(Cell { kind })
      continue
    }

    if address < stalled_until {
      cells.push(Cell { kind: :stalled })
      continue
    }

    from = max(@start, stalled_until)
    wide = @access_over(address, byte => from <= byte < @end and @left_out_as(byte) is none)
    (first, width) = if @device_of(wide.0, wide.1) is none { (address, 1) } else { wide }
    match @device_of(first, width) {
      none => cells.push(Cell { kind: :refused })
      some(device) if device.latency > 1s => {
        cells.push(Cell { kind: :stalled })
        stalls += 1
        stalled_until = first + width
        while not @is_edge(stalled_until)
            and (@holds(address, 1) or stalled_until % @block_size != 0) {
          stalled_until += 1
        }
      }
      some(_) => {
        cells.push(Cell { kind: :data, value: @memory[address - @base] })
        if address == first { log.push(BusAccess { address: u32(first), width }) }
      }
    }
  }

  (cells, log, stalls)
}

fn random_devices(base: Int, edit rng: random.Rng) -> List<Device> {
  var devices = List<Device>(), at = 0
  while at < room {
    size = min(1 + rng.below(10), room - at)
    kind = [DeviceKind.ram, :ram, :rom, :fifo][rng.below(4)]
    latency = [0s, 0s, 0s, 0s, 5us, 1h][rng.below(6)]
    if rng.chance(0.8) {
      devices.push(Device { name: "device", kind, start: u32(base + at), size: u32(size), latency })
    }

    at += size
  }

  devices
}

data Bench { target: Board, probe: Probe, model: Model }

fn Bench.new(edit rng: random.Rng) -> Bench {
  base = [0, 0x1000, (1 << 32) - room][rng.below(3)]
  block_size = 8 << rng.below(3)
  devices = random_devices(base, edit rng)
  var target = Board.new(devices, block_size), memory = rng.bytes(room)
  for nth, device in devices {
    edit bytes = memory[device.start - base..device.start - base + device.size]
    if device.kind == :fifo { bytes.fill(0) } else { target.poke(device.start, bytes) }
    if rng.chance(0.25) {
      offset = rng.below(room)
      size = min(rng.below(16), room - offset)
      target.poke(field_at(entry_from_last(nth), :start), u32(base + offset).le_bytes())
      target.poke(field_at(entry_from_last(nth), :size), u32(size).le_bytes())
    }
  }

  var probe = with Pins = edit target {
    if rng.chance(0.8) { Probe.connect() } else { Probe.connect_without_table() }
  }

  var marked = Set<Int>()
  for entry in probe.components.filter(entry => entry.has_side_effects) {
    for offset in 0..Int(entry.size) { marked.add(entry.start + offset) }
  }

  for _ in 0..rng.below(3) {
    (address, size) = (base + rng.below(room), Size(rng.below(4)))
    probe.mark_side_effects(u32(address), size)
    for offset in 0..size { marked.add(address + offset) }
  }

  model = Model {
    base,
    block_size,
    devices,
    memory,
    listed: probe.components,
    marked,
    start: base + rng.below(12),
    end: base + room - rng.below(12),
    is_exploring: rng.chance(0.6),
  }

  target.start_log()
  Bench { target, probe, model }
}

fn Bench.snapshot(edit self) -> Snapshot {
  with Pins = edit @target {
    @probe.snapshot(u32(@model.start), Size(@model.end - @model.start), @model.is_exploring)
  }
}

// Also checks that the spans follow on from each other, and that neighbors differ.
fn cells_of(snapshot: Snapshot, start: Int) -> List<Cell> {
  var cells = List<Cell>()
  for span in snapshot.spans {
    expect span.address == start + cells.size and cells.last()?.kind != span.kind
    for at in 0..span.size {
      cells.push(Cell { kind: span.kind, value: span.bytes.get(at) })
    }
  }

  expect snapshot.address == start and snapshot.end == start + cells.size
  cells
}

test "a snapshot has the model's spans, accesses and waits, and takes one batch's pulses" {
  var rng = random.new(each(0..1000))
  var bench = Bench(edit rng)
  var twin = copy bench
  (cells, log, stalls) = bench.model.run()
  snapshot = bench.snapshot()
  expect cells_of(snapshot, bench.model.start) == cells and bench.target.log() == log
  expect (bench.target.elapsed() - twin.target.elapsed()).seconds() == stalls

  if cells.any(cell => cell.kind is :refused | :stalled) { return }
  spans = snapshot.spans.filter(span => span.kind == :data)
  requests = spans.map(span => Request.read(span.address, span.size))
  _ = with Pins = edit twin.target { twin.probe.run(requests) }
  expect bench.target.pulses == twin.target.pulses
}

test "through flips, resets and loose plugs, a snapshot agrees with the model as far as it gets" {
  var rng = random.new(each(0..600))
  var bench = Bench(edit rng)
  mishaps = rng.below(13)
  scatter_mishaps(edit bench.target, edit rng, mishaps, [:flip, :flip, :unplug, :reset])
  is_pulled = rng.chance(0.3)
  if is_pulled { pull_plug_after(edit bench.target, edit rng, mishaps) }

  model = copy bench.model
  (snapshot, end) = (bench.snapshot(), model.end) catch CutShort(cut) {
    expect is_pulled and cut.reason == :link_lost
    (cut.snapshot, Int(cut.address))
  }

  expect cells_of(snapshot, model.start) == model.run().0[..end - model.start]
  for access in bench.target.log() {
    expect access.value is none
    for byte in Int(access.address)..Int(access.address) + access.width {
      expect model.start <= byte < model.end and not model.marked.has(byte)
      expect model.left_out_as(byte) is none
    }
  }
}
