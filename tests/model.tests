// Runs generated batches through generated mishaps, beside a model that has no wire or pipeline.

import random
import ../board { Board, Cable, Device, Mishap }
import ../pins { Pins }
import ../twowire { Probe, Reason, Request, Stopped }
import ./helpers { is_requested, scatter_mishaps }
import ./timing { early_waking, greeting, in_command }

// The RAM is followed by ROM, and then by nothing. Neither ends at a whole word.
const ram_end = 70
const rom_end = 91
const fifo: u32 = 0x100

type Address = u32 where it < 96
type Length = Int where 0 <= it <= 40
type Action = read(Address, Length) | write(Address, Length) | pop | push(u32)
type Batches = List<List<Action>> where it.size <= 4 and it.all(batch => batch.size <= 6)
type Pulse = Int where 0 <= it < 6000
type Mishaps = List<(Mishap, Pulse)> where it.size <= 12
type Latency = Int where 0 <= it <= 30
type BlockBits = Int where 3 <= it <= 7

data Model { memory: List<u8>, queue: List<u32> }

// Goes a byte at a time. Returns what each request read, and the address of the fault, if any.
fn Model.run(edit self, requests: [Request]) -> (List<List<u8>>, u32?) {
  var results = List<List<u8>>()
  for at, request in requests {
    results.push([])
    match request {
      :read(address, _) if address == fifo => {
        results[at].put_le32(if @queue.is_empty() { 0 } else { @queue.remove(0) })
      }
      :write(address, bytes) if address == fifo => @queue.push(bytes.load_le32(0))
      :read(start, size) => for address in start..start + size {
        if address >= rom_end { return (results, u32(address)) }
        results[at].push(@memory[address])
      }
      :write(start, bytes) => for offset, byte in bytes {
        if start + offset >= ram_end { return (results, u32(start + offset)) }
        @memory[start + offset] = byte
      }
    }
  }

  (results, none)
}

fn request_for(action: Action, edit rng: random.Rng) -> Request {
  match action {
    :read(address, size) => :read(address, size)
    :write(address, size) => :write(address, rng.bytes(size))
    :pop => :read(fifo, 4)
    :push(value) => :write(fifo, copy value.le_bytes()[..])
  }
}

data Bench { target: Board, probe: Probe, model: Model, rng: random.Rng }

fn Bench.new(seed: Int, block_bits: BlockBits, latency: Latency) -> Bench {
  var rng = random.new(seed)
  model = Model { memory: rng.bytes(rom_end), queue: [11, 22, 33] }
  devices = [
    Device { name: "ram", kind: :ram, start: 0, size: ram_end, latency: (latency / 2) * 1us },
    Device { name: "rom", kind: :rom, start: ram_end, size: rom_end - ram_end },
    Device { name: "fifo", kind: :fifo, start: fifo, size: 4, latency: latency * 1us },
  ]

  var target = Board.new(devices, block_size: 1 << block_bits)
  target.poke(0, model.memory[..ram_end])
  target.poke(ram_end, model.memory[ram_end..])
  target.enqueue(fifo, model.queue)
  probe = with Pins = edit target { Probe.connect() }
  Bench { target, probe, model, rng }
}

// Runs a batch on both. Returns the reason if the probe stopped short of where the model did.
fn Bench.compare(edit self, actions: [Action]) -> Reason? {
  requests = actions.map(action => request_for(action, edit @rng))
  @target.start_log()
  var stop: Stopped? = none
  results = with Pins = edit @target {
    @probe.run(requests) catch Stopped(stopped) {
      stop = stopped
      stopped.finished + [stopped.partial]
    }
  }

  expect @target.log().all(access => is_requested(access, requests))
  expect @target.clashes == @target.early_clashes
  if stop is some(stopped) and stopped.reason != :fault {
    @compare_cut_short(requests, stopped)
    return stopped.reason
  }

  expect (results, stop?.address) == @model.run(requests)
  expect @target.peek(0, ram_end) == @model.memory[..ram_end]
  expect @target.queued(fifo) == @model.queue
  none
}

// The model runs everything before the stop. Only the one access there is in doubt.
fn Bench.compare_cut_short(edit self, requests: [Request], stopped: Stopped) {
  current = requests[stopped.finished.size]
  done: Request = match current {
    _ if stopped.address == fifo => :read(0, 0)
    :read(start, _) => :read(start, stopped.address - start)
    :write(start, bytes) => :write(start, copy bytes[..stopped.address - start])
  }

  expected = @model.run(requests[..stopped.finished.size] + [done])
  expect (stopped.finished + [stopped.partial], none) == expected

  memory = @target.peek(0, ram_end)
  for address, byte in memory {
    if byte != @model.memory[address] {
      expect stopped.address <= address < stopped.address + 4
      expect current is :write(start, bytes) and byte == bytes[address - start]
    }
  }

  if @target.queued(fifo) != @model.queue {
    expect stopped.reason == :uncertain and stopped.address == fifo
    _ = @model.run([current])
    expect @target.queued(fifo) == @model.queue
  }

  @model.memory[..ram_end].copy_from(memory)
}

// Four flips can turn one command or word into another, and then nothing shows that it was damaged.
// So this drops a flip that would be the fourth within a word's length.
fn without_fourth_flips(mishaps: Mishaps) -> List<(Mishap, Pulse)> {
  var kept = List<(Mishap, Pulse)>()
  for (mishap, pulse) in mishaps.sorted_by(((_, pulse)) => pulse) {
    recent_flips = kept.count(((other, at)) => other == :flip and at > pulse - 40)
    if mishap != :flip or recent_flips < 3 { kept.push((mishap, pulse)) }
  }

  kept
}

test "four flips can forge a command, and any three of them can't" {
  // Together they turn set_address into read16.
  spared = each<Int?>(none, 1, 3, 5, 7)
  var bench = Bench(0, 3, 0)
  for pulse in [1, 3, 5, 7] {
    if pulse != spared { bench.target.schedule(:flip, Size(greeting + pulse)) }
  }

  bench.target.start_log()
  requests: List<Request> = [:read(fifo, 4)]
  results = with Pins = edit bench.target {
    bench.probe.run(requests) catch _ { [] }
  }

  expect bench.target.log().all(access => is_requested(access, requests)) == (spared is not none)
  if spared is not none { expect results == [[11, 0, 0, 0]] }
}

test "three flips near the end of a line reset can make the chip answer early, and do no harm" {
  var bench = Bench(0, 3, 0)
  for pulse in [in_command] + early_waking { bench.target.schedule(:flip, Size(pulse)) }
  expect bench.compare([:pop]) is none and bench.target.clashes == 4
}

test "the probe agrees with the model through flips, resets and loose plugs" (
  batches: Batches,
  mishaps: Mishaps,
  seed: Int,
  block_bits: BlockBits,
  latency: Latency,
) {
  var bench = Bench(seed, block_bits, latency)
  for (mishap, pulse) in without_fourth_flips(mishaps) {
    bench.target.schedule(mishap, pulse)
    if mishap == :unplug {
      bench.target.schedule(:plug_in, pulse + 1 + bench.rng.below(300))
    }
  }

  was_reset = mishaps.any(((mishap, _)) => mishap == :reset)
  for actions in batches {
    reason = bench.compare(actions)
    expect reason is none or (reason == :uncertain and was_reset)
  }
}

fn times_covered(address: Int, spans: [(Int, Int)]) -> Int {
  spans.count(((start, size)) => start <= address < start + size)
}

test "a byte that the caller marks is reached as often as it's asked for, and never more" (
  seed: Int,
  block_bits: BlockBits,
  latency: Latency,
) {
  var bench = Bench(seed, block_bits, latency)
  marked = List.filled_by(6, _ => (bench.rng.below(60), 1 + bench.rng.below(6)))
  for (start, size) in marked { bench.probe.mark_side_effects(u32(start), Size(size)) }
  asked = List.filled_by(5, _ => (bench.rng.below(50), bench.rng.below(20)))
  requests = asked.map(((start, size)) => {
    if bench.rng.chance(0.5) {
      Request.read(u32(start), Size(size))
    } else {
      :write(u32(start), bench.rng.bytes(Size(size)))
    }
  })

  scatter_mishaps(edit bench.target, edit bench.rng, 12, [:flip, :flip, :unplug, :unplug, :reset])
  bench.target.start_log()
  is_finished = with Pins = edit bench.target {
    bench.probe.run(requests).size == requests.size
  } catch Stopped(stopped) {
    expect stopped.reason == :uncertain
    false
  }

  made = bench.target.log().map(access => (Int(access.address), access.width))
  for address in 0..ram_end {
    if times_covered(address, marked) == 0 { continue }
    (reached, wanted) = (times_covered(address, made), times_covered(address, asked))
    expect if is_finished { reached == wanted } else { reached <= wanted }
  }
}

fn random_action(edit rng: random.Rng) -> Action {
  (address, size) = (u32(rng.below(80)), rng.below(20))
  match rng.below(6) {
    0 => :pop
    1 => :push(u32.wrap(rng.next()))
    2 | 3 => :read(address, size)
    else => :write(address, size)
  }
}

test "a long session on a noisy cable finishes every batch" {
  seed = each(0..12)
  var bench = Bench(seed, 3 + seed % 5, seed)
  bench.target.set_cable(Cable { settle_ns: 40 * seed, noise: 0.001, seed })
  for _ in 0..60 {
    actions = List.filled_by(5, _ => random_action(edit bench.rng))
    expect bench.compare(actions) is none
  }

  expect bench.probe.stats().wire_errors > 50
}

test "a batch that's cut short, by resets or by a long outage, says just how far it got" {
  seed = each(0..12)
  var bench = Bench(seed, 3 + seed % 5, seed), reasons = Set<Reason>()
  for round in 0..60 {
    bench.target.schedule(if round % 2 == 0 { :reset } else { :unplug }, bench.rng.below(1200))
    actions = List.filled_by(5, _ => random_action(edit bench.rng))
    if bench.compare(actions) is some(reason) { reasons.add(reason) }
    bench.target.schedule(:plug_in)
  }

  expect reasons == Set.of([Reason.uncertain, :link_lost])
}
