// Makes transfers in any order that the ledger allows, through mishaps, and checks that all that it
// concludes is what the board did. None of the driver above Wire is involved.

import random
import ../board { Board, BusAccess, Device, Mishap }
import ../pins { Pins }
import ./wire { Wire }

// The board's one device is a FIFO, so that each load has a result of its own. Its last word is
// half missing.
const fifo_size = 22
const steps = 3000

type Seed = Int where 0 <= it < 12
type Event = line_reset | transfer(Command, u32, Reply)
data Session { events: List<Event>, queued: List<u32>, log: List<BusAccess> }

// Knows just enough to choose transfers that the ledger allows.
data Player {
  rng: random.Rng,
  wire: Wire = Wire.new(50),
  events: List<Event> = [],
  is_in_step: Bool = false,
  is_identified: Bool = false,
  offset: Int? = none,  // The address register, give or take a block.
}

fn Player.choose(edit self) -> Command {
  if not @is_identified { return :identify }
  if @events.last() is some(:transfer(command, _, reply)) and @rng.below(3) > 0 {
    if reply == :fault or (command == :fetch and reply != :wait) { return :status }
    if command == :status { return :clear }
  }

  if @offset is some(offset) and @rng.below(3) > 0 {
    accesses = [Command.read8, :write8, :read16, :write16, :read32, :write32]
    return accesses[@rng.below(if offset % 4 == 0 { 6 } else if offset % 2 == 0 { 4 } else { 2 })]
  }

  others = [Command.set_address, :set_address, :fetch, :fetch, :fetch, :status, :clear, :identify]
  others[@rng.below(others.size)]
}

fn Player.step(edit self) {
  if not @is_in_step {
    @wire.reset_line()
    @events.push(:line_reset)
    @is_identified = false
  }

  command = @choose()
  word = if command == :set_address { u32(@rng.below(fifo_size)) } else { u32.wrap(@rng.next()) }
  reply = @wire.transfer(command, word)
  @events.push(:transfer(command, word, reply))
  @is_in_step = reply != :no_answer
  if reply is not :ok(_) {
    if reply != :wait { @offset = none }
    return
  }

  match command {
    :identify => @is_identified = true
    :set_address => @offset = Int(word)
    :clear | :status => @offset = none
    :read8 | :write8 => @offset = @offset.map(offset => offset + 1)
    :read16 | :write16 => @offset = @offset.map(offset => offset + 2)
    :read32 | :write32 | :fetch | :locate_table => {}
  }
}

fn play(seed: Seed) -> Session {
  tested claim replay(result.events) is some(ledger) and has_every_arrival(ledger, result.log)
  tested claim replay(result.events) is some(ledger)
    and is_in_order_within(ledger.confirmed, bytes_on_bus(result))

  // It isn't truthful just by concluding nothing.
  tested claim replay(result.events) is some(ledger)
    and ledger.confirmed.size > 0
    and ledger.missed.size > 0

  var player = Player { rng: random.new(seed) }, calm_from = 0
  fifo = Device { name: "fifo", kind: :fifo, start: 0, size: fifo_size, latency: (seed % 3) * 5us }
  var board = Board.new([fifo], block_size: 8 << (seed % 2))
  queued = List.filled_by(steps, _ => u32.wrap(player.rng.next()))
  board.enqueue(0, queued) catch _ { panic("the FIFO is there") }
  board.start_log()

  for _ in 0..steps {
    // The answer and the command are short, so they get more than their share of the mishaps.
    if board.pulses >= calm_from and player.rng.below(3) == 0 {
      pulse = player.rng.below(if player.rng.below(2) == 0 { 16 } else { 56 })
      board.schedule([Mishap.flip, :flip, :flip, :reset, :unplug][player.rng.below(5)], pulse)
      board.schedule(:plug_in, pulse + 3)
      calm_from = board.pulses + pulse + 56
    }

    with Pins = edit board { player.step() }
  }

  with Pins = edit board { Pins.pause(1_000_000) }
  Session { events: player.events, queued, log: board.log() }
}

// Returns none if a transfer wasn't allowed, or if a fault was blamed on an access inside the FIFO.
spec fn replay(events: [Event]) -> Ledger? {
  var ledger = Ledger {}
  for event in events {
    match event {
      :line_reset => ledger = ledger.after_line_reset()
      :transfer(command, word, reply) => {
        if not ledger.allows(command) { return none }
        ledger = ledger.after(command, word, reply)
      }
    }

    if ledger.faulted is some(access) and access.address + access.width <= fifo_size { return none }
  }

  ledger
}

spec fn has_every_arrival(ledger: Ledger, log: [BusAccess]) -> Bool {
  every made in log {
    log.count_of(made) + ledger.missed.count(access => is_same(access, made))
      <= ledger.sent.count(access => is_same(access, made))
  }
}

spec fn is_same(access: Access, made: BusAccess) -> Bool {
  access.address == made.address and access.width == made.width and access.value == made.value
}

spec fn bytes_on_bus(session: Session) -> [Byte] {
  var bytes: [Byte] = [], loads = 0
  for made in session.log {
    word = made.value else session.queued.get(loads) else 0
    if made.value is none { loads += 1 }
    for i in 0..made.width {
      value = u8((word >> (8 * i)) & 0xff)
      bytes = bytes + [Byte { address: made.address + i, value, is_write: made.value is not none }]
    }
  }

  bytes
}

spec fn is_in_order_within(some_bytes: [Byte], all_bytes: [Byte]) -> Bool {
  var found = 0
  for byte in all_bytes {
    if some_bytes.get(found) == byte { found += 1 }
  }

  found == some_bytes.size
}

test "the ledger concludes nothing that the board didn't do" { _ = play(Seed(each(0..12))) }
