// Reads and writes a board's memory through a two-wire debug port.

pub module

// No reply from a chip, and no table, can put an index or a sum out of range.
must only panic explicitly

import ./driver/batch { Halt }
import ./driver/chart { Chart }
import ./driver/checked
import ./driver/components
import ./driver/line { Line }
import ./driver/link { Link }
import ./driver/pace { Pace }
import ./driver/plan
import ./driver/policy
import ./driver/read_back
import ./driver/rules { Job }
import ./driver/scope { Scope }
import ./driver/snapshot
import ./driver/snapshot_rules { Order, has_true_refusals }
import ./driver/survey
import ./pins { Pins }

pub type Attempts = policy.Attempts
pub type CheckedWrite = checked.CheckedWrite
pub type Component = components.Component
pub type ComponentKind = components.ComponentKind
pub type ConnectError = link.ConnectError
pub type CutShort = survey.CutShort
pub type Difference = snapshot.Difference
pub type DifferenceKind = snapshot.DifferenceKind
pub type Hertz = pace.Hertz
pub type OutOfRange = batch.OutOfRange
pub type Reason = batch.Reason
pub type Request = plan.Request
pub type Run = checked.Run
pub type RunKind = checked.RunKind
pub type Snapshot = snapshot.Snapshot
pub type Span = snapshot.Span
pub type SpanKind = snapshot.SpanKind
pub type Stopped = batch.Stopped
pub type TableError = components.TableError

pub data Options {
  // The clock runs as fast as the cable allows, between these limits. If they cross, it stays at
  // fastest_hz. Connecting trusts the cable with slowest_hz, and spends 100 to 200 pulses at that
  // speed for each speed that it tries, or more on a noisy cable.
  fastest_hz: Hertz = 10_000_000,
  slowest_hz: Hertz = 10_000,

  // How long to wait for one access, before it's abandoned as stalled. One that has to be redone
  // gets this long again, up to a point.
  patience: Duration = 1s,

  // How many tries in a row may get nowhere at one speed. Progress restores them, and so does each
  // WAIT from a busy chip. When they run out, the probe searches for a faster speed that works, and
  // the link counts as lost if it finds none.
  attempts: Attempts = 16,
}

// What has happened since the probe began to connect.
pub data Stats {
  pulses: Int,
  waits: Int,
  wire_errors: Int,  // Transfers that were damaged, or that got no answer, outside speed trials.
  resets: Int,       // Times that the chip was found to have been reset.
}

pub type Probe { chip: Link, chart: Chart, pub readonly components: List<Component> }
  // No access is left in the pipeline between calls.
  claim @chip.awaited() is none

  // Another probe may use the port between calls, and the cable may be moved. So the ledger then
  // doesn't know which chip is there, and allows nothing but `identify` until it does.
  claim @chip.ledger() == @chip.ledger().after_leaving()

  // The next call, which may be another probe's, finds the chip between transfers.
  claim @chip.ledger().is_in_step

  // The components are the chart's, so what the table marks is marked. No mark is ever forgotten.
  claim @chart.layout.components == @components
  claim every method { @chart.marks.includes(old @chart.marks) }

  // Each batch runs with the chart as it is.
  claim every method {
    before batch.run(_, chart, _) { chart == old @chart }
  }

  // Nothing is sent that the table shows to lie across a component's edge.
  claim every method {
    rules.keeps_to_edges(@components, old @chip.ledger(), @chip.ledger())
  }

  // Every pulse is one that the ledger was told of.
  claim every method { @chip.has_counted_pulses(old @chip) }

// Wakes the chip and reads its component table, which says where there are side effects and
// where one component ends and the next begins.
pub fn Probe.connect(options: Options = Options {}) -> Probe fails ConnectError | TableError
    uses Pins {
  claim if succeeds {
    last components.discover returned found and result.chart == found
  }

  claim never uses Pins except [Link.open, Link.locate_table, batch.run, Link.leave]
  claim terminates

  var chip = open_link(options)
  chart = take_turn(edit chip, port => components.discover(edit port))
  Probe { chip, components: chart.layout.components, chart }
}

// For a board whose table is broken. Nothing is known to have side effects until you mark it,
// and no component's edges are known.
pub fn Probe.connect_without_table(options: Options = Options {}) -> Probe fails ConnectError
    uses Pins {
  claim never uses Pins except [Link.open, Link.leave]
  claim terminates

  var chip = open_link(options)
  chip.leave()
  Probe { chip, chart: Chart.new(), components: [] }
}

fn open_link(options: Options) -> Link {
  claim before Pace.new(fastest, slowest) {
    fastest == options.fastest_hz and slowest == options.slowest_hz
  }

  limits = Pace.new(options.fastest_hz, options.slowest_hz)
  Link.open(Line.new(limits), options.attempts, options.patience)
}

// Does one call's work, and then leaves the port, whether or not that failed.
fn take_turn<T, E>(edit chip: Link, work: fn(edit Link) -> T fails E) -> T fails E {
  answer = work(edit chip) catch e {
    chip.leave()
    fail e
  }

  chip.leave()
  answer
}

// Returns the first component that has this name.
pub fn Probe.component(self, name: Str) -> Component? {
  @components.first_where(component => component.name == name)
}

pub fn Probe.part_number(self) -> u16 { @chip.identity.part_number }

// The speed that the clock is set to now. Slow pins may make it run slower.
pub fn Probe.clock_hz(self) -> Int { @chip.policy.speed.hertz() }

pub fn Probe.stats(self) -> Stats {
  Stats {
    pulses: @chip.line.wire.pulses,
    waits: @chip.policy.waits,
    wire_errors: @chip.policy.errors,
    resets: @chip.resets,
  }
}

// Says that reading or writing these bytes has side effects. An access that touches any of them is
// never repeated if it may have arrived, and isn't split up to look for a fault.
pub fn Probe.mark_side_effects(edit self, address: u32, size: Size) {
  claim every byte in address..address + size { @chart.marks.has(byte) }

  @chart.mark(address, size)
}

// Carries out the requests in order, as one pipeline. The result has the bytes that each one read,
// and an empty list for each write.
pub fn Probe.run(edit self, requests: [Request]) -> List<List<u8>> fails OutOfRange | Stopped
    uses Pins {
  // driver/rules.stet defines these, and driver/ledger.stet what the transfers show.
  spec job = old @job(requests)
  claim if succeeds { job.is_done(result, @chip.ledger()) }
  claim if fails Stopped(stopped) { job.has_stopped(stopped, @chip.ledger()) }
  claim if fails OutOfRange(_) { @has_refused(job) }

  claim never uses Pins except [batch.run, Link.leave]
  claim terminates

  take_turn(edit @chip, chip => batch.run(edit chip, @chart, requests)) catch Halt(halt) {
    fail take halt.stopped
  }
}

spec fn Probe.job(self, requests: [Request]) -> Job { @chart.job(requests, @chip.ledger()) }

// A request is out of range, and the clock hasn't moved.
spec fn Probe.has_refused(self, job: Job) -> Bool {
  not job.is_in_range() and @chip.ledger() == job.before and Pins.set_clock never called
}

pub fn Probe.read(edit self, address: u32, size: Size) -> List<u8> fails OutOfRange | Stopped
    uses Pins {
  spec job = old @job([:read(address, size)])
  claim if succeeds { job.is_done([result], @chip.ledger()) }
  claim if fails Stopped(stopped) { job.has_stopped(stopped, @chip.ledger()) }
  claim if fails OutOfRange(_) { @has_refused(job) }

  var results = @run([:read(address, size)])
  results.remove(0)
}

pub fn Probe.write(edit self, address: u32, bytes: [u8]) fails OutOfRange | Stopped uses Pins {
  spec job = old @job([:write(address, bytes)])
  claim if succeeds { job.is_done([[]], @chip.ledger()) }
  claim if fails Stopped(stopped) { job.has_stopped(stopped, @chip.ledger()) }
  claim if fails OutOfRange(_) { @has_refused(job) }

  _ = @run([:write(address, bytes)])
}

// Reads a little-endian word, in one access if the address is a multiple of 4 and the word
// doesn't straddle a component's edge.
pub fn Probe.read_word(edit self, address: u32) -> u32 fails OutOfRange | Stopped uses Pins {
  spec job = old @job([:read(address, 4)])
  claim if succeeds { job.is_done([result.le_bytes()], @chip.ledger()) }
  claim if fails Stopped(stopped) { job.has_stopped(stopped, @chip.ledger()) }
  claim if fails OutOfRange(_) { @has_refused(job) }

  @read(address, 4).load_le32(0)
}

// Writes a little-endian word, in one access if the address is a multiple of 4 and the word
// doesn't straddle a component's edge.
pub fn Probe.write_word(edit self, address: u32, word: u32) fails OutOfRange | Stopped uses Pins {
  spec job = old @job([:write(address, word.le_bytes())])
  claim if succeeds { job.is_done([[]], @chip.ledger()) }
  claim if fails Stopped(stopped) { job.has_stopped(stopped, @chip.ledger()) }
  claim if fails OutOfRange(_) { @has_refused(job) }

  @write(address, word.le_bytes())
}

// Writes as `write` does, and then reads the bytes back to see which of them took. It fails only if
// the write does. Bytes that a snapshot would skip for their side effects aren't read back.
pub fn Probe.checked_write(edit self, address: u32, bytes: [u8]) -> CheckedWrite
    fails OutOfRange | Stopped uses Pins {
  // driver/checked_rules.stet defines these.
  spec patch = old @chart.patch(address, bytes, @chip.ledger())
  claim if succeeds { patch.is_done(result, @chip.ledger()) }

  // Rule 9. It fails just as `write` does, so with some of the write unconfirmed and nothing read.
  spec job = old @job([:write(address, bytes)])
  claim if fails Stopped(stopped) { job.has_stopped(stopped, @chip.ledger()) }
  claim if fails OutOfRange(_) { @has_refused(job) }

  claim never uses Pins except [batch.run, Link.leave]
  claim terminates

  take_turn(edit @chip, chip => read_back.run(edit chip, @chart, address, bytes)) catch Halt(halt) {
    fail take halt.stopped
  }
}

// Reads all that it safely can of this range, and says of each other address why it has no data.
// Exploring reads unlisted memory too, and so can set off a register that nobody has marked.
pub fn Probe.snapshot(edit self, address: u32, size: Size, explore: Bool = false) -> Snapshot
    fails OutOfRange | CutShort uses Pins {
  // driver/snapshot_rules.stet defines these.
  spec order = Order {
    start: address,
    end: address + size,
    is_exploring: explore,
    marks: old @chart.marks,
    components: old @components,
    before: old @chip.ledger(),
  }

  claim if succeeds {
    order.has_got_to(address + size, result, @chip.ledger()) and has_true_refusals(result)
  }

  claim if fails CutShort(cut) { order.has_stopped(cut, @chip.ledger()) }
  claim (fails OutOfRange(_)) == (address + size > 1 << 32)
  claim if fails OutOfRange(_) { Pins.set_clock never called }

  claim never uses Pins except [batch.run, Link.leave]
  claim terminates

  scope = Scope { chart: @chart, includes_unlisted: explore }
  take_turn(edit @chip, chip => survey.run(edit chip, scope, address, size))
}
