// Makes a checked write, by an ordinary write and then batches of reads.

part read_back_proof

import ../pins { Pins }
import ./address_set { AddressSet }
import ./batch { OutOfRange, Stopped }
import ./checked { CheckedWrite }
import ./checked_rules { Patch }
import ./layout { Layout }
import ./ledger { Ledger }
import ./link { Link }
import ./plan { Request }
import ./rules { Job }
import ./scope { Scope, end_of }

type Check {
  marks: read AddressSet,
  layout: read Layout,
  bytes: [u8],
  before: ProofOnly<Ledger>,  // As it was before the write.
  answer: CheckedWrite,
}

// It reads back what a snapshot with this scope would read.
pub fn run(edit link: Link, scope: Scope, address: u32, bytes: [u8]) -> CheckedWrite
    fails OutOfRange | Stopped {
  proved require link.awaited() is none, scope.is_exploring
  claim link.awaited() is none and link.has_counted_pulses(old link)
  claim before batch.run(_, given, _, _) { given == scope.marks }

  spec before = old link.ledger()
  spec patch = Patch {
    start: address,
    bytes,
    marks: scope.marks,
    components: scope.layout.listed,
    before,
  }

  spec job = Job {
    requests: [:write(address, bytes)],
    marks: patch.marks,
    components: patch.components,
    before,
  }

  claim if succeeds { patch.is_done(result, link.ledger()) }
  claim if fails Stopped(stopped) { job.has_stopped(stopped, link.ledger()) }
  claim (fails OutOfRange(_)) == not job.is_in_range()
  claim if fails OutOfRange(_) { link.ledger() == before and Pins.set_clock never called }

  _ = batch.run(edit link, scope.marks, scope.layout, [:write(address, bytes)])
  proof writing_is_safe(patch, job, link.ledger())

  var check = Check {
    marks: scope.marks,
    layout: scope.layout,
    bytes,
    before: proof_only(before),
    answer: CheckedWrite.new(address),
  }

  // A batch for each stretch costs no more than one read, whose pipeline stops at each mark too.
  stretches = scope.stretches(address, Int(address) + bytes.size)
  for at, stretch in stretches {
    invariant check.patch() == patch
      and check.keeps_rules(link)
      and link.has_counted_pulses(old link)
    invariant check.answer.reason is none and check.answer.end == end_of(stretches, at, address)

    // Reading a marked register back would be a second access, and could pop a FIFO.
    if stretch.kind == :skipped {
      check.answer.skip(stretch.end)
    } else {
      check.read(edit link, Size(stretch.end - stretch.start))
    }

    if check.answer.reason is not none { break }
  }

  take check.answer
}

// Reads this many more bytes back. If that stops, all the rest is unchecked.
fn Check.read(edit self, edit link: Link, size: Size) {
  spec start = old @answer.end
  proved require @keeps_rules(link), start < start + size <= @patch().end()
  proved require every address in start..start + size { not @patch().is_skipped(address) }
  claim @patch() == (old self).patch() and @keeps_rules(link) and link.has_counted_pulses(old link)
  claim @answer.end == if @answer.reason is none { start + size } else { @patch().end() }
  claim before batch.run(_, marks, _, _) { marks == old @marks }

  request = Request.read(u32(@answer.end), size)
  spec job = Job {
    requests: [request],
    marks: @marks,
    components: @layout.listed,
    before: link.ledger(),
  }

  results = batch.run(edit link, @marks, @layout, [request]) catch e {
    Stopped(stopped) = e else panic("what was written is in range")
    proof reading_is_safe(@patch(), job, link.ledger())
    @answer.compare(@bytes, stopped.partial)
    return @answer.give_up(@end(), stopped.reason)
  }

  proof reading_is_safe(@patch(), job, link.ledger())
  @answer.compare(@bytes, results[0])
}

fn Check.end(self) -> Int { Int(@answer.address) + @bytes.size }
