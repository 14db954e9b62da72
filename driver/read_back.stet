// Makes a checked write, by an ordinary write and then batches of reads.

part read_back_proof

import ../pins { Pins }
import ./batch { Halt, OutOfRange }
import ./chart { Chart }
import ./checked { CheckedWrite }
import ./checked_rules { Patch }
import ./ledger { Ledger }
import ./link { Link }
import ./plan { Request }
import ./rules { Job }
import ./scope { Scope, end_of }

type Check {
  chart: read Chart,
  bytes: [u8],
  before: ProofOnly<Ledger>,  // As it was before the write.
  answer: CheckedWrite,
}

// It reads back all but what a snapshot would skip, whether or not that's listed.
pub fn run(edit link: Link, chart: Chart, address: u32, bytes: [u8]) -> CheckedWrite
    fails OutOfRange | Halt {
  proved require link.awaited() is none
  claim link.awaited() is none and link.has_counted_pulses(old link)
  claim before batch.run(_, given, _) { given == chart }

  spec before = old link.ledger()
  spec patch = chart.patch(address, bytes, before)
  spec job = chart.job([:write(address, bytes)], before)
  claim if succeeds { patch.is_done(result, link.ledger()) }
  claim if fails Halt(halt) { job.has_stopped(halt.stopped, link.ledger()) }
  claim (fails OutOfRange(_)) == not job.is_in_range()
  claim if fails OutOfRange(_) { link.ledger() == before and Pins.set_clock never called }

  _ = batch.run(edit link, chart, [:write(address, bytes)])
  proof writing_is_safe(patch, job, link.ledger())

  var check = Check { chart, bytes, before: proof_only(before), answer: CheckedWrite.new(address) }

  // A batch for each stretch costs no more than one read, whose pipeline stops at each mark too.
  scope = Scope { chart, includes_unlisted: true }
  stretches = scope.stretches(address, Int(address) + bytes.size)
  for at, stretch in stretches {
    invariant check.patch() == patch
      and check.keeps_rules(link)
      and link.has_counted_pulses(old link)
    invariant check.answer.reason is none and check.answer.end == end_of(stretches, at, address)

    // Reading a marked register back would be a second access, and could pop a FIFO.
    if stretch.kind == :skipped {
      check.answer.skip(stretch.end)
    } else {
      check.read(edit link, Size(stretch.end - stretch.start))
    }

    if check.answer.reason is not none { break }
  }

  take check.answer
}

// Reads this many more bytes back. If that stops, all the rest is unchecked.
fn Check.read(edit self, edit link: Link, size: Size) {
  spec start = old @answer.end
  proved require @keeps_rules(link), start < start + size <= @patch().end()
  proved require every address in start..start + size { not @patch().is_skipped(address) }
  claim @patch() == (old self).patch() and @chart == old @chart
  claim @keeps_rules(link)
  claim link.has_counted_pulses(old link)
  claim @answer.end == if @answer.reason is none { start + size } else { @patch().end() }
  claim before batch.run(_, chart, _) { chart == old @chart }

  request = Request.read(u32(@answer.end), size)
  spec job = @chart.job([request], link.ledger())
  results = batch.run(edit link, @chart, [request]) catch e {
    Halt(halt) = e else panic("what was written is in range")
    proof reading_is_safe(@patch(), job, link.ledger())
    @answer.compare(@bytes, halt.stopped.partial)
    return @answer.give_up(@end(), halt.stopped.reason)
  }

  proof reading_is_safe(@patch(), job, link.ledger())
  @answer.compare(@bytes, results[0])
}

fn Check.end(self) -> Int { Int(@answer.address) + @bytes.size }
