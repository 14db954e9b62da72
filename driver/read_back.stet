// Makes a checked write, by an ordinary write and then batches of reads.

part read_back_proof

import ../pins { Pins }
import ./batch { OutOfRange, Stopped }
import ./checked { CheckedWrite }
import ./checked_rules { Patch }
import ./layout { Layout }
import ./ledger { Ledger }
import ./link { Link }
import ./marks { Marks }
import ./plan { Request }
import ./rules { Job }

type Check {
  marks: read Marks,
  layout: read Layout,
  bytes: [u8],
  before: ProofOnly<Ledger>,  // As it was before the write.
  answer: CheckedWrite,
}

pub fn run(edit link: Link, marks: Marks, layout: Layout, address: u32, bytes: [u8]) -> CheckedWrite
    fails OutOfRange | Stopped {
  proved require link.awaited() is none
  claim link.awaited() is none and link.has_counted_pulses(old link)
  claim before batch.run(_, given, _, _) { given == marks }

  spec before = old link.ledger()
  spec patch = Patch { start: address, bytes, marks, components: layout.listed, before }
  spec job = Job { requests: [:write(address, bytes)], marks, components: layout.listed, before }
  claim if succeeds { patch.is_done(result, link.ledger()) }
  claim if fails Stopped(stopped) { job.has_stopped(stopped, link.ledger()) }
  claim (fails OutOfRange(_)) == not job.is_in_range()
  claim if fails OutOfRange(_) { link.ledger() == before and Pins.set_clock never called }

  _ = batch.run(edit link, marks, layout, [:write(address, bytes)])
  proof writing_is_safe(patch, job, link.ledger())

  var check = Check {
    marks,
    layout,
    bytes,
    before: proof_only(before),
    answer: CheckedWrite.new(address),
  }

  end = Int(address) + bytes.size
  while check.answer.end < end {
    invariant check.patch() == patch
      and check.keeps_rules(link)
      and link.has_counted_pulses(old link)
    decreases end - check.answer.end

    check.advance(edit link)
  }

  take check.answer
}

// Adds the write's next access if it's marked, and otherwise all before the next one that is.
fn Check.advance(edit self, edit link: Link) {
  proved require @keeps_rules(link), @answer.end < @patch().end()
  claim @patch() == (old self).patch() and @keeps_rules(link) and link.has_counted_pulses(old link)
  claim @answer.end > old @answer.end
  claim before batch.run(_, marks, _, _) { marks == old @marks }

  // A read of all the bytes would make the same accesses as the write did.
  whole = Request.read(@answer.address, @bytes.size)
  var end = @answer.end
  while end < @end() {
    // The stretch so far is safe to read.
    invariant every address in @answer.end..end { not @marks.has(address) }
    decreases @end() - end

    // Reading a marked register back would be a second access, and could pop a FIFO.
    access = whole.access_at(Size(end - @answer.address), 4, @layout)
    if @marks.touches(access.address, access.end()) {
      if end == @answer.end { return @answer.skip(access.end()) }
      break
    }

    end = access.end()
  }

  // A batch for each stretch costs no more than one read, whose pipeline stops at each mark too.
  @read(edit link, Size(end - @answer.end))
}

// Reads this many more bytes back. If that stops, all the rest is unchecked.
fn Check.read(edit self, edit link: Link, size: Size) {
  spec start = old @answer.end
  proved require @keeps_rules(link), start < start + size <= @patch().end()
  proved require every address in start..start + size { not @marks.has(address) }
  claim @patch() == (old self).patch() and @keeps_rules(link) and link.has_counted_pulses(old link)
  claim @answer.end > start
  claim before batch.run(_, marks, _, _) { marks == old @marks }

  request = Request.read(u32(@answer.end), size)
  spec job = Job {
    requests: [request],
    marks: @marks,
    components: @layout.listed,
    before: link.ledger(),
  }

  results = batch.run(edit link, @marks, @layout, [request]) catch e {
    Stopped(stopped) = e else panic("what was written is in range")
    proof reading_is_safe(@patch(), job, link.ledger())
    @answer.compare(@bytes, stopped.partial)
    return @answer.give_up(@end(), stopped.reason)
  }

  proof reading_is_safe(@patch(), job, link.ledger())
  @answer.compare(@bytes, results[0])
}

fn Check.end(self) -> Int { Int(@answer.address) + @bytes.size }
