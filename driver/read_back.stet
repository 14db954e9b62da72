// Makes a checked write, by an ordinary write and then batches of reads.

import ./batch { OutOfRange, Stopped }
import ./checked { CheckedWrite }
import ./layout { Layout }
import ./link { Link }
import ./marks { Marks }
import ./plan { Request }

pub fn run(edit link: Link, marks: Marks, layout: Layout, address: u32, bytes: [u8]) -> CheckedWrite
    fails OutOfRange | Stopped {
  proved require link.awaited() is none

  write = Request.write(address, bytes)
  _ = batch.run(edit link, marks, layout, [write])

  var answer = CheckedWrite.new(address)
  end = Int(address) + bytes.size
  while answer.end < end {
    // Reading a marked register back would be a second access, and could pop a FIFO.
    access = write.access_at(Size(answer.end - address), 4, layout)
    if marks.touches(access.address, access.end()) {
      answer.skip(access.end())
      continue
    }

    // A batch for each stretch costs no more than one read, whose pipeline stops at each mark too.
    size = Size(end_of_unmarked(write, answer.end, marks, layout) - answer.end)
    results = batch.run(edit link, marks, layout, [:read(access.address, size)]) catch e {
      Stopped(stopped) = e else panic("what was written is in range")
      answer.compare(bytes, stopped.partial)
      answer.give_up(end, stopped.reason)
      break
    }

    answer.compare(bytes, results[0])
  }

  answer
}

// Where the request's next access with a marked byte begins, or else where the request ends.
fn end_of_unmarked(request: Request, start: Int, marks: Marks, layout: Layout) -> Int {
  require request.fits(), request.address() <= start

  end = Int(request.address()) + request.size()
  mark = marks.next_change(start, end)
  if mark == end { end } else { request.access_over(u32(mark), layout).address }
}
