// Takes a snapshot, by batches of reads.

import ./batch { OutOfRange, Reason, Stopped }
import ./link { Link }
import ./plan { Request }
import ./scope { Scope, Stretch }
import ./snapshot { Snapshot }

// The snapshot has everything before the address.
pub data CutShort { reason: Reason, address: u32, snapshot: Snapshot }

CutShort is Shown {
  fn text(self) -> Text { "{@reason.description()} at 0x{@address.hex(8)}" }
}

type Survey { scope: Scope, snapshot: Snapshot }

pub fn run(edit link: Link, scope: Scope, address: u32, size: Size) -> Snapshot
    fails OutOfRange | CutShort {
  if not Request.read(address, size).fits() { fail OutOfRange { request: 0 } }

  var survey = Survey { scope, snapshot: Snapshot.new(address) }
  survey.read(edit link, scope.stretches(address, Int(address) + size))
  take survey.snapshot
}

// Reads these stretches as one batch, and adds as much of them as that gets through.
fn Survey.read(edit self, edit link: Link, stretches: [Stretch]) fails CutShort {
  requests = stretches.map(stretch => stretch.request())
  results = batch.run(edit link, @scope.marks, @scope.layout, requests) catch e {
    Stopped(stopped) = e else panic("every stretch is in range")
    @file(stretches, stopped.finished)
    @snapshot.add(:data, stopped.address, stopped.partial)
    fail CutShort { reason: stopped.reason, address: stopped.address, snapshot: @snapshot }
  }

  @file(stretches, results)
}

fn Survey.file(edit self, stretches: [Stretch], results: [List<u8>]) {
  for at, bytes in results { @snapshot.add(stretches[at].kind, stretches[at].end, bytes) }
}
