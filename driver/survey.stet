// Takes a snapshot, by batches of reads.

import ./batch { OutOfRange, Reason, Stopped }
import ./link { Link }
import ./plan { Request }
import ./scope { Scope, Stretch }
import ./snapshot { Snapshot }

// The snapshot has everything before the address.
pub data CutShort { reason: Reason, address: u32, snapshot: Snapshot }
  where reason is :link_lost | :different_chip

CutShort is Shown {
  fn text(self) -> Text { "{@reason.description()} at 0x{@address.hex(8)}" }
}

type Survey {
  scope: Scope,
  snapshot: Snapshot,
  narrow_until: Int = 0,  // The end of the last wide access that was refused, since any stall.
  stalled_until: Int = 0,
}

pub fn run(edit link: Link, scope: Scope, address: u32, size: Size) -> Snapshot
    fails OutOfRange | CutShort {
  if not Request.read(address, size).fits() { fail OutOfRange { request: 0 } }

  var survey = Survey { scope, snapshot: Snapshot.new(address) }
  stretches = scope.stretches(address, Int(address) + size)
  survey.read(edit link, stretches)

  // If that batch stopped, the rest go one at a time. Otherwise each refused byte would cost as
  // much work as there are stretches left.
  for stretch in stretches {
    while survey.snapshot.end < stretch.end { survey.resume(edit link, stretch) }
  }

  take survey.snapshot
}

// Adds some more of a stretch.
fn Survey.resume(edit self, edit link: Link, stretch: Stretch) fails CutShort {
  start = @snapshot.end
  if stretch.kind == :data and start < @stalled_until {
    return @snapshot.add(:stalled, min(@stalled_until, stretch.end))
  }

  // Trying the rest of a refused word two bytes at a time would make a hole cost a fifth more.
  end = if start < @narrow_until { start + 1 } else { stretch.end }
  @read(edit link, [Stretch { start, end, kind: stretch.kind }])
}

// Reads these stretches as one batch, and adds as much of them as that gets through.
fn Survey.read(edit self, edit link: Link, stretches: [Stretch]) fails CutShort {
  requests = stretches.map(stretch => stretch.request())
  results = batch.run(edit link, @scope.marks, @scope.layout, requests) catch e {
    Stopped(stopped) = e else panic("every stretch is in range")
    @file(stretches, stopped.finished)
    @snapshot.add(:data, stopped.address, stopped.partial)
    return @go_past(link, requests[stopped.finished.size], stopped.reason)
  }

  @file(stretches, results)
}

fn Survey.file(edit self, stretches: [Stretch], results: [List<u8>]) {
  for at, bytes in results { @snapshot.add(stretches[at].kind, stretches[at].end, bytes) }
}

// Accounts for the address at which this request has just stopped, or gives up there.
fn Survey.go_past(edit self, link: Link, request: Request, reason: Reason) fails CutShort {
  address = u32(@snapshot.end)
  match reason {
    // The batch has already narrowed the fault down to this byte.
    :fault => {
      @snapshot.add(:refused, Int(address) + 1)
      @narrow_until = max(@narrow_until, request.access_over(address, @scope.layout).end())
    }
    :stalled => {
      @snapshot.add(:stalled, Int(address) + 1)
      @narrow_until = 0
      @stalled_until = @scope.end_of_stall(address, link.last_width, link.identity.block_size)
    }
    :link_lost | :different_chip => fail CutShort { reason, address, snapshot: @snapshot }
    :uncertain => panic("a snapshot makes no access that has side effects")
  }
}
