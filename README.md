# twowire

This package lets a program read and write a board's memory through a debug port that has just a clock
pin and a data pin. It toggles the pins itself, and finds its place again after a busy chip, a damaged
bit or a reset. On a bad cable, it slows the clock as far as that helps. It never repeats an access to a
register that has side effects, such as a FIFO, if the first one may have arrived.

It can also [check that a write took](#checked-writes), and take a [snapshot](#snapshots) of a whole
board. Before you rely on it, read [its limits](#limits-and-what-to-do-about-them) and
[what's proved](#whats-proved-and-whats-only-tested).

The chip and its [protocol](PROTOCOL.md) are invented. The protocol is like Arm's SWD, but isn't
compatible with it. The package comes with a simulated board, so you can try it without hardware.

## Connecting, reading and writing
Add the package to your project with `stet add DIR probes/twowire`, where DIR is this folder. Then save
this program there as first.stet, and run `stet run first.stet`. The comments show what it prints.

```stet
import probes/twowire { Probe, Stopped }
import probes/twowire/board { Board, Device }
import probes/twowire/pins { Pins }

fn main() {
  var board = Board.new([Device { name: "sram", kind: :ram, start: 0x2000, size: 2048 }])
  with Pins = edit board {
    var probe = Probe.connect()
    for component in probe.components { Console.print(component.name) }  // sram

    probe.write(0x23fd, "hello")  // This is unaligned, and crosses a block's edge.
    Console.print(probe.read(0x23fd, 5).utf8_lossy())  // hello

    bytes = probe.read(0x27fe, 8) catch Stopped(stopped) {
      Console.print("{stopped}")  // bus fault at 0x00002800
      stopped.partial
    }

    Console.print("{bytes.size} bytes")  // 2 bytes
  }
}
```

The probe uses whatever provides `Pins`, which here is the simulated board. To use real pins, provide the
five operations in [pins.stet](pins.stet) in its place.

`Probe.connect` finds a clock speed that the cable can carry, and reads the chip's table of *components*,
which are its memories and registers. The table says which of them have side effects, and the probe
*marks* those. You can then read and write at any address, with any alignment. The probe turns each
request into *accesses*, which are reads or writes of 1, 2 or 4 bytes. It splits them where a listed
component begins or ends, unless one component holds the whole access.

| Call | What it does |
|-|-|
| `Probe.connect(options)` | It connects, and reads the table. `Options` has the clock's limits, the `patience` for one access and the number of `attempts`. |
| `Probe.connect_without_table(options)` | It connects to a board whose table is broken. Nothing is marked until you mark it, and no edges are known. |
| `read`, `write`, `read_word`, `write_word` | They move bytes, or one little-endian word. |
| `run([:read(address, size), :write(address, bytes), …])` | It runs a *batch* of requests in order, as one pipeline, and returns each one's bytes. |
| `checked_write(address, bytes)` | It writes, reads back, and says which bytes took. |
| `snapshot(address, size, explore: false)` | It reads all that it safely can of a range, and says why the rest has no data. |
| `mark_side_effects(address, size)` | It marks registers that the table doesn't. |
| `components`, `component(name)`, `part_number()`, `clock_hz()`, `stats()` | They say what the probe has found and met. |

### When a request stops
A request that can't finish fails with `Stopped`, which has the address, and all that was read
before it. Everything before that address was done, and nothing after its access was written. A request
that runs past 0xffffffff fails its whole batch with `OutOfRange`, before anything is sent.

| Reason | What became of the access at that address |
|-|-|
| `fault` | The board refused it, and it changed nothing. |
| `stalled` | It didn't finish in time, or it's unmarked and resets never let it finish. It may have happened, or may yet if the order to abandon it was lost. |
| `uncertain` | It has side effects, and may have happened. A reset, a lost link or heavy noise hid the answer. |
| `link_lost`, `different_chip` | The chip stopped answering, or another kind of chip answered. The access didn't happen if it has side effects, but a plain write may have. |

### The simulated board
A `Board` has RAM, ROM and FIFOs of any latency. `set_cable` adds noise or a slow edge, and
`schedule` flips a bit, resets the chip or pulls the plug at the pulse that you choose.
`make_stuck(address, size)` has bytes of RAM keep their values, though writes to them succeed.
For a longer tour, with a bad cable and a reset, run
`stet build demo/main.stet -o tmp/demo && tmp/demo` in this folder.

## Checked writes
Worn or locked memory can accept a write and not keep it. A checked write tells you whether it took.

```stet
import codec
import probes/twowire { Probe }
import probes/twowire/board { Board, Device }
import probes/twowire/pins { Pins }

fn main() {
  var board = Board.new([Device { name: "sram", kind: :ram, start: 0x2000, size: 2048 }])
  board.make_stuck(0x2001, 2)
  with Pins = edit board {
    var probe = Probe.connect()
    answer = probe.checked_write(0x2000, [0x11, 0x22, 0x33, 0x44, 0x55])
    Console.print("{answer.is_all_good()}")  // false
    for run in answer.runs {
      Console.print("0x{run.address.hex(8)} {run.size} {run.kind.name} {codec.hex(run.bytes)}")
    }
    // 0x00002000 1 good
    // 0x00002001 2 wrong 0000
    // 0x00002003 2 good

    if answer.reason is some(reason) { Console.print("reading back stopped: {reason.name}") }
  }
}
```

It first writes just as `write` does. If that fails, you get the same failure, and nothing is read
back. Otherwise you get the longest runs of these kinds, in address order, covering just what you wrote:

| Kind | Meaning |
|-|-|
| `good` | It was read back, and is as you wrote it. |
| `wrong` | It was read back, and every byte differs. The run has the `bytes` that the board gave. They aren't written again. |
| `unchecked` | It was written, but not read back. |

If reading back stops, even for a fault or a stall, the call doesn't fail. The rest is unchecked, and
the answer has the `reason`.
`is_all_good()` is true if every run is good, and so for a write of no bytes.

**Marked registers aren't read back,** since that could pop a FIFO or clear a flag. The bytes that a
[snapshot](#snapshots) would skip are unchecked, with no `reason`, and checking goes on after them. The
write itself is only protected where it touches a mark, so mark all of a register that you may write
only a part of.

## Snapshots
A snapshot goes on past holes and hung devices, and leaves marked registers alone.

```stet
import codec
import probes/twowire { Probe }
import probes/twowire/board { Board, Device }
import probes/twowire/pins { Pins }

fn main() {
  var board = Board.new([
    Device { name: "sram", kind: :ram, start: 0x2000, size: 6 },
    Device { name: "uart", kind: :fifo, start: 0x2006, size: 2 },
  ])

  with Pins = edit board {
    var probe = Probe.connect()
    first = probe.snapshot(0, 1 << 32)
    for span in first.spans { Console.print("0x{span.address.hex(8)} {span.size} {span.kind.name}") }
    // 0x00000000 8192 unlisted
    // 0x00002000 6 data
    // 0x00002006 2 skipped
    // 0x00002008 4294959096 unlisted

    probe.write(0x2001, [7, 8])
    for run in first.compare(probe.snapshot(0, 1 << 32)) {
      (was, now) = (codec.hex(run.old_bytes), codec.hex(run.new_bytes))
      Console.print("0x{run.address.hex(8)} {run.kind.name}: {was} to {now}")
    }
    // 0x00002001 changed: 0000 to 0708

    Console.print(first.intel_hex())
    // :020000040000FA
    // :06200000000000000000DA
    // :00000001FF
  }
}
```

**Exploring can set off a register that nobody has marked.** With `explore: true`, a snapshot also
reads the addresses that the table doesn't list. That can pop a FIFO or clear a flag, perhaps more
than once. So first mark each register that you know of, with a byte in each of its words.

The spans are in address order, and cover just the range. An address has the first kind that applies:

| Kind | Meaning |
|-|-|
| `skipped` | A read of its whole aligned word would fetch it in one access with a marked byte. |
| `unlisted` | No listed component holds it, and you aren't exploring. |
| `stalled` | Its access outlasted `patience` or resets never let it finish, or it comes after such an access, and wasn't tried. That goes on to the next edge of a listed component, or in unlisted memory to the block's end if that's sooner. |
| `refused` | The board refused a read of that byte alone. |
| `data` | The span has its `bytes`. |

A lost link or a different chip fails with `CutShort`, which has the `reason`, the `address` and the
`snapshot` of everything before it. A range past 0xffffffff fails with `OutOfRange`.

Comparing and saving need no probe. `first.compare(second)` gives the longest runs that `changed`, or
that only the first has data for (`lost`) or only the second (`gained`). `intel_hex()` gives the data
as Intel HEX, and leaves the other spans out.

## Limits, and what to do about them
- **Put a series resistor on a real data pin.** After noise in a line reset, both sides may drive it
  for a few pulses. A `Board` counts those as `early_clashes`, among its `clashes`.
- **Connect again after moving the cable.** The table is read only when connecting. An old probe stops
  for a different kind of chip, but another board with the same part number and block size can't be
  told from the first. It gets the writes, under the first board's marks and edges.
- **If a reset clears your board's memory, watch `stats().resets`.** The probe takes memory to survive
  one, and carries on. Of two probes on a port, only the first to meet a reset counts it.
- **Leave `attempts` at its default on a noisy cable.** The promises about noise suppose that. With
  fewer, noise sinks the clock.
- **Use a short, quiet cable if a watchdog is fast.** Finding the clock's speed needs some 4,000 pulses
  between resets at the cable's best speed, or 15,000 with 1 bit in 500 wrong. At 10 MHz, a millisecond
  is 10,000. With fewer, a call may end as `link_lost`, whether or not the plug was ever loose. With a
  1 ms watchdog, a cable that settles in 350 ns and 1 bit in 500 wrong, 63 of 500 first reads ended so.
  Connecting may fail on such a board too.
- **If you distrust a table, use `connect_without_table`.** Nothing can be marked before connecting,
  so a bad link could lead the probe to read a register.
- **Without a table, ask for each register in a request of its own.** The probe then knows no edges,
  and your marks don't make any. So a marked access that spans two devices gives `fault` at its first
  byte.
- **Do the same for registers that one entry in the table covers.** Two of them may fault when
  they're read together, even if each also has an entry of its own.
- **Mark memory whose accesses take many seconds, if the cable is noisy.** An unmarked access may be
  redone after a wire error, and so take several times as long. A marked one is waited for, and is only
  sent again when the chip shows that it never arrived.
- **Read back what matters if the cable is very noisy.** Some damage gets past a word's check, as
  [explained below](#damage-that-cant-be-noticed). With 1 bit in 500 wrong, that's about one word in
  30 million.

## What it costs
A *transfer* is one command and its answer, and takes 56 pulses of the clock. A batch takes one transfer
for each access, one for each jump or block edge, and one to finish, as does a read that a write follows.
An access with side effects takes three. Each call that needs the chip also takes one to ask which chip
is there.

Those counts are for a link that works. Giving up on a pulled plug takes about 0.4 s, since the probe
first tries every speed. About 2,000 of those pulses go to a last search for a speed and a reset of the
line. Connecting takes 16 ms or more, since it spends some pulses at `slowest_hz`.

On a good cable, a checked write takes no more pulses than a write and then a read of the same bytes.

On a good cable, a snapshot takes no more pulses than one batch that reads its data, until its first
refusal or stall. After that, each span takes a batch of its own. Skipped and unlisted addresses cost no
pulses, time or memory, however many there are. A long hole takes up to 256 pulses a byte, which is
about 26 s a mebibyte at 10 MHz, so explore a small range at a time. One that the table lists as many
small components may take 300.

bench/main.stet measured these reads and writes, on 24 MiB each way with blocks of 1 KiB:

| Cable | Pulses a byte | KiB/s on the wire |
|-|-|-|
| Good, at 10 MHz | 14.05 | 695 |
| Long, which works at 1.25 MHz | 14.06 | 87 |
| 1 bit in 10,000 wrong at any speed | 14.37 | 674 |
| 1 bit in 1,000 wrong at any speed | 17.99 | 475 |

With up to 1 bit in 500 wrong at every speed, the clock stays near the best speed for the cable. Its
speed isn't promised beyond that. From about 4 in 1,000 it sinks, though that cures nothing, so
mend such a cable.

## What's proved, and what's only tested
In short, these things are proved, going by what the chip answers:
- Once connected, the probe reads and writes only the bytes that you asked for. Each byte that it returns
  is the one that the chip gave for that address.
- It never reaches a marked register more often than you asked it to.
- When a request stops, everything before the address was done, and nothing after its access was written.
- A snapshot never writes, and neither a snapshot nor a checked write reads a marked register.
- Every call comes to an end, if your pins' operations do.

It's only tested, on the simulated board, that calls succeed through waits, noise and resets, how fast
they are, and that a chip behaves as the proofs suppose. Nothing has run on real hardware. Four or more
wrong bits in one transfer can go unnoticed, and then the promises about the board don't hold. The rest
of this section gives the details.

### What the proofs go by
A proof can't see the chip, only the pins. So the proofs keep a *ledger* of what the chip's answers
mean, going by PROTOCOL.md. It says which accesses may have reached the bus, and which bytes the chip
*confirmed* that it read or wrote. The ledger is in [driver/ledger.stet](driver/ledger.stet), and isn't
compiled in.

### What's proved of reads and writes
These are proved for `run`, `read`, `write` and their word forms, for any requests and whatever the pins
read. The exact rules are in [driver/rules.stet](driver/rules.stet).
- An access is only sent when the chip's address register is known to hold its address. It lies
  inside a request, and a write carries just that request's bytes for its addresses.
- No access crosses the edge of a listed component, unless another holds all of it. That accesses are
  otherwise as wide as they can be is only tested.
- The bytes that the chip confirms are exactly the requests' bytes, in order. Each byte that's
  returned is the one that the chip confirmed for its address.
- When a batch stops, all before the address is confirmed, and no write that starts after it was
  sent. For a `fault`, the chip refused an access there, which was a single byte or was marked.
- No marked byte is reached more often than you asked for it. If a batch stops for `link_lost` or
  `different_chip`, a marked access at that address didn't happen.
- `OutOfRange` is only given if a request runs past 0xffffffff, and then no pulse was sent. That it
  names the right request is only tested.

### What's proved of a snapshot
These are proved for any range, table and marks, and whatever the pins read. The exact rules are
in [driver/snapshot_rules.stet](driver/snapshot_rules.stet).
- It sends only reads, inside its range, and none covers a marked, skipped or unlisted byte.
- Its spans cover the range once, in order. None is empty, and neighbors differ in kind. One that's
  cut short covers just the addresses before the one that it gives.
- An address is skipped or unlisted just when the table of kinds above says so.
- Its data is exactly the bytes that the chip confirmed, each at its own address.
- An address is only called refused if the chip refused an access of that byte alone.
- `OutOfRange` is given just when the range runs past 0xffffffff, and then no pulse was sent.

Which addresses are called stalled is only tested, and so are the accesses' widths, the pulse counts,
comparing and Intel HEX. The tests check snapshots of random boards and tables against a plain model.

### What's proved of a checked write
These are proved for any bytes, table and marks, and whatever the pins read. The exact rules are
in [driver/checked_rules.stet](driver/checked_rules.stet).
- Its runs cover the write once, in order. None is empty, and neighbors differ in kind.
- The chip confirmed the whole write first. Each good or wrong byte was then read from its own address.
  A good one came back as you wrote it, and a wrong one as the different value that you're given.
- It fails only before the chip has confirmed the whole write, and then it has sent no read. The rules
  for a `write` that fails hold for it too.
- Each access lies inside the write, and a write carries just its bytes. No read covers a marked byte,
  or any other that a snapshot would skip, and no marked byte can have been reached twice.
- With no `reason`, a byte is unchecked only if a snapshot would skip it. With one, at least the last
  byte is unchecked.

Just which bytes a stop leaves unchecked is only tested. So are the reason, the pulse count,
`is_all_good`, the board's stuck bytes, and that wrong bytes aren't written again. The tests check
random boards against a plain model.

### What else is proved
- What `mark_side_effects` marks is marked for every later batch. So is each byte of each component
  that the table says has side effects, and `connect` follows the table's links to its end. That
  nothing else gets marked, and so skipped or left unchecked, is only tested.
- Each call sends no command but `identify` until a chip has answered one in that call. The probe only
  takes that chip for its own if the part number and block size are those that it connected to.
- Each call of a probe leaves the line with its last transfer answered, or just reset. That a `connect`
  which fails does so too is only tested, and so is that this makes the port safe for another probe.
- A transfer drives its command's bits, and drives its word only after an OK. It hands on a word
  only if that passed its check. One, two or three flipped bits never turn a command, an answer or
  a word into another.
- Connecting and every batch, checked write or snapshot come to an end, provided that the `Pins`
  operations do. That doesn't say how soon.
- The driver pauses after each edge of the clock, for a half period that's within the clock's limits.
- A faster clock only passes its trial if the chip answers eight times in a row at that speed. That
  the clock doesn't speed up without a pass is only tested.
- No index or sum in the driver goes out of range, unless a 64-bit counter in `stats()` overflows.

### What's only tested
**The proofs stop at the ledger.** That a chip does what the ledger concludes is only tested, by
random transfers and mishaps on the simulated board. So are the order of the clock's edges and the
data, the line reset, that the driver's parity bits are the chip's, and that trying a clock that's too
fast can't set off an access. The ledger also supposes that nobody else uses the port during a call,
that whoever uses it between calls leaves it between transfers, as a probe does, and that a chip is
asleep if the cable is moved to it during a call.

**A probe that always gave up would meet those rules too.** So it's only tested that requests, checked
writes and snapshots do finish through waits, flips, resets and watchdogs, that a reason other than
`fault` is given only when it should be, that a long wait never passes for a lost link, and that the
driver never reaches one of its four calls of `panic`.

Also only tested are that a read sees the writes before it and no later ones, components' names and
kinds, the refusal of a bad table, `stats()`, when the clock changes speed, how long a noisy job takes,
and a batch's pulse count. The tests put a flip, a reset or a pulled plug at every pulse of sample
batches, and compare generated batches with a plain model.

### Damage that can't be noticed
In these cases the ledger may be wrong, and the rules with it, and you get no warning.
- Four or more bits are wrong in one transfer. With 3 to 5 bits in 1,000 wrong at every speed, about one
  word in a million is wrong. On a worse cable many calls fail, but don't trust those that succeed.
  With 1 bit in 100 wrong, most one-word reads do succeed, and roughly one in 40,000 of them is wrong.
- A reset or a pulled plug comes during a word, and noise also flips the word's stop bit.
- The chip misses a clock edge. The tests don't simulate that.

## Finding your way in the code
[twowire.stet](twowire.stet) has the calls, driver/ does their work, and sim/ is the simulated board.
[NOTES.md](NOTES.md) has the rules that must always hold.

In the driver, a batch turns requests into accesses, going by the chart of what's known of the board. It
gives them to the link, which talks to one chip. The link makes its transfers on the line, which keeps
the clock within its limits, and the wire toggles the pins. [driver/policy.stet](driver/policy.stet)
decides when to retry, wait, change speed and give up.

The ledger, the rules, the simulated chip and the tests' models repeat the driver's logic on purpose, so
that one slip can't change both. Keep them independent of the code that they check.
