# Reviews

## 2027-01-09, at b2e5b2b
I called the library from programs that aren't committed. These found nothing:
- 100,000 random packed boards, with RAM, ROM, FIFOs, holes, stuck bytes, latencies and every block
  size, at both ends of the address space. Checked writes and snapshots gave the known answers, on
  good, long and noisy cables. On a good one, a checked write never cost more than a write and a read.
- Writing and reading 64 KiB of slow or marked memory, with up to 1 bit in 500 wrong. It took about
  1.2 times as long as at a fixed 10 MHz, at worst.
- 400,000 reads over a cable that had just become too long for the clock.
- Two snapshots of 16 MiB, a checked write to it with half stuck, a comparison and Intel HEX, in 15 s.
- 100,000 marks, which take 0.1 s in rising order and 1.8 s in falling order, and README.md's samples.

### Bugs, worst first
**1. A probe writes to the wrong addresses of a different chip, and calls them good, if another probe
has connected to that chip.** It needs a program that keeps a probe for each board, and uses the wrong
one after the cable is moved. No bit is wrong.

```stet
ram = Device { name: "ram", kind: :ram, start: 0x2000, size: 2048 }
var a = Board.new([ram]), b = Board.new([ram], block_size: 256, part_number: 2)
var first = with Pins = edit a { Probe.connect() }
with Pins = edit b {
  _ = Probe.connect()
  answer = first.checked_write(0x20fc, [1, 2, 3, 4, 5, 6, 7, 8])
}
```

- **Right:** it stops with `different_chip` at 0x20fc and writes nothing, as it does without the second
  `connect`. Rules 1, 2 and 11 in NOTES.md make no exception for this. The limit on moving the cable
  speaks of a board with the same chip, and the tests allow two probes on one port.
- **Seen:** 8 good at 0x20fc. Board b has 05 06 07 08 at **0x2000**, which nobody asked to change, and
  0x2100 is still zero. `write` does the same, and `read(0x20fc, 8)` then gives 01 to 08. `stats()`
  shows no error and no reset.

**2. On a noisy cable, a snapshot of hung memory sinks the clock to its slowest, and then reports a lost
link.** The plug is in throughout, and the options are the default.

```stet
var board = Board.new([Device { name: "hung", kind: :rom, start: 0, size: 65_536, latency: 1h }])
board.set_cable(Cable { noise: 0.002, seed: 1 })
with Pins = edit board {
  var probe = Probe.connect_without_table()
  taken = probe.snapshot(0, 65_536, explore: true)
}
```

- **Right:** one stalled span of 65,536 bytes, with the clock still near 10 MHz. README.md says that a
  snapshot goes on past hung devices, and that the clock stays near its best with up to 1 bit in 500
  wrong, which is rule 6. The limit on accesses that take many seconds doesn't help, since marked memory
  is skipped, and each wait here is 1 s.
- **Seen:** `CutShort`, with `link_lost` at 0x7000, and the clock has gone from 10 MHz to 10 kHz. The
  next read, of the table, works. Of seeds 1 to 200, 165 end in `CutShort`, or 12 with 16 KiB, or 28 with
  a noise of 0.0015. With a table of 16 or 64 hung devices, 12 and 161 do. None did at 0.001.

### Gaps that could hurt a user, for the owner to decide
The first is new. README.md or NOTES.md names the others, and I saw each one happen.
- **A very noisy cable isn't always given up on,** though README.md said so until this review. With 1 bit
  in 100 wrong, 92 of 200 connects succeed. So did 144,059 of 200,000 `read_word` calls, and 4 of those
  gave a wrong word. With 1 in 50, 6 of the 8,255 that succeeded were wrong. Many calls had failed first.
- **A checked write to the unmarked part of a register pops it.** Take a four-byte FIFO that holds 7 and
  8, with no table and its first byte marked. A checked write of 09 to its second byte is called wrong,
  and the 7 is gone from the FIFO. This is the second open question in NOTES.md.
- **Another board with the same chip is used under the first one's marks.** A snapshot popped a FIFO that
  the new board's table marks. If that board had been connected to since it was powered up, it didn't
  even look like a reset, and `stats().resets` stayed 0.
- **A bad link in the table, or exploring, pops a FIFO that isn't marked yet.** One `connect` took six
  values from it, and then failed.
- **One missed clock edge gives wrong bytes with no warning,** in 297 of 168,000 reads of 16 bytes. So
  does a reset during a word with a flip of its stop bit, in 64 of 20,000 reads.
- **A stalled write can land after the call has failed.** One flip did that, at 8 of 600 pulses.
- **An unmarked 30 s write ends as `link_lost`** in 156 of 200 runs with 1 bit in 1,000 wrong, and in 5
  with 1 in 2,000. Marked, it always finished.

## 2027-01-09, at cb8f371
The code hasn't changed since the review above, so its two bugs stand, and the numbers here go on from
them. I looked at other options, several mishaps in a call, two probes on a port, and resets that come
by the time and not by the pulse. These found nothing:
- 3.6 million mixed batches on random boards, with random options, one or two probes, and clusters of
  flips, resets and loose plugs. I checked the bytes, the faults and each access to a FIFO. Five batches
  went wrong, and each had four or more flips in a transfer, which the rules leave out.
- 3,900 writes and reads of 64 KiB, on cables of 13 lengths with 1 bit in 500 wrong. The worst took 3.3
  times as long as at the fastest fixed clock that the cable settles for, and the limit is 5.
- Single words, FIFOs and 256 KiB of holes on noisy cables, both short and long, with the default options.
- Intel HEX and comparisons of 5,000 pairs of random snapshots, against a reader and a model in Python.

### Bugs, worst first
**3. After a loose plug, the probe never gets back to a board whose watchdog keeps resetting it.** The
cable is perfect, and the options are the default. `Watchdog` passes each operation of `Pins` on to its
board, and resets the chip every 16 ms:

```stet
data Watchdog { target: Board, due: Duration = 0s }

Watchdog is Pins {
  // The other four operations are only passed on.
  fn pause(edit self, nanoseconds: Size) {
    with Pins = edit @target { Pins.pause(nanoseconds) }
    if @target.elapsed() < @due { return }
    @target.schedule(:reset)
    @due = @target.elapsed() + 16ms
  }
}

var dog = Watchdog { target: Board.new([Device { name: "ram", kind: :ram, start: 0, size: 2048 }]) }
var probe = with Pins = edit dog { Probe.connect() }
dog.target.schedule(:unplug)
dog.target.schedule(:plug_in, 4000)
for _ in 0..1000 {
  with Pins = edit dog { _ = probe.read(0, 4) catch _ { [] } }
}
```

- **Right:** the reads work once the plug is back. Before it was pulled, 1,000 reads of 2 KiB all worked,
  through 180 resets. Rule 5 says that resets cost time, and rule 6 that the clock slows only as far as
  that helps. A board that keeps restarting is just the kind that someone wants to look inside.
- **Seen:** all 1,000 reads end as `link_lost`, over 262 s, and the clock stays at 10 kHz. A new `connect`
  works at once, at 10 MHz. With the plug out for one call, a period of 1 or 5 ms does the same. At 32
  and 40 ms, the probe gets back after 108 and 950 failed reads, and from 50 ms none fails.
- **It needs no loose plug if the board has a hung device.** Add four bytes of ROM with a latency of 1h,
  below the RAM. With any period that I tried from 1 to 900 ms, a snapshot of both sinks the clock to
  10 kHz and ends as `link_lost` at the ROM, after as much as 43 s. README.md says that it goes on past
  hung devices. Up to 40 ms, the next read of the RAM fails too.

**4. Another probe on the port can make a snapshot pop a marked FIFO, with one wrong bit and no warning.**
It takes a probe that has just given up, and unlucky data and addresses, so it's rare. Like bug 1, it
needs two probes, but the cable isn't moved.

```stet
var target = Board.new([
  Device { name: "ram", kind: :ram, start: 0, size: 8 },
  Device { name: "uart", kind: :fifo, start: 8, size: 4 },
  Device { name: "far", kind: :ram, start: 0x6600_0010, size: 4 },
])
target.poke(0, [0, 6])
target.enqueue(8, [7, 8])
var first = with Pins = edit target { Probe.connect(Options { attempts: 1 }) }
var second = with Pins = edit target { Probe.connect() }
target.schedule(:flip, 121)
with Pins = edit target {
  _ = first.read(0, 8) catch _ { [] }  // This ends as link_lost, and the FIFO is still whole.
  taken = second.snapshot(0x6600_0010, 4)
}
```

- **Right:** the FIFO still holds 7 and 8. By rule 8, a snapshot never reaches a marked byte, whatever
  the mishap. The calls don't overlap, and the tests allow two probes on one port.
- **Seen:** the snapshot succeeds, and the 7 is gone. Both sides also drive the data pin for 46 pulses,
  none of them among the `early_clashes`. That part needs no bad luck: with `far` at 0x20000000, a flip at
  any of 18 pulses gave 8 or 32 clashes.

**5. On a noisy cable, a long marked access is given up on well within `patience`, and lands afterwards.**

```stet
var target = Board.new([Device { name: "erase", kind: :fifo, start: 0, size: 4, latency: 5m }])
var probe = with Pins = edit target { Probe.connect(Options { patience: 10m }) }
target.set_cable(Cable { noise: 0.002, seed: 1 })
with Pins = edit target { probe.write_word(0, 1) }
```

- **Right:** it succeeds after 5 minutes, with the clock near 10 MHz. README.md's advice for slow memory on
  a noisy cable is to mark it, since "a marked one is waited for", and rule 6 covers this much noise.
- **Seen:** `uncertain` after 153 s, at 10 kHz, though the chip had answered WAIT 2,395 times. The next
  read, of the table, ends as `link_lost`. The write lands at 300 s, though README.md only says of
  `stalled` that it may yet happen. Of seeds 1 to 200, all end as `uncertain`, or 11 for a write of 2
  minutes. With `slowest_hz` at 10 MHz, 110 do for 30 s, and 190 for 5 minutes at 1 bit in 2,000.

**Bug 1 doesn't need a `connect` to the new board.** Connect two probes to its board a, and move to b. The
first one's read rightly stops with `different_chip`. The second one's checked write then puts
05 06 07 08 at 0x2000 and calls all 8 good, as in bug 1. README.md's warning only speaks of connecting.

### Gaps that could hurt a user, for the owner to decide
- **Fewer `attempts` make noise sink the clock.** With 1 bit in 500 wrong, reading 16 KiB took on average
  93 times as long as at a fixed 10 MHz with 4 attempts, 7 times with 6, and 1.1 times with the default
  16. With 8, a snapshot of a 2 KiB hole was cut short for 12 of 40 seeds. NOTES.md says that the clock
  slows once half are gone, but README.md promises a clock near its best with no word of the options.
- **With two probes on a port, only the first to meet a reset counts it.** The other's `stats().resets`
  stays 0, though README.md says to watch that if a reset clears the board's memory.
- **A hole that's listed as many components of 3, 5, 6 or 7 bytes takes 257 to 266 pulses a byte.** NOTES.md
  allows more than 256 only for two-byte ones. It's within their 300, so the wording could just be widened.
