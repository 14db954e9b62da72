# Reviews

## 2027-01-09, at b2e5b2b
I called the library from programs that aren't committed. These found nothing:
- 100,000 random packed boards, with RAM, ROM, FIFOs, holes, stuck bytes, latencies and every block
  size, at both ends of the address space. Checked writes and snapshots gave the known answers, on
  good, long and noisy cables. On a good one, a checked write never cost more than a write and a read.
- Writing and reading 64 KiB of slow or marked memory, with up to 1 bit in 500 wrong. It took about
  1.2 times as long as at a fixed 10 MHz, at worst.
- 400,000 reads over a cable that had just become too long for the clock.
- Two snapshots of 16 MiB, a checked write to it with half stuck, a comparison and Intel HEX, in 15 s.
- 100,000 marks, which take 0.1 s in rising order and 1.8 s in falling order, and README.md's samples.

### Bugs, worst first
**1. A probe writes to the wrong addresses of a different chip, and calls them good, if another probe
has connected to that chip.** It needs a program that keeps a probe for each board, and uses the wrong
one after the cable is moved. No bit is wrong.

```stet
ram = Device { name: "ram", kind: :ram, start: 0x2000, size: 2048 }
var a = Board.new([ram]), b = Board.new([ram], block_size: 256, part_number: 2)
var first = with Pins = edit a { Probe.connect() }
with Pins = edit b {
  _ = Probe.connect()
  answer = first.checked_write(0x20fc, [1, 2, 3, 4, 5, 6, 7, 8])
}
```

- **Right:** it stops with `different_chip` at 0x20fc and writes nothing, as it does without the second
  `connect`. Rules 1, 2 and 11 in NOTES.md make no exception for this. The limit on moving the cable
  speaks of a board with the same chip, and the tests allow two probes on one port.
- **Seen:** 8 good at 0x20fc. Board b has 05 06 07 08 at **0x2000**, which nobody asked to change, and
  0x2100 is still zero. `write` does the same, and `read(0x20fc, 8)` then gives 01 to 08. `stats()`
  shows no error and no reset.

**2. On a noisy cable, a snapshot of hung memory sinks the clock to its slowest, and then reports a lost
link.** The plug is in throughout, and the options are the default.

```stet
var board = Board.new([Device { name: "hung", kind: :rom, start: 0, size: 65_536, latency: 1h }])
board.set_cable(Cable { noise: 0.002, seed: 1 })
with Pins = edit board {
  var probe = Probe.connect_without_table()
  taken = probe.snapshot(0, 65_536, explore: true)
}
```

- **Right:** one stalled span of 65,536 bytes, with the clock still near 10 MHz. README.md says that a
  snapshot goes on past hung devices, and that the clock stays near its best with up to 1 bit in 500
  wrong, which is rule 6. The limit on accesses that take many seconds doesn't help, since marked memory
  is skipped, and each wait here is 1 s.
- **Seen:** `CutShort`, with `link_lost` at 0x7000, and the clock has gone from 10 MHz to 10 kHz. The
  next read, of the table, works. Of seeds 1 to 200, 165 end in `CutShort`, or 12 with 16 KiB, or 28 with
  a noise of 0.0015. With a table of 16 or 64 hung devices, 12 and 161 do. None did at 0.001.

### Gaps that could hurt a user, for the owner to decide
The first is new. README.md or NOTES.md names the others, and I saw each one happen.
- **A very noisy cable isn't always given up on,** though README.md said so until this review. With 1 bit
  in 100 wrong, 92 of 200 connects succeed. So did 144,059 of 200,000 `read_word` calls, and 4 of those
  gave a wrong word. With 1 in 50, 6 of the 8,255 that succeeded were wrong. Many calls had failed first.
- **A checked write to the unmarked part of a register pops it.** Take a four-byte FIFO that holds 7 and
  8, with no table and its first byte marked. A checked write of 09 to its second byte is called wrong,
  and the 7 is gone from the FIFO. This is the second open question in NOTES.md.
- **Another board with the same chip is used under the first one's marks.** A snapshot popped a FIFO that
  the new board's table marks. If that board had been connected to since it was powered up, it didn't
  even look like a reset, and `stats().resets` stayed 0.
- **A bad link in the table, or exploring, pops a FIFO that isn't marked yet.** One `connect` took six
  values from it, and then failed.
- **One missed clock edge gives wrong bytes with no warning,** in 297 of 168,000 reads of 16 bytes. So
  does a reset during a word with a flip of its stop bit, in 64 of 20,000 reads.
- **A stalled write can land after the call has failed.** One flip did that, at 8 of 600 pulses.
- **An unmarked 30 s write ends as `link_lost`** in 156 of 200 runs with 1 bit in 1,000 wrong, and in 5
  with 1 in 2,000. Marked, it always finished.
