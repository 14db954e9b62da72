# Notes

## Rules that must always hold
1. A write never changes a byte that I didn't ask to change, however it's aligned.
2. Each byte that I get back, from any call, comes from its own address, even across block edges.
3. A register that's marked as having side effects is never accessed again when the first attempt
   may have reached it.
4. When a request stops, I'm told the exact address. Everything before it was done, and nothing
   after it was written.
5. Waits, parity errors and resets cost time, but never give me a wrong answer or hang the probe.
6. A bad cable slows the clock only as far as that helps, and a good one wastes no pulses.
7. Where one listed component ends and the next begins, good addresses never give me a fault. That
   leaves out a probe with no table, and two registers that one table entry covers.
8. A snapshot never writes. Neither a snapshot nor a checked write ever reads a marked byte, or any
   other that a snapshot skips, whatever the range, the table or the mishap.
9. A snapshot or a checked write accounts for each of its addresses exactly once, and a checked write
   fails only if the write itself does.
10. An address is called refused only when the board refused that byte alone.
11. A checked write calls a byte good only if it was read back after the write, as I wrote it.
12. Whatever another probe did between my calls, mine accesses only what I asked for, and only on the
    kind of chip that it connected to.
13. With the default attempts and at most 1 bit in 500 wrong, waiting for a busy chip never passes for
    a lost link, however long it takes.

Rules 1 to 5, 8 and 10 to 12 suppose at most three wrong bits in a transfer, since no code can notice
every error. Bits that a reset cuts off count as wrong, and so do those that a missed clock edge
shifts. Rule 6 is only promised with the default attempts, and where at most 1 bit in 500 is wrong at
the cable's best speed.

## Other rules
### Accesses and the table
- Bytes go in the widest aligned accesses that the listed components' edges allow. My own marks never
  split an access. While the table is being read, only the entries so far count as listed.
- An ordinary write isn't read back. The chip takes a word on the strength of its seven check bits.
- One marked byte protects its whole access. A fault there is reported at the access's first byte,
  and it isn't split or retried. Any other access that faults is redone a byte at a time, to find
  the first bad one.
- A table that loops, has a bad entry, or links into a register that it has already marked fails
  `connect`. A link into one that it hasn't yet marked reads 24 bytes of it. A component of an unknown
  kind is kept.

### Waits and resets
- `patience` counts the pauses between polls, and goes on counting through polls that are lost.
- Memory that isn't marked, including any that the table doesn't list, may be accessed again after a
  wire error or a reset, however long the access had run. It then gets all of `patience` again, 16
  times. After that its waits add up, so one that resets never let finish is stalled. One that takes
  over about 90% of the time between resets may be stalled too.
- Progress restores the attempts, and so does each WAIT.
- Resets count as one if the probe wasn't heard to clear the chip's flag between them.
- A call whose last transfer went unanswered ends with a line reset at `slowest_hz`, so that the port
  is safe for another probe.

### The clock
- The clock halves when more than about one transfer in 16 is bad. A faster one is tried after 128
  clean transfers, and half as often after each failed trial. A WAIT doesn't count as a transfer, and
  errors that turn out to come from a reset aren't held against the cable.
- Errors that go on at the slower speed are noise. The more there were, the more chances the trial
  gets, and the longer the faster speed then puts up with about one bad transfer in 5. After that,
  which is at most about 4,000 transfers, the probe checks again whether slowing helps.
- Neither noise that's being put up with nor a lost poll slows the clock until half of the attempts
  are gone. Then either does, so that it doesn't use them all up.
- Before the link counts as lost, the probe looks for a faster speed as connecting does, since a slow
  clock may fit nothing between a watchdog's resets. It also looks after a reset or a stall, if the clock
  is two or more steps below the speed that it last found.
- A trial never leaves the chip open to an access at the speed that's being tried. For that,
  connecting trusts the cable with `slowest_hz`. Once a speed has nearly worked, each slower one gets
  16 chances, so connecting over a very noisy cable can take seconds.
- With the default options and up to 1 bit in 500 wrong at every speed, writing 64 KiB and reading
  it back takes at most five times as long as at the best fixed speed. That leaves out connecting,
  and the climb back from `slowest_hz` after a lost link.

### Snapshots
- A mark outside a snapshot's range still makes it skip the bytes that share that mark's access.
- Once a wide access is refused, all its bytes are tried one at a time, even two that could have gone
  together, unless one stalls first.
- A stall covers its whole access and goes on past skipped bytes, so an edge inside that access doesn't
  end it. An entry of size 0 has no edges.
- A lost link or a different chip stops a snapshot at the first address that it had to read and
  couldn't. So one that has nothing to read succeeds with no chip there.
- A comparison is in address order. It only asks whether there's data, so a refused byte that's now
  skipped isn't listed.
- Intel HEX is in capitals, with a line feed after each record. A data record ends with its span or at
  a multiple of 16. An extended linear address comes before the first, and whenever the upper 16 bits
  change.

### The simulated board
- A write to a stuck byte is logged. The byte stays stuck through a reset, and `poke` still changes it.
