# Notes

## Open questions about the spec
- **Does "up to 56 more pulses than today" cover a call whose plug is pulled?** It's taken to mean calls
  over a link that works. One that ends as `link_lost` first looks for a faster clock and then resets
  the line, which takes about 2,000 pulses. A call that meets a reset with its clock sunk looks too.

## Rules that must always hold
1. A write never changes a byte that I didn't ask to change, however it's aligned.
2. Each byte that I get back comes from the address that I asked for, even across block edges.
3. A register that's marked as having side effects is never accessed again when the first attempt
   may have reached it.
4. When a request stops, I'm told the exact address. Everything before it was done, and nothing
   after it was written.
5. Waits, parity errors and resets cost time, but never give me a wrong answer or hang the probe.
6. A bad cable slows the clock only as far as that helps, and a good one wastes no pulses.
7. Where one listed component ends and the next begins, good addresses never give me a fault. But
   two registers that one table entry covers may fault when they're read together, even if each also
   has an entry of its own.
8. A snapshot never writes and never reaches a marked byte, whatever the range, the table or the
   mishap.
9. A snapshot accounts for each address exactly once, and each byte in it came from its address.
10. An address is called refused only when the board refused that byte alone.
11. A checked write calls a byte good only if it was read back from its address, after the write, as
    I wrote it.
12. A checked write accounts for each of its bytes exactly once, and fails only if the write itself
    does.
13. Whatever another probe did between my calls, mine accesses only what I asked for, and only on the
    kind of chip that it connected to.
14. With the default attempts and at most 1 bit in 500 wrong, waiting for a busy chip never passes for
    a lost link, however long it takes.
15. A checked write never reads a byte that a snapshot would skip.

Rules 1 to 5, 8 to 11, 13 and 15 suppose at most three wrong bits in a transfer, since no code can
notice every error. Bits that a reset cuts off count as wrong, and so do those that a missed clock edge
shifts. Rule 6 is only promised with the default attempts, and where at most 1 bit in 500 is wrong at
the cable's best speed.

## Other rules
- The protocol is invented. A word has seven check bits, and isn't read back.
- A marked access is sent again only when the chip itself shows that the first never arrived.
- Memory is taken to survive a reset. The probe carries on from where it was, and counts the reset.
- A read touches only the bytes asked for, in the widest aligned accesses that fit.
- An access isn't sent if a listed component holds part of it and none holds all of it. Its bytes go
  in the widest aligned accesses without that flaw. My own marks never split an access. While the
  table is being read, only the entries so far count as listed.
- Memory that isn't marked, including any that the table doesn't list, may be accessed more than once.
- One marked byte protects its whole access. A fault there is reported at the access's first byte,
  and it isn't split or retried. Any other access that faults is redone a byte at a time, to find
  the first bad one.
- A request that runs past 0xffffffff fails its whole batch with `OutOfRange`, before anything is sent.
- A table that loops, has a bad entry, or links into a register that it has already marked fails
  `connect`. A component of an unknown kind is kept.
- Nothing can be marked before connecting. So a broken table that links into a register which it
  hasn't yet marked reads 24 bytes of it.
- The table is read only when connecting. Another board with the same part number and block size
  can't be told from the first, and gets the writes, under the first board's marks and edges.
- Each call that needs the chip first asks which chip is there. That takes 56 pulses, once.
- A call whose last transfer went unanswered ends with a line reset at `slowest_hz`, so that the port
  is safe for another probe.
- Without a table the probe knows no edges, so rule 7 says nothing.
- The clock halves when more than about one transfer in 16 is bad. A faster one is tried after 128
  clean transfers, and half as often after each failed trial. A WAIT doesn't count as a transfer.
- Errors that go on at the slower speed are noise. The more there were, the more chances the trial
  gets, and the longer the faster speed then puts up with about one bad transfer in 5. After that,
  which is at most about 4,000 transfers, the probe checks again whether slowing helps.
- Before the link counts as lost, the probe looks for a faster speed as connecting does, since a slow
  clock may fit nothing between a watchdog's resets. It also looks after a reset or a stall, if the clock
  is two or more steps below the speed that it last found.
- With the default options and up to 1 bit in 500 wrong at every speed, writing 64 KiB and reading
  it back takes at most five times as long as at the best fixed speed. That leaves out connecting,
  and the climb back from `slowest_hz` after a lost link.
- Putting up with noise never uses up the attempts. Once half are gone, the clock slows anyway.
- A trial never leaves the chip open to an access at the speed that's being tried. For that,
  connecting trusts the cable with `slowest_hz`, and so takes 16 ms or more at the default. Once a
  speed has nearly worked, each slower one gets 16 chances, so a very noisy cable can take seconds.
- Resets count as one if the probe wasn't heard to clear the chip's flag between them.
- `patience` counts the pauses between polls, and goes on counting through polls that are lost.
- Each WAIT restores the attempts. A lost poll only slows the clock once half of them are gone, and
  errors that turn out to come from a reset aren't held against the cable.
- An unmarked access may be redone after a wire error or a reset, however long it had run. It then gets
  all of `patience` again, 16 times. After that its waits add up, so one that resets never let finish
  is stalled. One that takes over about 90% of the time between resets may be stalled too.
- After noise in a line reset, the chip may answer early, and both sides then drive the data pin for
  a few pulses.
- A snapshot's spans are in address order and cover just its range. None is empty, and neighbors
  differ in kind. An address is the first that applies of skipped, unlisted, stalled, refused and data.
- A snapshot skips each byte that a read of its whole aligned word would fetch in one access with a
  marked byte, even if that byte is outside the range.
- Skipped and unlisted addresses are never accessed, and their number costs no pulses, time or memory.
- A snapshot reads in the same accesses as a read. So once a wide access is refused, all its bytes
  are tried one at a time, even two that could have gone together, unless one stalls first.
- A stall covers its whole access, and goes on past skipped bytes to the first edge of a listed
  component at or after that access's end. In unlisted memory it ends with the block, if that's
  sooner. An entry of size 0 has no edges.
- On a good cable, a snapshot with no refusal or stall takes no more pulses than one batch that reads
  its data spans. A long hole takes at most 256 pulses a byte, or 300 if the table lists it as many
  small components.
- A lost link or a different chip stops a snapshot at the first address that it had to read and
  couldn't. So one that has nothing to read succeeds with no chip there.
- A comparison lists the longest runs that changed, were lost or were gained, in address order. It
  only asks whether there's data, so a refused byte that's now skipped isn't listed.
- Intel HEX has only the data, in capitals, with a line feed after each record. A data record ends
  with its span or at a multiple of 16. An extended linear address comes before the first, and
  whenever the upper 16 bits change.
- A checked write first writes as an ordinary write does. If that fails, nothing is read back.
- Its runs are good, wrong or unchecked, in address order, and each is as long as it can be. Wrong
  bytes aren't written again. All of it is good if every run is, and so if there are none.
- If reading back stops, even for a fault or a stall, all the rest is unchecked, and the answer has
  the reason. The bytes that are left unchecked for their side effects are just those that a snapshot
  would skip, and give no reason.
- On a good cable, a checked write takes no more pulses than a write and then a read of its bytes.
- A simulated board's stuck byte ignores the probe's writes, which still succeed and are logged. It
  stays stuck through a reset, and `poke` still changes it.
