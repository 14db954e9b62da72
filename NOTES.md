# Notes

## Open questions about the spec
- **Which wire protocol?** The spec names none, and its chip is invented, so the protocol is too.
  It has the shape of Arm's SWD, but doesn't work with a real SWD chip. One parity bit misses any
  two flipped bits, which would break rules 1 to 3 on a bad cable, so a word here has seven.
- **Does "never retried" allow a second attempt that is known to be safe?** We read it as yes. An
  access is sent again only when the chip itself shows that the first one never arrived.
- **Does memory survive a reset?** We assume so. The probe carries on from where it was, and counts
  the reset, so that a caller whose board clears its memory can tell.

## Rules that must always hold
1. A write never changes a byte that I didn't ask to change, however it's aligned.
2. Each byte that I get back comes from the address that I asked for, even across block edges.
3. A register that's marked as having side effects is never accessed again when the first attempt
   may have reached it.
4. When a request stops, I'm told the exact address. Everything before it was done, and nothing
   after it was written.
5. Waits, parity errors and resets cost time, but never give me a wrong answer or hang the probe.
6. A bad cable slows the clock down, and a good one wastes no pulses.
