# twowire

A bit-banged driver for a two-wire debug port, and a simulated board to run it against. It finds a
chip's components, and reads and writes its memory in pipelined batches. It finds its place again
after waits, parity errors and resets, and slows the clock on a bad cable.

The chip and its [protocol](PROTOCOL.md) are invented. It's like Arm's SWD, but isn't compatible.

## Using it
Add the package to your project with `stet add DIR probes/twowire`, where DIR is this folder.

```stet
import probes/twowire { Probe, Stopped }
import probes/twowire/board { Board, Device }
import probes/twowire/pins { Pins }

fn main() {
  var board = Board.new([Device { name: "sram", kind: :ram, start: 0x2000, size: 2048 }])
  with Pins = edit board {
    var probe = Probe.connect()
    for component in probe.components { Console.print(component.name) }  // sram

    probe.write(0x23fd, "hello")  // This is unaligned, and crosses a block's edge.
    Console.print(probe.read(0x23fd, 5).utf8_lossy())  // hello

    bytes = probe.read(0x27fe, 8) catch Stopped(stopped) {
      Console.print("{stopped}")  // bus fault at 0x00002800
      stopped.partial
    }

    Console.print("{bytes.size} bytes")  // 2 bytes
  }
}
```

To use real pins, provide the five operations in [pins.stet](pins.stet) in place of the board.
For a longer tour, with a bad cable and a reset, build the demo and run it:
`stet build demo/main.stet -o tmp/demo && tmp/demo`.

| Call | What it does |
|-|-|
| `Probe.connect(options)` | Finds a clock speed, and reads the component table. `Options` has the clock's limits, and how long to keep trying. |
| `Probe.connect_without_table(options)` | The same, for a board whose table is broken. Nothing is marked until you mark it. |
| `read`, `write`, `read_word`, `write_word` | Move bytes, at any alignment. |
| `run([:read(address, size), :write(address, bytes), …])` | Runs requests in order as one pipeline, and returns each one's bytes. |
| `mark_side_effects(address, size)` | Marks registers, beyond those that the table marks. |
| `components`, `component(name)`, `clock_hz()`, `stats()` | Say what the probe has found and met. |

A request that can't finish fails with `Stopped`, which has the address, and all that was read
before it. Everything before that address was done, and nothing after its access was written.

| Its reason | The access at that address |
|-|-|
| `fault` | was refused by the board, and changed nothing. |
| `stalled` | didn't finish in time. It may have happened. |
| `uncertain` | has side effects, and may have happened. A reset or a lost link hid the answer. |
| `link_lost`, `different_chip` | didn't happen if it has side effects. A plain write may have. |

A `Board` has RAM, ROM and FIFOs of any latency. `set_cable` adds noise or a slow edge, and
`schedule` flips a bit, resets the chip or pulls the plug at the pulse that you choose.

## What it costs
A transfer is 56 pulses. A batch takes one for each access, one for each jump or block edge, and one
to finish, as does a read that a write follows. An access with side effects takes three.
bench/main.stet measured these, on 24 MiB each way with blocks of 1 KiB:

| Cable | Pulses a byte | KiB/s on the wire |
|-|-|-|
| Good, at 10 MHz | 14.05 | 695 |
| Long, which works at 1.25 MHz | 14.06 | 87 |
| 1 bit in 10,000 wrong at any speed | 14.37 | 674 |
| 1 bit in 1,000 wrong at any speed | 17.64 | 1 |

## What's proved, and what's tested
Proved, for all inputs:
- One, two or three flipped bits never turn a command, an answer or a word into another.
- Each planned access is aligned and lies inside its request, and a planned write carries just that
  request's bytes for its addresses. The driver expects the address to wrap exactly at block edges.
- A marked address stays marked, and the pipeline, which may repeat an access, never starts one that
  touches a marked byte.
- Outside the pipeline, an access is sent again only after the driver has concluded that the last
  one didn't arrive. It never concludes that from a status that shows a reset or a bus fault. That
  its conclusion matches what the chip did is only tested.

Only tested, against the simulated board: that bytes end up in the right place, fault addresses,
recovery, discovery, the clock's speed and the pulse counts. The tests put a flip, a reset or a
pulled plug at every pulse of sample batches, and compare generated batches with a plain model.
Nothing has run on real hardware, and missed or extra clock edges aren't simulated.

Four or more wrong bits in one transfer can get through, and then none of this holds. That includes
a word that a reset cuts short, if noise flips its stop bit too. So the driver tries out a faster
clock before it trusts it with memory, and gives up on a cable that's very bad at every speed.
