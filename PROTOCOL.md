# The wire protocol

The chip and its protocol are invented. driver/ and sim/ are each written from this page and share
no code but the pins, so a slip in one shows up against the other.

## Pins
The probe owns the clock. Either side may drive the data pin, and a pull-up makes it read 1 when
neither does. Both sides sample at the clock's rising edge, and change the pin only after it. Every
number is sent lowest bit first.

## A transfer
Transfers follow each other with no idle pulses. The clock may stop for any length of time. A
*turn* is one pulse in which nobody drives.

| Transfer | Pulses | Total |
|-|-|-|
| The chip sends a word | command 8, turn, answer 6, word 40, turn | 56 |
| The probe sends a word | command 8, turn, answer 6, turn, word 40 | 56 |
| `clear`, or any answer but OK | command 8, turn, answer 6, turn | 16 |

| Answer | Bits | Meaning |
|-|-|-|
| OK | 0b000011 | The command is accepted, and every earlier access finished without a fault. |
| WAIT | 0b001100 | The last access is still running. The command is ignored. |
| FAULT | 0b110000 | A status flag is set. The command is ignored. |

A word on the wire is 32 bits of data, 7 parity bits and a stop bit of 0. The parity bits are the
data's CRC, by x^7 + x^6 + x^2 + 1, lowest bit first and starting from 0, and then XORed with 0x55.

Any two commands differ in at least four bits, as do any two answers and any two words. All of them
also differ that much from a line that nobody drives.

## Commands
| Command | Bits | Word from | What it does |
|-|-|-|-|
| `identify` | 0x2d | chip | Bits 0-15 are the part number, 16-19 the block size's log2 (3 or more), and 20-31 are 0x2d0. |
| `locate_table` | 0x1e | chip | The address of the component table's first entry. |
| `status` | 0x4b | chip | Bits 0-2 are the flags, and 16-31 the low half of the address register. |
| `clear` | 0x87 | nobody | Clears the flags, and abandons an access that's still running. |
| `set_address` | 0x78 | probe | Sets the address register. |
| `fetch` | 0xb4 | chip | Sends the read buffer, and changes nothing. |
| `read8`, `read16`, `read32` | 0xe1, 0xd2, 0x33 | chip | Sends the read buffer, which has the **previous** read's result, and starts a read. |
| `write8`, `write16`, `write32` | 0x55, 0x66, 0x99 | probe | Starts a write, once its word has arrived intact. |

The first four always get OK, which for them says nothing about earlier accesses.

## Accesses
An access is at the address register, which has to be a multiple of its width. Its value is in the
word's low bytes, little-endian. If it succeeds, the register moves on by the width, but **wraps**
to the start of its block in place of crossing into the next. It fails unless one device accepts
all of its bytes. Then it does nothing, and the register stays.

| Flag | Bit | Set when |
|-|-|-|
| bus fault | 0 | An access failed. |
| parity error | 1 | The chip agreed to take a word, but it arrived damaged or was cut short. |
| reset | 2 | The chip was powered up or reset. That zeroes the other flags, the address register and the read buffer, and abandons a running access. |

## Sleep
The port goes to sleep, and drives nothing, when the chip is reset, when the cable is unplugged, or
when it gets a command that it doesn't know. Sleep changes no register. If a word was due from the
probe, it sets the parity error flag, so that a word is never lost without a trace.

A 0 after at least 48 ones wakes it, and the first command must then be `identify`, or it goes back
to sleep. Since 0xff isn't a command, a *line reset* of 97 ones and a 0 works from any state: up to
41 pulses finish a transfer, 8 put the port to sleep, and 48 wake it. Between
transfers, the first 41 can be left out.

## The component table
Each entry has 24 bytes, and starts at a multiple of 4. Numbers are little-endian.

| Offset | Size | Field |
|-|-|-|
| 0 | 2 | "TW" |
| 2 | 1 | The kind: 0 is RAM, 1 is ROM and 2 is registers. There may be others. |
| 3 | 1 | Bit 0 is set if accessing the component has side effects. |
| 4 | 4 | Its first address. |
| 8 | 4 | Its size in bytes. |
| 12 | 4 | The next entry's address. |
| 16 | 8 | Its name, padded with zeros. |

The address 0xffffffff ends the list. If `locate_table` gives that, the table is empty.
