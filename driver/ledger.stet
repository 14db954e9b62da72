// What PROTOCOL.md lets a probe conclude from the transfers that it has made, and their replies.
//
// The driver's claims are stated in these terms, and none of this is compiled into it. It's written
// from PROTOCOL.md, and mustn't call the driver's helpers, or one slip would change both. It may
// know less than it could, but never more, which ledger.tests checks against the simulated board.

part since

import ./plan { Access, Width }
import ./protocol { Command, Status }
import ./wire { Reply }

// A byte that was read or written.
pub spec data Byte { address: Int, value: u8, is_write: Bool }

// What we know of the latest access.
pub spec type Stage =
  | offered   // The chip was idle, and we didn't hear it accept the command.
  | accepted  // It may still be running, or have failed.
  | finished  // It succeeded, and a load's result is in the read buffer.

pub spec data Latest { access: Access, stage: Stage }

pub spec data Ledger {
  is_in_step: Bool = false,  // Whether each transfer since the last line reset was answered.
  identity: u32? = none,     // The chip's identity word, if it was sent since then, in this call.
  address: u32? = none,      // Where the next access will be, if the chip accepts one.
  latest: Latest? = none,
  fetched: u32? = none,     // The read buffer, if the transfer just before this was a good fetch.
  faulted: Access? = none,  // The access that the last status blamed for a bus fault.

  // These only ever grow.
  sent: List<Access> = [],     // Each access that may have reached the bus,
  missed: List<Access> = [],   // and those of them that the chip then showed not to have.
  confirmed: List<Byte> = [],  // The bytes of the accesses that we know succeeded, in order.
}

// The most times that an access can have reached this byte.
pub spec fn Ledger.arrivals(self, address: Int) -> Int {
  @sent.count(access => covers(access, address)) - @missed.count(access => covers(access, address))
}

pub spec fn covers(access: Access, address: Int) -> Bool {
  access.address <= address < access.address + access.width
}

// The access that the pipeline's next OK will confirm.
pub spec fn Ledger.awaited(self) -> Access? {
  latest = try @latest
  if latest.stage != :offered and @address is not none { latest.access } else { none }
}

// Whether we know how the chip will take this command. The rest of this file relies on that.
pub spec fn Ledger.allows(self, command: Command) -> Bool {
  @is_in_step
    and (command == :identify or @identity is not none)
    and (width_of(command) is none or @access_for(command, 0) is not none)
}

// The access that this transfer would start.
pub spec fn Ledger.access_for(self, command: Command, word: u32) -> Access? {
  (address, width) = (try @address, try width_of(command))
  if address % width != 0 { return none }
  Access { address, width, value: if command.bits is 0x55 | 0x66 | 0x99 { word } else { none } }
}

pub spec fn width_of(command: Command) -> Width? {
  match command.bits {
    0xe1 | 0x55 => 1
    0xd2 | 0x66 => 2
    0x33 | 0x99 => 4
    else => none
  }
}

pub spec fn Ledger.after_line_reset(self) -> Ledger {
  Ledger { ..self, is_in_step: true, identity: none, address: none, fetched: none }
}

// Between calls, another probe may use the port, and the cable may be moved.
pub spec fn Ledger.after_leaving(self) -> Ledger {
  Ledger { ..self, identity: none, address: none, fetched: none }
}

pub spec fn Ledger.after(self, command: Command, word: u32, reply: Reply) -> Ledger {
  next = match command {
    :identify => if reply is :ok(identity) { Ledger { ..self, identity } } else { self }
    :locate_table => self
    :status => if reply is :ok(status) {
      @after_status(status)
    } else {
      Ledger { ..self, address: none }
    }
    :clear => Ledger { ..self, address: none, latest: none }
    :set_address => @after_set_address(word, reply)
    :fetch => if reply is :ok(buffer) { @after_fetch(buffer) } else { self }
    else => if @access_for(command, word) is some(access) {
      @after_access(access, reply)
    } else {
      self
    }
  }

  Ledger {
    ..next,
    is_in_step: @is_in_step and reply != :no_answer,
    address: if reply is :ok(_) | :wait { next.address } else { none },
    fetched: if command == :fetch and reply is :ok(buffer) { buffer } else { none },
  }
}

// A damaged address sets a flag, and then no access is accepted until that's cleared.
spec fn Ledger.after_set_address(self, address: u32, reply: Reply) -> Ledger {
  if reply is :wait | :fault { return self }
  if reply is :ok(_) and @awaited() is some(access) {
    return Ledger { ..self, address, latest: Latest { access, stage: :finished } }
  }

  Ledger { ..self, address, latest: none }
}

spec fn Ledger.after_fetch(self, buffer: u32) -> Ledger {
  latest = @latest else return self
  if latest.stage == :offered { self } else { @confirm(latest.access, buffer) }
}

spec fn Ledger.after_access(self, access: Access, reply: Reply) -> Ledger {
  if reply is :ok(_) | :damaged_word {
    // A load brings back the result of the load before it, and a store doesn't.
    earlier = if reply is :ok(buffer)
        and @awaited() is some(awaited)
        and (access.value is none or awaited.value is not none) {
      @confirm(awaited, buffer)
    } else {
      self
    }

    return Ledger {
      ..earlier,
      address: @address_past(access),
      latest: Latest { access, stage: :accepted },
      sent: @sent + [access],
    }
  }

  if @latest is none {
    return Ledger { ..self, latest: Latest { access, stage: :offered }, sent: @sent + [access] }
  }

  if reply is :wait | :fault { return self }

  // A load may have started. A store can't have, since its word only follows an OK.
  Ledger { ..self, latest: none, sent: if access.value is none { @sent + [access] } else { @sent } }
}

spec fn Ledger.after_status(self, status: u32) -> Ledger {
  latest = @latest else return Ledger { ..self, faulted: none }
  access = latest.access
  (has_bus_fault, has_parity_error) = (status % 2 == 1, status / 2 % 2 == 1)
  was_reset = status / 4 % 2 == 1
  closed = Ledger { ..self, address: none, latest: none, faulted: none }
  never_arrived = Ledger { ..closed, missed: @missed + [access] }

  if has_bus_fault { return Ledger { ..closed, faulted: access } }
  if was_reset or latest.stage == :finished { return closed }

  // The chip is idle, so its address register says whether the access was made.
  if @fetched is some(buffer) {
    if shows(status, access.address) { return never_arrived }
    has_moved_on = @address_past(access) is some(past) and shows(status, past)
    return if has_moved_on { closed.confirm(access, buffer) } else { closed }
  }

  // The chip threw away the address or the value. If it took the command, it has the address.
  is_unmoved = latest.stage == :offered or shows(status, access.address)
  if has_parity_error and is_unmoved { never_arrived } else { closed }
}

spec fn shows(status: u32, address: u32) -> Bool { status / 0x1_0000 == address % 0x1_0000 }

// What the address register holds once this access has succeeded.
pub spec fn Ledger.address_past(self, access: Access) -> u32? {
  block_size = block_size_in(try @identity)
  end = access.address + access.width
  u32.of(if end % block_size == 0 { end - block_size } else { end })
}

pub spec fn block_size_in(identity: u32) -> Int {
  claim result >= 1

  1 << (identity / 0x1_0000 % 16)
}

spec fn Ledger.confirm(self, access: Access, buffer: u32) -> Ledger {
  Ledger { ..self, latest: none, confirmed: @confirmed + bytes_moved(access, buffer) }
}

// The bytes of an access that succeeded, and left this in the read buffer.
pub spec fn bytes_moved(access: Access, buffer: u32) -> [Byte] {
  word = access.value else buffer
  run_of(access.address, word.le_bytes()[..access.width], access.value is not none)
}

pub spec fn run_of(start: Int, values: [u8], is_write: Bool) -> [Byte] {
  range_list(0, values.size).map(i => Byte { address: start + i, value: values[i], is_write })
}
