// Ways in which a ledger can differ from an earlier one. These are only steps in the proofs, and
// the rules in rules.stet don't use them.

part of ledger

// All that has happened is that we've reset the line and asked who's there.
pub spec fn Ledger.has_only_woken(self, before: Ledger) -> Bool {
  self == Ledger { ..before.after_waking(@identity), is_in_step: @is_in_step }
}

pub spec fn Ledger.after_waking(self, identity: u32?) -> Ledger {
  Ledger { ..@after_line_reset(), identity }
}

// A call resets the line as it ends, but only if its last transfer went unanswered.
pub spec fn Ledger.after_ending_call(self) -> Ledger {
  if @is_in_step { @after_leaving() } else { @after_line_reset().after_leaving() }
}

pub spec fn Ledger.is_as_if_reset(self) -> Bool { self == @after_line_reset() }

pub spec fn Ledger.has_sent_nothing(self, before: Ledger) -> Bool {
  @sent == before.sent and before.missed.is_prefix_of(@missed)
}

// A WAIT from an idle chip doesn't count as a no, so one request can list its access twice.
pub spec fn Ledger.has_only_sent(self, access: Access, before: Ledger) -> Bool {
  before.missed.is_prefix_of(@missed)
    and (@sent == before.sent
      or @sent == before.sent + [access]
      or @sent == before.sent + [access, access])
}

// A fetch got OK, and this word.
pub spec fn Ledger.has_fetched(self, buffer: u32, before: Ledger) -> Bool {
  @missed == before.missed
    and @fetched == buffer
    and if before.latest is some(latest) and latest.stage != :offered {
      @latest is none and @confirmed == before.confirmed + bytes_moved(latest.access, buffer)
    } else {
      @latest == before.latest and @confirmed == before.confirmed
    }
}

pub spec fn Ledger.has_read_status(self, status: Status, before: Ledger) -> Bool {
  any word: u32 {
    status == protocol.parse_status(word) and self == before.after(:status, 0, :ok(word))
  }
}

// A command was refused, and this was the status.
pub spec fn Ledger.accounts_for(self, status: Status, before: Ledger) -> Bool {
  latest = before.latest else return true
  if status.has_bus_fault { return @faulted == latest.access }
  is_unmoved = latest.stage == :offered
    or (latest.stage == :accepted and status.low_address == latest.access.address % 0x1_0000)
  if status.has_parity_error and not status.was_reset and is_unmoved {
    @missed == before.missed + [latest.access]
  } else {
    true
  }
}

pub proof fn waiting_again_changes_nothing(ledger: Ledger, command: Command, word: u32) {
  spec waited = ledger.after(command, word, :wait)
  claim waited.after(command, word, :wait) == waited
  claim if ledger.allows(command) and command is not :clear | :status { waited.allows(command) }
}

pub spec fn Ledger.is_asking_about(self, access: Access, was_accepted: Bool) -> Bool {
  @latest == Latest { access, stage: if was_accepted { :accepted } else { :offered } }
}

// Whether no byte can have been reached since then, apart from this access's, once at most.
pub spec fn Ledger.has_reached_at_most(self, access: Access?, before: Ledger) -> Bool {
  every address: Int {
    is_covered = access is some(made) and covers(made, address)
    @arrivals(address) <= before.arrivals(address) + if is_covered { 1 } else { 0 }
  }
}

pub spec fn Ledger.has_only_repeated(self, access: Access, before: Ledger) -> Bool {
  before.sent.is_prefix_of(@sent) and every i in before.sent.size..@sent.size { @sent[i] == access }
}

pub proof fn misses_only_lower_arrivals(now: Ledger, before: Ledger) {
  require before.missed.is_prefix_of(now.missed)
  claim every address: Int {
    now.missed.count(access => covers(access, address))
      >= before.missed.count(access => covers(access, address))
  }
}

// What a status shows straight after a fetch, when the access wasn't heard to be accepted.
pub proof fn the_address_decides(
  status: Status,
  access: Access,
  buffer: u32,
  now: Ledger,
  before: Ledger,
) {
  require now.has_read_status(status, before)
  require before.is_asking_about(access, false), before.fetched == buffer

  spec is_calm = not status.was_reset and not status.has_bus_fault
  spec is_unmoved = status.low_address == access.address % 0x1_0000
  spec has_moved_on =
    before.address_past(access) is some(past) and status.low_address == past % 0x1_0000
  claim now.latest is none and now.sent == before.sent
  claim now.missed == if is_calm and is_unmoved { before.missed + [access] } else { before.missed }
  claim now.confirmed
    == if is_calm and not is_unmoved and has_moved_on {
      before.confirmed + bytes_moved(access, buffer)
    } else {
      before.confirmed
    }
}

pub spec fn Ledger.has_same_lists(self, before: Ledger) -> Bool {
  @sent == before.sent and @missed == before.missed and @confirmed == before.confirmed
}
