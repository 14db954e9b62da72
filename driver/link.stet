// Sends commands to one chip. It waits while the chip is busy, wakes it when contact is lost, and
// keeps track of its address register.

import ../pins { Pins }
import ./ledger { Ledger }
import ./line { Line }
import ./pace { Pace }
import ./plan { Access }
import ./policy { Attempts, Policy, Tries }
import ./protocol { Command, Identity, Status }
import ./trials
import ./wire { Reply, Wire }

// Why a command didn't go through.
pub type Trouble =
  | noise            // A transfer was damaged or unanswered, so the command may have been accepted.
  | refused(Status)  // The chip had these flags set, and ignored the command.
  | stalled          // The chip stayed busy for too long, and was told to abandon its access.
  | different_chip   // The probe has been moved to another kind of board.

// Whether to go on after a setback.
pub type Verdict = retry | give_up

pub type ConnectError = no_answer | unknown_chip(u32)

ConnectError is Shown {
  fn text(self) -> Text {
    match self {
      :no_answer => "no chip answers: check the cable and the board's power"
      :unknown_chip(word) => "the chip identifies itself as 0x{word.hex(8)}, which isn't supported"
    }
  }
}

// What we have to do before the chip takes our commands.
type Contact =
  | lost          // Reset the line, and then ask which chip is there.
  | unidentified  // Just ask. The line is in step, but the cable may have been moved.
  | identified    // Nothing. Our chip has said who it is, and has answered ever since.

pub type Link {
  pub readonly line: Line,
  pub readonly policy: Policy,
  pub readonly identity: Identity,
  contact: Contact = :identified,
  address: u32? = none,            // What the chip's address register will hold, if we know.
  is_reset_counted: Bool = false,  // The flag may take several tries to clear.
  pub readonly resets: Int = 0,
}
  // What the link believes about the chip, the transfers so far have shown.
  claim if @contact == :identified {
    @ledger().is_in_step
      and @ledger().identity is some(word)
      and protocol.parse_identity(word) == @identity
  }

  claim if @address is some(address) { @is_identified() and @ledger().address == address }
  claim if @contact == :unidentified { @ledger().is_as_if_reset() }

  claim @policy.speed.has_limits_of(@line.limits)
  claim every method except [note_progress, recover] {
    @policy.may_speed_up == old @policy.may_speed_up
  }

  // Only progress, or giving up, restores its tries.
  claim every method except [note_progress, recover, speed_up, search] {
    @tries().are_within(old @tries())
  }

  claim every method { @has_counted_pulses(old self) }

pub spec fn Link.tries(self) -> Tries { @policy.tries() }

pub spec fn Link.ledger(self) -> Ledger { @line.ledger() }

pub spec fn Link.has_counted_pulses(self, before: Link) -> Bool {
  wire.are_all_counted(@line.wire.pulses - before.line.wire.pulses)
}

pub spec fn Link.is_identified(self) -> Bool { @contact == :identified }

// The access that the pipeline's next OK will confirm.
pub spec fn Link.awaited(self) -> Access? {
  if @is_identified() { @ledger().awaited() } else { none }
}

pub spec fn Link.is_aimed_at(self, address: u32) -> Bool { @address == address }

pub fn Link.open(take line: Line, attempts: Attempts, patience: Duration) -> Link {
  claim if succeeds { result.awaited() is none }
  claim before Wire.transfer(_, command, _) { command is :identify | :clear }

  var policy = Policy.new(line.search(:connecting), attempts, patience)
  loop {
    spec tries = policy.tries()

    decreases (tries.patience, tries.searches, tries.slower_ns, tries.attempts)

    line.reset(policy.speed)
    greeting = line.transfer(policy.speed, :identify)
    policy.note_transfer(greeting)
    if greeting is :ok(word) {
      identity = protocol.parse_identity(word) else fail ConnectError.unknown_chip(word)
      reply = line.transfer(policy.speed, :clear)
      policy.note_transfer(reply)
      if reply is :ok(_) {
        policy.note_progress()
        return Link { line, policy, identity }
      }
    }

    if not policy.spend_attempt() {
      line.leave()
      fail ConnectError.no_answer
    }
  }
}

pub fn Link.locate_table(edit self) -> u32 {
  claim @ledger().has_sent_nothing(old @ledger())

  @request(:locate_table)
}

// Speeds up for as long as the trials pass. No access may be pending.
pub fn Link.speed_up(edit self) {
  claim @ledger().has_same_lists(old @ledger()) and @awaited() is none

  // However many chances it had, a speed is only taken up straight after eight clean rounds.
  claim before Pace.note_trial(pace, has_passed) {
    if has_passed { trials.has_just_passed(pace.faster_ns()) }
  }

  @lose_contact()
  while @policy.speed.is_trial_due() {
    decreases if @policy.speed.is_trial_due() { @policy.speed.half_period_ns } else { 0 }

    @policy.note_trial(@line.try_next_speed(@policy.speed))
  }
}

fn Link.lose_contact(edit self) {
  @contact = :lost
  @address = none
}

// Ends a call. Another probe may use the port before the next, and the cable may be moved.
pub fn Link.leave(edit self) {
  claim @ledger() == (old @ledger()).after_ending_call() and @awaited() is none
  claim if old @ledger().is_in_step { Pins.set_clock never called }
  claim never uses Pins except [Wire.reset_line]

  @line.leave()
  if @contact == :identified { @contact = :unidentified }
  @address = none
}

pub fn Link.note_progress(edit self) { @policy.note_progress() }

// Counts a setback that calls for no search, and returns true, unless it would be the last.
pub fn Link.spend_attempt(edit self) -> Bool { @policy.spend_attempt() }

// Counts a setback, and makes any search for a speed that the policy calls for.
pub fn Link.recover(edit self) -> Verdict {
  claim if result == :retry {
    @tries().are_fewer(old @tries()) and not @policy.may_speed_up
  }

  claim @ledger() == old @ledger() or @ledger().has_only_woken(old @ledger())
  claim if (old self).awaited() is none { @awaited() is none }

  match @policy.note_setback() {
    :retry => :retry
    :search_and_retry => {
      _ = @search()
      :retry
    }
    :search_or_give_up => if @search() { :retry } else { :give_up }
    :give_up => :give_up
  }
}

// Looks for a speed as connecting does, and returns true if that's faster and was taken up.
fn Link.search(edit self) -> Bool {
  claim @ledger().has_only_woken(old @ledger()) and @awaited() is none
  claim @tries().searches == 0 and @tries().patience == old @tries().patience
  claim if @policy.speed.half_period_ns < old @policy.speed.half_period_ns {
    trials.has_just_passed(@policy.speed.half_period_ns)
  }

  @lose_contact()
  @policy.note_search(@line.search(:recovering))
}

pub fn Link.set_address(edit self, address: u32) {
  spec before = old @ledger()
  claim @ledger().has_sent_nothing(before) and @ledger().confirmed == before.confirmed
  claim if succeeds {
    @is_aimed_at(address) and if (old self).awaited() is some(access) { @awaited() == access }
  }

  claim if succeeds and (old self).awaited() is none { @ledger().latest is none }
  claim if fails { @ledger().address is none }
  claim if fails :refused(status) { @ledger().accounts_for(status, before) }

  @address = none
  _ = @request(:set_address, address)
  @address = address
}

// Starts an access, which also shows that the one before it succeeded. For a load, it returns the
// result of the load before it.
pub fn Link.start(edit self, access: Access) -> u32 {
  spec before = old @ledger()
  spec earlier = (old self).awaited()
  spec can_confirm = access.value is none or earlier?.value is not none

  // Whatever is sent is this access, at its own address.
  claim @ledger().has_only_sent(access, before)
  claim if succeeds { @awaited() == access }
  claim @ledger().confirmed
    == before.confirmed
      + if succeeds and can_confirm and earlier is some(confirmed) {
        ledger.bytes_moved(confirmed, result)
      } else {
        []
      }

  // A store never goes out unless the access before it is confirmed.
  claim if fails and earlier is not none and access.value is not none {
    @ledger().sent == before.sent
  }

  claim if fails { @ledger().address is none }
  claim if fails :refused(status) and status.has_bus_fault and earlier is not none {
    @ledger().faulted == earlier
  }

  if @address != access.address { @set_address(access.address) }
  @address = none
  previous = @request(access.command(), access.value else 0)
  @address = access.address_after(@identity.block_size)
  previous
}

// Sends an access's command exactly once, straight after its address. Returns true if the chip was
// heard to accept it. Otherwise it still may have.
pub fn Link.send_once(edit self, access: Access) -> Bool {
  spec before = old @ledger()
  proved require @is_aimed_at(access.address), before.latest is none
  claim @ledger().sent == before.sent + [access]
  claim @ledger().missed == before.missed and @ledger().confirmed == before.confirmed
  claim @ledger().is_asking_about(access, result)
  claim Wire.transfer.calls.size == 1
  claim before Wire.transfer(wire, command, word) {
    wire.ledger.access_for(command, word) == access
  }

  @address = none
  @transfer(access.command(), access.value else 0) is :ok(_) | :damaged_word
}

// Waits for the last access to succeed, and returns the result of the last load.
pub fn Link.finish(edit self) -> u32 {
  spec before = old @ledger()
  claim @ledger().has_sent_nothing(before)
  claim if succeeds { @is_identified() and @ledger().has_fetched(result, before) }
  claim if fails {
    @ledger().address is none and @ledger().confirmed == before.confirmed
  }

  claim if fails :refused(status) { @ledger().accounts_for(status, before) }
  claim if fails :noise | :different_chip {
    @ledger().latest == before.latest and @ledger().missed == before.missed
  }

  loop {
    invariant @ledger().has_sent_nothing(before) and @ledger().confirmed == before.confirmed
    invariant @ledger().latest == before.latest and @ledger().missed == before.missed
    invariant @has_counted_pulses(old self)

    spec tries = @tries()

    decreases (tries.patience, tries.searches, tries.slower_ns, tries.attempts)

    // A fetch changes nothing, so the wait can go on after one is lost.
    return @request(:fetch) catch :noise {
      if not @policy.spend_attempt_on_poll() { fail Trouble.noise }
      continue
    }
  }
}

// Sends a command, and sends it again for as long as the chip says WAIT, up to our patience.
fn Link.request(edit self, command: Command, word: u32 = 0) -> u32 fails Trouble {
  proved require command is not :identify | :status | :clear
  proved require @address is none or command is :fetch | :locate_table
  proved require ledger.width_of(command) is none
    or (@is_identified() and @ledger().allows(command))

  spec before = old @ledger()
  spec access = before.access_for(command, word)
  claim if access is some(made) {
    @ledger().has_only_sent(made, before)
  } else {
    @ledger().has_sent_nothing(before)
  }

  // However many WAITs came first, a success amounts to one transfer that got OK.
  claim if succeeds {
    ready = if (old self).is_identified() {
      before
    } else {
      before.after_waking(@ledger().identity)
    }

    @is_identified()
      and (@ledger() == ready.after(command, word, :ok(result))
        or @ledger() == ready.after(command, word, :wait).after(command, word, :ok(result)))
  }

  // Trouble confirms nothing, and a fetch that's lost destroys no evidence.
  claim if fails {
    @ledger().address is none and @ledger().confirmed == before.confirmed
  }

  claim if fails and before.latest is not none and access is some(Access { value: some(_), .. }) {
    @ledger().sent == before.sent
  }

  claim if fails :refused(status) { @ledger().accounts_for(status, before) }
  claim if command == :fetch and fails :noise | :different_chip {
    @ledger().latest == before.latest and @ledger().missed == before.missed
  }

  if @contact != :identified { @identify() }
  spec ready = @ledger()

  loop {
    // Only a WAIT goes round again, and each one uses up some patience.
    invariant @tries().are_within(old @tries()) and @has_counted_pulses(old self)
    decreases @tries().patience
    invariant @ledger() == ready or @ledger() == ready.after(command, word, :wait)

    proof ledger.waiting_again_changes_nothing(ready, command, word)
    match @transfer(command, word) {
      :ok(received) => {
        @is_reset_counted = false
        return received
      }
      :fault => fail :refused(@take_status())
      :damaged_word | :no_answer => fail :noise
      :wait => {
        pause = @policy.note_busy() else {
          @clear()
          fail :stalled
        }

        Pins.pause(Size(pause.micros() * 1000))
      }
    }
  }
}

fn Link.identify(edit self) fails Trouble {
  proved require not @is_identified()
  claim @ledger().has_only_woken(old @ledger()) and @is_identified() == succeeds
  claim if fails { fails :noise | :different_chip }
  claim @address is none

  if @contact == :lost { @line.reset(@policy.speed) }
  @contact = :lost  // Unless our chip answers.
  reply = @line.transfer(@policy.speed, :identify)
  @policy.note_waking(reply)
  :ok(word) = reply else fail :noise
  if protocol.parse_identity(word) != @identity {
    // Ask twice, so that a burst of noise isn't taken for another board. That's no poll, since any
    // wait was for our own chip.
    again = @line.transfer(@policy.speed, :identify)
    @policy.note_transfer(again)
    fail if again == reply { Trouble.different_chip } else { Trouble.noise }
  }

  @contact = :identified
}

pub fn Link.status(edit self) -> Status fails Trouble {
  proved require @is_identified()
  claim if succeeds { @is_identified() }
  claim if succeeds { @ledger().has_read_status(result, old @ledger()) }
  claim if fails {
    fails :noise and @ledger().address is none and @ledger().has_only_woken(old @ledger())
  }

  @address = none
  :ok(word) = @transfer(:status) else fail :noise
  protocol.parse_status(word)
}

// Reads the flags, and then clears them.
fn Link.take_status(edit self) -> Status fails Trouble {
  spec before = old @ledger()
  proved require @is_identified(), before.fetched is none
  claim @ledger().address is none
    and @ledger().confirmed == before.confirmed
    and @ledger().has_sent_nothing(before)
  claim if succeeds { @ledger().accounts_for(result, before) }
  claim if fails { fails :noise and @ledger().has_only_woken(before) }

  status = @status()
  @policy.note_refusal(status)
  if status.was_reset { @count_reset() }
  @clear()
  status
}

fn Link.count_reset(edit self) {
  if not @is_reset_counted { @resets += 1 }
  @is_reset_counted = true
}

// If this doesn't get through, a later command is refused or stalls, and we clear again then.
fn Link.clear(edit self) {
  proved require @is_identified()
  claim @ledger().has_only_woken(Ledger { ..old @ledger(), latest: none })

  @address = none
  if @transfer(:clear) is :ok(_) { @is_reset_counted = false }
}

fn Link.transfer(edit self, command: Command, word: u32 = 0) -> Reply {
  proved require @is_identified(), @ledger().allows(command), command != :identify
  proved require @address is none or command is :fetch | :locate_table
  claim @ledger() == (old @ledger()).after(command, word, result)
  claim @is_identified() == (result != :no_answer)
  claim @address is none or @address == old @address
  claim if result is :damaged_word { command.word_from == :chip }

  reply = @line.transfer(@policy.speed, command, word)
  @policy.note_command(reply)
  if reply is :fault | :damaged_word | :no_answer { @address = none }
  if reply is :no_answer { @contact = :lost }
  reply
}
