// Makes an access that has side effects, and so mustn't reach its register twice.
//
// It runs alone, outside the pipeline. If its answer is lost, the chip's flags and address register
// say whether it arrived, and a load's result can be fetched as often as it takes.

import ./ledger { Ledger }
import ./link { Link, Trouble }
import ./plan { Access }
import ./protocol { BlockSize, Status }

pub type Outcome =
  | done(u32)       // For a load, this is its result.
  | not_reached     // The register certainly wasn't accessed.
  | different_chip  // Nor was it here.
  | fault
  | stalled
  | uncertain

// Whether the transfers since `before` bear this outcome out.
spec fn is_shown(outcome: Outcome, access: Access, now: Ledger, before: Ledger) -> Bool {
  moved = if outcome is :done(word) { ledger.bytes_moved(access, word) } else { [] }
  now.confirmed == before.confirmed + moved
    and (outcome != :fault or now.faulted == access)
    and now.awaited() is none
}

pub fn perform(edit link: Link, access: Access) -> Outcome {
  spec before = old link.ledger()
  proved require link.awaited() is none

  // The register is reached once at most, and not at all if that's what the caller is told.
  claim link.ledger().has_reached_at_most(
    if result is :not_reached | :different_chip { none } else { access },
    before,
  )
  claim link.ledger().has_only_repeated(access, before)
  claim is_shown(result, access, link.ledger(), before)
  claim link.has_counted_pulses(old link)
  claim before attempt(_, _) { attempt never called or last attempt returned :not_reached }

  loop {
    invariant link.awaited() is none, link.ledger().confirmed == before.confirmed
    invariant link.ledger().has_reached_at_most(none, before)
    invariant link.has_counted_pulses(old link)

    spec tries = link.tries()

    decreases (tries.patience, tries.searches, tries.slower_ns, tries.attempts)

    outcome = attempt(edit link, access)
    if outcome != :not_reached or link.recover() == :give_up { return outcome }
  }
}

fn attempt(edit link: Link, access: Access) -> Outcome {
  spec before = old link.ledger()
  proved require link.awaited() is none
  claim link.ledger().has_reached_at_most(
    if result is :not_reached | :different_chip { none } else { access },
    before,
  )
  claim link.ledger().has_only_repeated(access, before)
  claim is_shown(result, access, link.ledger(), before)
  claim link.has_counted_pulses(old link)
  claim if result == :not_reached { link.tries().are_within(old link.tries()) }
  claim Link.send_once.calls.size <= 1
  claim if result is :not_reached | :different_chip {
    Link.send_once never called or last ask_outcome returned :not_reached
  }

  // The address is always sent afresh. Its OK shows that no earlier access, flag or reset is left
  // to be mistaken for this one's.
  link.set_address(access.address) catch trouble {
    proof ledger.misses_only_lower_arrivals(link.ledger(), before)
    return if trouble is :different_chip { :different_chip } else { :not_reached }
  }

  was_accepted = link.send_once(access)
  spec sent = link.ledger()
  proof ledger.misses_only_lower_arrivals(sent, before)
  loop {
    // A question that fails leaves the evidence as it was, so it can be asked again.
    invariant link.ledger().is_asking_about(access, was_accepted)

    // Nor does it send the access again, or show that it was missed.
    invariant link.ledger().sent == sent.sent and link.ledger().missed == sent.missed
    invariant link.has_counted_pulses(old link)

    spec tries = link.tries()

    decreases (tries.patience, tries.searches, tries.slower_ns, tries.attempts)

    return ask_outcome(edit link, access, was_accepted) catch trouble {
      if trouble is :different_chip or link.recover() == :give_up { return :uncertain }
      continue
    }
  }
}

// This is safe to repeat after a failure, since the flags are cleared only once there's an outcome.
fn ask_outcome(edit link: Link, access: Access, was_accepted: Bool) -> Outcome fails Trouble {
  spec before = old link.ledger()
  proved require before.is_asking_about(access, was_accepted)

  // Only the chip's own word counts as showing that the access didn't arrive.
  claim if succeeds and result == :not_reached { link.ledger().missed == before.missed + [access] }
  claim if succeeds {
    result != :different_chip and is_shown(result, access, link.ledger(), before)
  }

  claim link.ledger().has_sent_nothing(before) and link.tries().are_within(old link.tries())
  claim if fails {
    link.ledger().latest == before.latest
      and link.ledger().address is none
      and link.ledger().missed == before.missed
      and link.ledger().confirmed == before.confirmed
  }

  word = link.finish() catch trouble {
    match trouble {
      :refused(status) => return outcome_of_refusal(status, access, was_accepted)
      :stalled => return :stalled
      :noise | :different_chip => fail trouble
    }
  }

  if was_accepted { return :done(word) }
  spec fetched = link.ledger()
  status = link.status()

  // The driver expects the same wrap as the ledger does,
  prove fetched.address_past(access) == access.address_after(link.identity.block_size)

  // and so draws the same conclusion from the address register.
  proof ledger.the_address_decides(status, access, word, link.ledger(), fetched)
  outcome_of_address(status, access, link.identity.block_size, word)
}

fn outcome_of_refusal(status: Status, access: Access, was_accepted: Bool) -> Outcome {
  // A reset wipes the evidence, so it must never pass for an access that didn't arrive.
  claim if result == :not_reached {
    status.has_parity_error and not status.was_reset and not status.has_bus_fault
  }

  if status.was_reset { return :uncertain }
  if status.has_bus_fault { return :fault }

  // The chip had the address, and has moved on from it. So some later transfer set the flag.
  if was_accepted and status.low_address != u16.wrap(access.address) { return :uncertain }

  // The chip threw away the address or the value, and has refused everything since.
  if status.has_parity_error { :not_reached } else { :uncertain }
}

// For a chip that's idle, and whose read buffer holds this word.
fn outcome_of_address(status: Status, access: Access, block_size: BlockSize, word: u32) -> Outcome {
  claim if not status.was_reset and not status.has_bus_fault {
    (result == :done(word)) == (status.low_address == u16.wrap(access.address_after(block_size)))
      and (result == :not_reached) == (status.low_address == u16.wrap(access.address))
  } else {
    result == :uncertain
  }

  if status.was_reset or status.has_bus_fault { return :uncertain }
  if status.low_address == u16.wrap(access.address) { return :not_reached }
  has_moved_on = status.low_address == u16.wrap(access.address_after(block_size))
  if has_moved_on { :done(word) } else { :uncertain }
}
