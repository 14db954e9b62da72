import ../board { Board, Device }
import ../pins { Pins }
import ../twowire { Probe, Reason, Request, Stopped }
import ./entries { entry_from_last, field_at }
import ./helpers { MovedCable, connected, fifo, flash, hung, ram }
import ./timing {
  after_transfers, answer_end, greeting, in_command, in_first_access_answer, in_word,
}

// Its component table marks the FIFO.
with Pins = copy connected.0

// More pulses than any batch below takes when nothing goes wrong.
const pulses = greeting + 800

test "a FIFO is read exactly once, whichever pulse is flipped or unplugged" {
  var probe = copy connected.1
  Pins.enqueue(fifo, [11, 22, 33])
  pulse = Size(each(0..pulses))
  Pins.schedule(each(:flip, :unplug), pulse)
  Pins.schedule(:plug_in, pulse + 3)
  results = probe.run([:read(ram, 1), :read(fifo, 1), :read(fifo, 4), :read(ram + 1, 1)])
  expect results == [[0], [11], [22, 0, 0, 0], [1]]
  expect Pins.queued(fifo) == [33]
}

test "a FIFO is written exactly once, whichever pulse is flipped or unplugged" {
  var probe = copy connected.1
  pulse = Size(each(0..pulses))
  Pins.schedule(each(:flip, :unplug), pulse)
  Pins.schedule(:plug_in, pulse + 3)
  _ = probe.run([:write(ram, [9]), :write(fifo, [11]), :write(fifo, [22, 1]), :read(ram, 1)])
  expect Pins.queued(fifo) == [11, 0x116]
}

test "a second mishap, while the probe asks what happened, doesn't repeat an access" {
  set_time_limit(120s)
  var probe = copy connected.1
  Pins.enqueue(fifo, [11, 22])

  // These flip the address, the command and the answer.
  Pins.schedule(
    :flip,
    each(greeting + in_word, after_transfers(1) + in_command, in_first_access_answer),
  )
  pulse = Size(each(in_first_access_answer + 1..greeting + 500))
  Pins.schedule(each(:flip, :unplug), pulse)
  Pins.schedule(:plug_in, pulse + 3)
  if each(true, false) {
    expect probe.read_word(fifo) == 11 and Pins.queued(fifo) == [22]
  } else {
    probe.write_word(fifo, 33)
    expect Pins.queued(fifo) == [11, 22, 33]
  }
}

test "a parity flag that a later transfer set doesn't repeat an access that was accepted" {
  var probe = copy connected.1
  probe.mark_side_effects(ram, 4)
  Pins.start_log()

  // These turn the fetch into a set_address, whose word never comes.
  for bit in [2, 3, 6, 7] { Pins.schedule(:flip, Size(after_transfers(2) + bit)) }
  request = each<Request>(:read(ram, 4), :write(ram, [9]))
  expect probe.run([request]) fails Stopped { reason: :uncertain, .. }
  expect Pins.log().size == 1
}

test "after a reset at any pulse, a read is done once or reported as uncertain" {
  var probe = copy connected.1
  Pins.enqueue(fifo, [11, 22, 33])
  if each(true, false) { Pins.schedule(:flip, in_first_access_answer) }
  pulse = Size(each(0..greeting + 500))
  Pins.schedule(:reset, pulse)
  word = probe.read_word(fifo) catch Stopped(stopped) {
    expect stopped.reason == :uncertain and stopped.address == fifo
    expect Pins.queued(fifo) is [11, 22, 33] | [22, 33]

    // A reset before the address was accepted leaves no doubt.
    expect pulse >= greeting + answer_end
    return
  }

  expect word == 11 and Pins.queued(fifo) == [22, 33]
}

test "after a reset at any pulse, a write is done once or reported as uncertain" {
  var probe = copy connected.1
  if each(true, false) { Pins.schedule(:flip, in_first_access_answer) }
  Pins.schedule(:reset, Size(each(0..greeting + 500)))
  probe.write_word(fifo, 11) catch Stopped(stopped) {
    expect stopped.reason == :uncertain and Pins.queued(fifo) is [] | [11]
    return
  }

  expect Pins.queued(fifo) == [11]
}

test "a lost link is told apart from an access that may have arrived" {
  var probe = copy connected.1
  (pulse, reason) = each((0, Reason.link_lost), (after_transfers(2), Reason.uncertain))
  Pins.schedule(:unplug, Size(pulse))
  expect probe.write_word(fifo, 11) fails Stopped {
    reason,
    address: fifo,
    finished: [],
    partial: [],
  }

  expect Pins.queued(fifo).size == Int(reason == :uncertain)
}

test "a move to another board never passes a write on to it, or hides one that arrived" {
  var probe = copy connected.1
  device = Device { name: "fifo", kind: :fifo, start: fifo, size: 4 }
  pulse = each(0..greeting + 130)
  var cable = MovedCable { other: Board.new([device], part_number: 2), pulses_left: pulse }

  // The write is in doubt once the chip has said OK to its address, and arrives a transfer later.
  reason = if pulse < greeting + answer_end { Reason.different_chip } else { Reason.uncertain }
  with Pins = edit cable {
    expect probe.write_word(fifo, 11) fails Stopped {
      reason,
      address: fifo,
      finished: [],
      partial: [],
    }
  }

  with Pins = edit cable.other { Pins.pause(1000) }
  expect cable.other.queued(fifo) == []
    and Pins.queued(fifo).size == Int(pulse >= after_transfers(2))
}

test "a marked register that faults or hangs is reported, whichever pulse is flipped" {
  var probe = copy connected.1
  (address, reason) = each((flash, Reason.fault), (hung, Reason.stalled))
  probe.mark_side_effects(address, 4)
  if each(true, false) { Pins.schedule(:flip, Size(each(0..greeting + 250))) }
  expect probe.write_word(address, 1) fails Stopped { reason, address, finished: [], partial: [] }
}

test "one marked byte protects its whole access, which isn't split at a fault" {
  // The probe doesn't know where the RAM ends: it has no table, or the RAM's entry is too long.
  ram_entry = entry_from_last(4)
  Pins.poke(field_at(ram_entry, :size), u32(256).le_bytes())
  var probe = if each(true, false) { Probe.connect() } else { Probe.connect_without_table() }
  probe.mark_side_effects(ram + 255, 1)
  Pins.start_log()
  expect probe.read(ram + 252, 4) fails Stopped { reason: :fault, address: 0x2000_00fc, .. }
  expect Pins.log() == []
}

test "a marked byte past a component's end doesn't hide the good bytes in its word" {
  var probe = copy connected.1
  probe.mark_side_effects(ram + 255, 1)
  expect probe.read(ram + 252, 4) fails Stopped {
    reason: :fault,
    address: 0x2000_00fe,
    finished: [],
    partial: [252, 253],
  }
}

// This shows that the tests above would notice a repeat.
test "a FIFO that isn't marked does lose a value" {
  var probe = Probe.connect_without_table()
  Pins.enqueue(fifo, [11, 22])
  Pins.schedule(:flip, in_first_access_answer)
  expect probe.read_word(fifo) == 22
}
