// Several probes take turns on one port.

import ../board { Board, Device }
import ../pins { Pins }
import ../twowire { CutShort, OutOfRange, Probe, Reason, Stopped }

const ram: Device = Device { name: "ram", kind: :ram, start: 0x2000, size: 2048 }
const patch: List<u8> = [1, 2, 3, 4, 5, 6, 7, 8]

type Call = read | write | checked_write | snapshot

// Returns why and where the call stopped, if it did.
fn make_call(edit probe: Probe, call: Call, address: u32, bytes: [u8]) -> (Reason, u32)? {
  match call {
    :read => _ = probe.read(address, bytes.size)
    :write => probe.write(address, bytes)
    :checked_write => _ = probe.checked_write(address, bytes)
    :snapshot => _ = probe.snapshot(address, bytes.size)
  } catch e {
    match e {
      Stopped(stopped) => return (stopped.reason, stopped.address)
      CutShort(cut) => return (cut.reason, cut.address)
      OutOfRange(_) => panic("every call here is in range")
    }
  }

  none
}

test "an old probe stops for a different chip that another probe has connected to"
    with Pins = Board.new([ram], block_size: 256, part_number: 2) {
  var first = with Pins = Board.new([ram]) { Probe.connect() }
  var second = Probe.connect()
  Pins.start_log()
  expect make_call(edit first, each(Call.all), 0x20fc, patch) == (:different_chip, 0x20fc)
  expect Pins.log() == [] and Pins.peek(0x2000, 2048).all(byte => byte == 0)
  expect second.checked_write(0x20fc, patch).is_all_good() and Pins.peek(0x20fc, 8) == patch
}

test "an old probe stops for a different chip that another old probe has just stopped for"
    with Pins = Board.new([ram], block_size: 256, part_number: 2) {
  var (first, second) = with Pins = Board.new([ram]) { (Probe.connect(), Probe.connect()) }
  Pins.start_log()
  expect make_call(edit second, :read, 0x20fc, patch) == (:different_chip, 0x20fc)
  expect make_call(edit first, each(Call.all), 0x20fc, patch) == (:different_chip, 0x20fc)
  expect Pins.log() == [] and Pins.peek(0x2000, 2048).all(byte => byte == 0)
}
