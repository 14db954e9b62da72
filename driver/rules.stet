// The rules in NOTES.md, in terms of how the ledger changes during one batch. Probe.run claims
// them. Like the ledger, they don't call the driver's helpers.

part rules_proof

import ./address_set { AddressSet }
import ./batch { Stopped }
import ./components { Component }
import ./ledger { Byte, Ledger }
import ./plan { Access, Request }

// What a batch was given, and the ledger as it began.
pub spec data Job {
  requests: [Request],
  marks: AddressSet,
  components: [Component],
  before: Ledger,
}

// How far a batch has got: all the requests before this one, and this many of its bytes.
pub spec data Place { request: Int, offset: Int }

pub spec fn Job.is_done(self, results: [List<u8>], now: Ledger) -> Bool {
  results.size == @requests.size and @has_got_to(@end(), results, now)
}

pub spec fn Job.has_stopped(self, stopped: Stopped, now: Ledger) -> Bool {
  request = @requests.get(stopped.finished.size) else return false
  place = Place { request: stopped.finished.size, offset: stopped.address - start_of(request) }

  // The access at the address may have arrived, unless the caller is told otherwise.
  doubtful_bytes = if stopped.reason is :link_lost | :different_chip { 0 } else { 4 }
  @has_byte_at(place)
    and @sends_only(place, now)
    and @never_repeats(Place { ..place, offset: place.offset + doubtful_bytes }, now)
    and @has_moved(place, stopped.finished + [stopped.partial], now)
    and (stopped.reason != :fault or @is_refused(stopped.address, now))
}

pub spec fn Job.has_got_to(self, place: Place, results: [List<u8>], now: Ledger) -> Bool {
  @sends_only(place, now) and @never_repeats(place, now) and @has_moved(place, results, now)
}

// Rules 1, 4 and 7. Each access that may have reached the bus is part of a request and straddles no
// edge, and no store starts beyond this place.
pub spec fn Job.sends_only(self, place: Place, now: Ledger) -> Bool {
  @before.sent.is_prefix_of(now.sent)
    and every i in @before.sent.size..now.sent.size { @asks_for(now.sent[i], place) }
}

spec fn Job.asks_for(self, access: Access, place: Place) -> Bool {
  not straddles(@components, access.address, access.width) and any at, request in @requests {
    is_part_of(access, request)
      and (access.value is none
        or at < place.request
        or (at == place.request and access.address <= start_of(request) + place.offset))
  }
}

pub spec fn is_part_of(access: Access, request: Request) -> Bool {
  offset = access.address - start_of(request)
  0 <= offset and offset + access.width <= size_of(request) and match request {
    :read(_, _) => access.value is none
    :write(_, bytes) => access.value is some(value)
      and every i in 0..access.width { value.le_bytes()[i] == bytes[offset + i] }
  }
}

// Rules 2 and 4. The chip confirmed just the requests' bytes up to this place, in order, and the
// results are the ones that it read.
pub spec fn Job.has_moved(self, place: Place, results: [List<u8>], now: Ledger) -> Bool {
  @are_sized_for(place, results)
    and now.confirmed == @before.confirmed + @bytes_up_to(place, results)
}

pub spec fn Job.are_sized_for(self, place: Place, results: [List<u8>]) -> Bool {
  every at, bytes in results {
    bytes.size == match @requests.get(at) {
      some(:read(_, size)) if at < place.request => size
      some(:read(_, _)) if at == place.request => place.offset
      else => 0
    }
  }
}

pub spec fn Job.bytes_up_to(self, place: Place, results: [List<u8>]) -> [Byte] {
  @bytes_of_first(place.request, results) + @bytes_of(place.request, place.offset, results)
}

pub spec fn Job.bytes_of_first(self, count: Int, results: [List<u8>]) -> [Byte] {
  request = @requests.get(count - 1) else return []
  @bytes_of_first(count - 1, results) + @bytes_of(count - 1, size_of(request), results)
}

// The first bytes of one request.
spec fn Job.bytes_of(self, at: Int, count: Int, results: [List<u8>]) -> [Byte] {
  match (@requests.get(at), results.get(at)) {
    (some(:read(start, _)), some(bytes)) => ledger.run_of(start, bytes, false)
    (some(:write(start, bytes)), _) if 0 <= count <= bytes.size =>
      ledger.run_of(start, bytes[..count], true)
    else => []
  }
}

// Rule 3. No marked byte can have been reached more often than it was asked for, up to this place.
pub spec fn Job.never_repeats(self, place: Place, now: Ledger) -> Bool {
  every address: Int {
    if @marks.has(address) {
      now.arrivals(address) - @before.arrivals(address) <= @times_asked(address, place)
    }
  }
}

spec fn Job.times_asked(self, address: Int, place: Place) -> Int {
  range_list(0, @requests.size).count(at => @has_asked(at, address, place))
}

spec fn Job.has_asked(self, at: Int, address: Int, place: Place) -> Bool {
  request = @requests.get(at) else return false
  offset = address - start_of(request)
  0 <= offset < size_of(request)
    and (at < place.request or (at == place.request and offset < place.offset))
}

// Rules 4 and 7. The chip blamed an access at this address, which was one byte or couldn't be
// split, and which straddled no edge.
pub spec fn Job.is_refused(self, address: u32, now: Ledger) -> Bool {
  now.faulted is some(access)
    and access.address == address
    and (access.width == 1 or not @is_unmarked(access))
    and not straddles(@components, access.address, access.width)
}

pub spec fn Job.is_unmarked(self, access: Access) -> Bool {
  every address in access.address..access.address + access.width { not @marks.has(address) }
}

// Rule 7. No access that may have reached the bus since `before` straddles a component's edge.
pub spec fn keeps_to_edges(components: [Component], before: Ledger, now: Ledger) -> Bool {
  every i in before.sent.size..now.sent.size {
    not straddles(components, now.sent[i].address, now.sent[i].width)
  }
}

// Whether a component holds some of these bytes, and none holds them all.
pub spec fn straddles(components: [Component], address: Int, width: Int) -> Bool {
  (any byte in address..address + width { one_holds(components, byte, 1) })
    and not one_holds(components, address, width)
}

pub spec fn one_holds(components: [Component], address: Int, width: Int) -> Bool {
  any component in components {
    component.start <= address and address + width <= component.start + component.size
  }
}

pub spec fn Job.is_in_range(self) -> Bool {
  every request in @requests { start_of(request) + size_of(request) <= 1 << 32 }
}

pub spec fn Job.has_byte_at(self, place: Place) -> Bool {
  @requests.get(place.request) is some(request) and 0 <= place.offset < size_of(request)
}

pub spec fn Job.end(self) -> Place { Place { request: @requests.size, offset: 0 } }

pub spec fn start_of(request: Request) -> Int {
  match request {
    :read(start, _) | :write(start, _) => start
  }
}

pub spec fn size_of(request: Request) -> Int {
  match request {
    :read(_, size) => size
    :write(_, bytes) => bytes.size
  }
}
