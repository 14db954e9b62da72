// The rules in NOTES.md, in terms of how the ledger changes during one batch. Probe.run claims
// them. Like the ledger, they don't call the driver's helpers.

part rules_proof

import ./ledger { Ledger }
import ./plan { Access, Request }

// How far a batch has got: all the requests before this one, and this many of its bytes.
pub spec data Place { request: Int, offset: Int }

pub spec fn end_of(requests: [Request]) -> Place { Place { request: requests.size, offset: 0 } }

pub spec fn start_of(request: Request) -> Int {
  match request {
    :read(start, _) | :write(start, _) => start
  }
}

pub spec fn size_of(request: Request) -> Int {
  match request {
    :read(_, size) => size
    :write(_, bytes) => bytes.size
  }
}

// Rules 1 and 4. Each access that may have reached the bus is part of a request, and no store
// starts beyond this place.
pub spec fn sends_only(requests: [Request], place: Place, now: Ledger, before: Ledger) -> Bool {
  before.sent.is_prefix_of(now.sent)
    and every i in before.sent.size..now.sent.size { is_asked_for(now.sent[i], requests, place) }
}

spec fn is_asked_for(access: Access, requests: [Request], place: Place) -> Bool {
  any at, request in requests {
    is_part_of(access, request)
      and (access.value is none
        or at < place.request
        or (at == place.request and access.address <= start_of(request) + place.offset))
  }
}

pub spec fn is_part_of(access: Access, request: Request) -> Bool {
  offset = access.address - start_of(request)
  0 <= offset and offset + access.width <= size_of(request) and match request {
    :read(_, _) => access.value is none
    :write(_, bytes) => access.value is some(value)
      and every i in 0..access.width { value.le_bytes()[i] == bytes[offset + i] }
  }
}

// Whether this is the place of one of the requests' bytes.
pub spec fn Place.is_inside(self, requests: [Request]) -> Bool {
  0 <= @request < requests.size and 0 <= @offset < size_of(requests[@request])
}
