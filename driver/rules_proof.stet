// Lemmas that carry the rules from one place in a batch to the next.

part of rules

pub spec fn Place.is_within(self, requests: [Request]) -> Bool {
  self == end_of(requests)
    or (0 <= @request < requests.size and 0 <= @offset <= size_of(requests[@request]))
}

pub spec fn Place.plus(self, bytes: Int) -> Place { Place { ..self, offset: @offset + bytes } }

// Whether there are no bytes between here and there.
pub spec fn Place.leads_to(self, later: Place, requests: [Request]) -> Bool {
  @is_within(requests)
    and later.is_within(requests)
    and (self == later
      or (@request < later.request
        and @offset == size_of(requests[@request])
        and later.offset == 0
        and every at in @request + 1..later.request { size_of(requests[at]) == 0 }))
}

pub spec fn Place.starts(self, access: Access, requests: [Request]) -> Bool {
  @is_inside(requests)
    and access.address == start_of(requests[@request]) + @offset
    and is_part_of(access, requests[@request])
}

pub proof fn sending_keeps_to_the_requests(
  requests: [Request],
  place: Place,
  access: Access,
  from: Place,
  now: Ledger,
  earlier: Ledger,
  before: Ledger,
) {
  require sends_only(requests, place, earlier, before), now.has_only_repeated(access, earlier)
  require from.starts(access, requests)
  require from == place or access.value is none or now.sent == earlier.sent
  claim sends_only(requests, place, now, before)
}

pub proof fn going_on_allows_more(
  requests: [Request],
  place: Place,
  later: Place,
  now: Ledger,
  before: Ledger,
) {
  require sends_only(requests, place, now, before)
  require place.request < later.request
    or (place.request == later.request and place.offset <= later.offset)
  claim sends_only(requests, later, now, before)
}
