// Lemmas that carry the rules from one place in a batch to the next.

part of rules

pub spec fn Job.has_place(self, place: Place) -> Bool {
  place == @end()
    or (@requests.get(place.request) is some(request) and 0 <= place.offset <= size_of(request))
}

pub spec fn Place.past(self, access: Access) -> Place {
  Place { ..self, offset: @offset + access.width }
}

// Whether there are no bytes between here and there.
pub spec fn Job.leads(self, here: Place, there: Place) -> Bool {
  @has_place(here)
    and @has_place(there)
    and (here == there
      or (here.request < there.request
        and here.offset == size_of(@requests[here.request])
        and there.offset == 0
        and every at in here.request + 1..there.request { size_of(@requests[at]) == 0 }))
}

pub spec fn Job.has_access_at(self, place: Place, access: Access) -> Bool {
  @has_byte_at(place)
    and access.address == start_of(@requests[place.request]) + place.offset
    and is_part_of(access, @requests[place.request])
    and not straddles(@components, access.address, access.width)
}

pub proof fn going_on_allows_more(job: Job, here: Place, there: Place, now: Ledger) {
  require job.sends_only(here, now)
  require here.request < there.request
    or (here.request == there.request and here.offset <= there.offset)
  claim job.sends_only(there, now)
}

pub proof fn going_on_asks_for_more(job: Job, here: Place, there: Place, now: Ledger) {
  require job.never_repeats(here, now)
  require here.request < there.request
    or (here.request == there.request and here.offset <= there.offset)
  claim job.never_repeats(there, now)
}

pub proof fn reaching_once_is_no_repeat(
  job: Job,
  place: Place,
  access: Access,
  earlier: Ledger,
  now: Ledger,
) {
  require job.never_repeats(place, earlier),
    job.has_access_at(place, access),
    now.has_reached_at_most(access, earlier)
  claim job.never_repeats(place.past(access), now)

  prove every address: Int {
    if ledger.covers(access, address) {
      job.times_asked(address, place) < job.times_asked(address, place.past(access))
    }
  } by {
    one_more_has_asked(job, address, place, place.past(access), job.requests.size)
  }
}

proof fn one_more_has_asked(job: Job, address: Int, here: Place, there: Place, count: Int) {
  require 0 <= here.request < count, here.request == there.request, here.offset <= there.offset
  require not job.has_asked(here.request, address, here),
    job.has_asked(here.request, address, there)
  decreases count
  claim range_list(0, count).count(at => job.has_asked(at, address, here))
    < range_list(0, count).count(at => job.has_asked(at, address, there))

  if count - 1 > here.request { one_more_has_asked(job, address, here, there, count - 1) }
}

pub proof fn unmarked_bytes_may_be_repeated(
  job: Job,
  place: Place,
  access: Access,
  earlier: Ledger,
  now: Ledger,
) {
  require job.never_repeats(place, earlier),
    job.is_unmarked(access),
    now.has_only_sent(access, earlier)
  claim job.never_repeats(place, now)

  ledger.misses_only_lower_arrivals(now, earlier)
}

pub proof fn skipping_moves_nothing(job: Job, here: Place, there: Place, results: [List<u8>]) {
  require job.leads(here, there),
    job.are_sized_for(here, results),
    results.size == job.requests.size
  claim job.are_sized_for(there, results)
  claim job.bytes_up_to(there, results) == job.bytes_up_to(here, results)

  if here != there {
    empty_requests_add_nothing(job, here.request + 1, there.request, results)
  }
}

proof fn empty_requests_add_nothing(job: Job, from: Int, to: Int, results: [List<u8>]) {
  require 0 <= from <= to <= job.requests.size, results.size == job.requests.size
  require every at in from..to { size_of(job.requests[at]) == 0 and results[at].size == 0 }
  decreases to
  claim job.bytes_of_first(to, results) == job.bytes_of_first(from, results)

  if from < to { empty_requests_add_nothing(job, from, to - 1, results) }
}

pub proof fn later_results_dont_matter(job: Job, count: Int, a: [List<u8>], b: [List<u8>]) {
  require 0 <= count <= a.size, count <= b.size
  require every at in 0..count { a[at] == b[at] }
  decreases count
  claim job.bytes_of_first(count, a) == job.bytes_of_first(count, b)

  if count > 0 { later_results_dont_matter(job, count - 1, a, b) }
}

pub proof fn filing_a_word_moves_its_bytes(
  job: Job,
  place: Place,
  access: Access,
  word: u32,
  earlier: [List<u8>],
  now: [List<u8>],
) {
  spec at = place.request

  require job.has_access_at(place, access), job.are_sized_for(place, earlier)
  require earlier.size == job.requests.size, now.size == earlier.size
  require every other in 0..now.size { other == at or now[other] == earlier[other] }
  require now[at]
    == if access.value is none {
      earlier[at] + word.le_bytes()[..access.width]
    } else {
      earlier[at]
    }

  claim job.are_sized_for(place.past(access), now)
  claim job.bytes_up_to(place.past(access), now)
    == job.bytes_up_to(place, earlier) + ledger.bytes_moved(access, word)

  later_results_dont_matter(job, at, earlier, now)
  match job.requests[at] {
    :read(start, _) => runs_join(start, earlier[at], word.le_bytes()[..access.width], false)
    :write(start, bytes) => {
      spec values = (access.value else 0).le_bytes()[..access.width]

      // As for a read, the new bytes carry on from the old ones.
      runs_join(start, bytes[..place.offset], values, true)
    }
  }
}

pub proof fn runs_join(start: Int, a: [u8], b: [u8], is_write: Bool) {
  claim ledger.run_of(start, a + b, is_write)
    == ledger.run_of(start, a, is_write) + ledger.run_of(start + a.size, b, is_write)
}
