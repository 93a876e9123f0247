// When each request that has a hold limit becomes hurried. Nothing has to be done for it at that
// time, so it doesn't matter how many there are.
import shared_state { Table, Visitor }
import ./book { RequestId }
import ./protocol { LookupId }
import ./schedule { Schedule }

pub type HoldEnds { by_lookup: Table<LookupId, Schedule<RequestId>> = Table() }

pub fn HoldEnds.new() -> HoldEnds { HoldEnds {} }

pub fn HoldEnds.visit_tables(edit self, edit visitor: Visitor) {
  @by_lookup.visit_with_rows(edit visitor, Schedule.visit_tables)
}

// When the first of a lookup's requests is hurried.
pub fn HoldEnds.first_time(self, lookup: LookupId) -> MonotonicTime? {
  (try @by_lookup.get(lookup)).first_time()
}

pub fn HoldEnds.first_request(self, lookup: LookupId) -> RequestId? {
  (try @by_lookup.get(lookup)).first_key()
}

pub fn HoldEnds.set(edit self, lookup: LookupId, request: RequestId, time: MonotonicTime) {
  @by_lookup.get_or_insert(lookup, Schedule()).set(request, time)
}

pub fn HoldEnds.remove(edit self, lookup: LookupId, request: RequestId) {
  edit requests = @by_lookup.get_to_edit(lookup) else return
  requests.remove(request)
}

pub fn HoldEnds.remove_lookup(edit self, lookup: LookupId) { @by_lookup.remove(lookup) }
