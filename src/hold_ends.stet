// When each request that has a hold limit becomes hurried. Nothing has to be done for it at that
// time, so it doesn't matter how many there are.
import shared_state { Table, Visitor }
import ./book { RequestId }
import ./protocol { LookupId }
import ./schedule { Schedule }

pub type HoldEnds {
  by_lookup: Table<LookupId, Schedule<RequestId>> = Table(),
  waiting: Schedule<LookupId> = Schedule(),  // those of them that are waiting, by their first
}

pub fn HoldEnds.new() -> HoldEnds { HoldEnds {} }

pub fn HoldEnds.visit_tables(edit self, edit visitor: Visitor) {
  @by_lookup.visit_with_rows(edit visitor, Schedule.visit_tables)
  @waiting.visit_tables(edit visitor)
}

// When the first of a lookup's requests is hurried.
pub fn HoldEnds.first_time(self, lookup: LookupId) -> MonotonicTime? {
  (try @by_lookup.get(lookup)).first_time()
}

// When the first request for a waiting lookup is hurried.
pub fn HoldEnds.first_waiting_time(self) -> MonotonicTime? { @waiting.first_time() }

// That request, and its lookup.
pub fn HoldEnds.first_waiting(self) -> (LookupId, RequestId) {
  lookup = @waiting.first_key() else panic("nothing that's waiting has a hold end")
  (lookup, @by_lookup.at(lookup).first_key() else panic("that lookup has a hold end"))
}

// Only a waiting lookup can end a hold. Call this when one starts or stops waiting, or its hold
// ends have changed.
pub fn HoldEnds.note_waiting(edit self, lookup: LookupId, is_waiting: Bool) {
  if is_waiting and @first_time(lookup) is some(time) {
    @waiting.set(lookup, time)
  } else {
    @waiting.remove(lookup)
  }
}

pub fn HoldEnds.set(edit self, lookup: LookupId, request: RequestId, time: MonotonicTime) {
  @by_lookup.get_or_insert(lookup, Schedule()).set(request, time)
}

pub fn HoldEnds.remove(edit self, lookup: LookupId, request: RequestId) {
  edit requests = @by_lookup.get_to_edit(lookup) else return
  requests.remove(request)
}

pub fn HoldEnds.remove_lookup(edit self, lookup: LookupId) { @by_lookup.remove(lookup) }
