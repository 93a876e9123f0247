// The lookups of one kind, and the order in which they go to workers.
import shared_state { Table, Visitor }
import ./book { RequestId }
import ./protocol { LookupId }
import ./schedule { Schedule }

type Entry { deadlines: Schedule<RequestId> = Schedule() }

// A lookup has an entry for as long as it has requests. It's in `waiting` until a worker takes it.
pub type Lane {
  entries: Table<LookupId, Entry> = Table(),
  waiting: Schedule<LookupId> = Schedule(),  // by the earliest deadline of each
}

pub fn Lane.new() -> Lane { Lane {} }

pub fn Lane.visit_tables(edit self, edit visitor: Visitor) {
  @entries.visit_with_rows(edit visitor, Entry.visit_tables)
  @waiting.visit_tables(edit visitor)
}

fn Entry.visit_tables(edit self, edit visitor: Visitor) { @deadlines.visit_tables(edit visitor) }

pub fn Lane.is_empty(self) -> Bool { @entries.is_empty() }

pub fn Lane.add_request(edit self, lookup: LookupId, request: RequestId, deadline: MonotonicTime) {
  needs_place = not @entries.has(lookup) or @is_queued(lookup)
  @entries.get_or_insert(lookup, Entry {}).deadlines.set(request, deadline)
  if needs_place { @enqueue(lookup) }
}

// Removes a request from a lookup that still has others.
pub fn Lane.remove_request(edit self, lookup: LookupId, request: RequestId) {
  @entries.at_to_edit(lookup).deadlines.remove(request)
  if @is_queued(lookup) { @enqueue(lookup) }
}

pub fn Lane.remove_lookup(edit self, lookup: LookupId) {
  @entries.remove(lookup)
  @waiting.remove(lookup)
}

// Takes back lookups that a worker didn't answer.
pub fn Lane.put_back(edit self, lookups: [LookupId]) {
  for lookup in lookups {
    if @entries.has(lookup) { @enqueue(lookup) }
  }
}

// Takes the lookups with the earliest deadlines.
pub fn Lane.take_waiting(edit self, limit: Size) -> List<LookupId> {
  claim result.size <= limit

  var taken = List<LookupId>()
  while taken.size < limit and @waiting.first_key() is some(lookup) {
    @waiting.remove(lookup)
    taken.push(lookup)
  }

  taken
}

fn Lane.is_queued(self, lookup: LookupId) -> Bool { @waiting.has(lookup) }

fn Lane.enqueue(edit self, lookup: LookupId) {
  deadline = @entries.at(lookup).deadlines.first_time() else panic("a lookup has a request")
  @waiting.set(lookup, deadline)
}
