// The lookups of one kind, and the order in which they go to workers.
import shared_state { PriorityQueue, Table, Visitor }
import ./book { RequestId }
import ./pacing { Backlog, Group }
import ./protocol { LookupId }
import ./schedule { Schedule }

type Entry { deadlines: Schedule<RequestId> = Schedule(), lone_losses: Int = 0 }

// Lookups from a failed batch. They go out with no others, or the search would start over. Some of
// them may have lost all their requests since.
data Half { deadline: MonotonicTime, lookups: List<LookupId> }

Half is Ordered

// A lookup has an entry for as long as it has requests. It's in `waiting` until a worker takes it.
pub type Lane {
  entries: Table<LookupId, Entry> = Table(),
  waiting: Schedule<LookupId> = Schedule(),  // by the earliest deadline of each
  halves: PriorityQueue<Half> = PriorityQueue(),
}

pub fn Lane.new() -> Lane { Lane {} }

pub fn Lane.visit_tables(edit self, edit visitor: Visitor) {
  @entries.visit_with_rows(edit visitor, Entry.visit_tables)
  @waiting.visit_tables(edit visitor)
  @halves.visit(edit visitor)
}

fn Entry.visit_tables(edit self, edit visitor: Visitor) { @deadlines.visit_tables(edit visitor) }

pub fn Lane.is_empty(self) -> Bool { @entries.is_empty() }

pub fn Lane.add_request(edit self, lookup: LookupId, request: RequestId, deadline: MonotonicTime) {
  needs_place = not @entries.has(lookup) or @is_queued(lookup)
  @entries.get_or_insert(lookup, Entry {}).deadlines.set(request, deadline)
  if needs_place { @enqueue(lookup) }
}

// Removes a request from a lookup that still has others.
pub fn Lane.remove_request(edit self, lookup: LookupId, request: RequestId) {
  @entries.at_to_edit(lookup).deadlines.remove(request)
  if @is_queued(lookup) { @enqueue(lookup) }
}

pub fn Lane.remove_lookup(edit self, lookup: LookupId) {
  @entries.remove(lookup)
  @waiting.remove(lookup)
}

// Notes that a worker was lost while it had only this lookup, and returns how often that's
// happened.
pub fn Lane.count_lone_loss(edit self, lookup: LookupId) -> Int {
  edit entry = @entries.at_to_edit(lookup)
  entry.lone_losses += 1
  entry.lone_losses
}

pub fn Lane.add_half(edit self, lookups: [LookupId]) {
  wanted = @still_wanted(lookups)
  deadline = wanted.map(lookup => @earliest_deadline(lookup)).min() else return
  @halves.push(Half { deadline, lookups: wanted })
}

pub fn Lane.backlog(self, now: MonotonicTime) -> Backlog {
  Backlog {
    waiting: @waiting.first_time()
      .map(time => Group { size: @waiting.size(), time_left: time - now }),
    half: @halves.first()
      .map(half => Group { size: half.lookups.size, time_left: half.deadline - now }),
  }
}

// Takes what's still wanted of the most urgent half, which may be nothing. The half may have come
// from a worker with a higher limit, and then what doesn't fit stays.
pub fn Lane.take_half(edit self, limit: Size) -> List<LookupId> {
  claim result.size <= limit

  half = @halves.pop() else return []
  var taken = @still_wanted(half.lookups)
  if taken.size > limit { @add_half(taken.split_off(limit)) }
  taken
}

// Takes the lookups with the earliest deadlines.
pub fn Lane.take_waiting(edit self, limit: Size) -> List<LookupId> {
  claim result.size <= limit

  var taken = List<LookupId>()
  while taken.size < limit and @waiting.first_key() is some(lookup) {
    @waiting.remove(lookup)
    taken.push(lookup)
  }

  taken
}

fn Lane.is_queued(self, lookup: LookupId) -> Bool { @waiting.has(lookup) }

fn Lane.enqueue(edit self, lookup: LookupId) { @waiting.set(lookup, @earliest_deadline(lookup)) }

fn Lane.earliest_deadline(self, lookup: LookupId) -> MonotonicTime {
  @entries.at(lookup).deadlines.first_time() else panic("a lookup has a request")
}

fn Lane.still_wanted(self, lookups: [LookupId]) -> List<LookupId> {
  lookups.filter(lookup => @entries.has(lookup))
}
