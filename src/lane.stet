// The lookups of one kind, and the order in which they go to workers.
import shared_state { KeyQueue, PriorityQueue, Table, Visitor }
import ./book { RequestId }
import ./pacing { Backlog, Group }
import ./protocol { LookupId }
import ./schedule { Schedule }

type Entry {
  deadlines: Schedule<RequestId> = Schedule(),  // of its requests that haven't been passed over
  lone_losses: Int = 0,
}

// Lookups from a failed batch. They go out with no others, or the search would start over. Some of
// them may have lost all their requests since.
data Half { deadline: MonotonicTime, lookups: List<LookupId> }

Half is Ordered

// A lookup has an entry for as long as it has requests. Until a worker takes it, it's in
// `late` if one of its requests has been passed over, and in `waiting` if one hasn't.
pub type Lane {
  entries: Table<LookupId, Entry> = Table(),
  waiting: Schedule<LookupId> = Schedule(),  // by the earliest deadline of each
  late: KeyQueue<LookupId> = KeyQueue(),     // newest first, as those have the best chance
  halves: PriorityQueue<Half> = PriorityQueue(),
}

pub fn Lane.new() -> Lane { Lane {} }

pub fn Lane.visit_tables(edit self, edit visitor: Visitor) {
  @entries.visit_with_rows(edit visitor, Entry.visit_tables)
  @waiting.visit_tables(edit visitor)
  @late.visit(edit visitor)
  @halves.visit(edit visitor)
}

fn Entry.visit_tables(edit self, edit visitor: Visitor) { @deadlines.visit_tables(edit visitor) }

pub fn Lane.is_empty(self) -> Bool { @entries.is_empty() }

pub fn Lane.add_request(edit self, lookup: LookupId, request: RequestId, deadline: MonotonicTime) {
  needs_place = not @entries.has(lookup) or @is_queued(lookup)
  @entries.get_or_insert(lookup, Entry {}).deadlines.set(request, deadline)
  if needs_place { @enqueue(lookup) }
}

// Drops a request's deadline from a lookup that's still wanted.
pub fn Lane.remove_request(edit self, lookup: LookupId, request: RequestId) {
  @entries.at_to_edit(lookup).deadlines.remove(request)
  if @is_queued(lookup) { @enqueue(lookup) }
}

pub fn Lane.remove_lookup(edit self, lookup: LookupId) {
  @entries.remove(lookup)
  @dequeue(lookup)
}

// Stops planning around the earliest deadline. Its request stays open, and any others that share
// its lookup keep their own places.
pub fn Lane.pass_over(edit self) {
  lookup = @waiting.first_key() else panic("nothing is waiting")
  request = @entries.at(lookup).deadlines.first_key() else panic("a waiting lookup has a deadline")
  @remove_request(lookup, request)
  @mark_late(lookup)
}

// Notes that a worker was lost while it had only this lookup, and returns how often that's
// happened.
pub fn Lane.count_lone_loss(edit self, lookup: LookupId) -> Int {
  edit entry = @entries.at_to_edit(lookup)
  entry.lone_losses += 1
  entry.lone_losses
}

pub fn Lane.add_half(edit self, lookups: [LookupId]) {
  wanted = @still_wanted(lookups)
  if wanted.is_empty() { return }

  // A half whose requests were all passed over has no time to lose.
  deadline =
    wanted.filter_map(lookup => @earliest_deadline(lookup)).min() else MonotonicTime.distant_past()
  @halves.push(Half { deadline, lookups: wanted })
}

pub fn Lane.backlog(self, now: MonotonicTime) -> Backlog {
  Backlog {
    waiting: @waiting.first_time()
      .map(time => Group { size: @waiting.size(), time_left: time - now }),
    half: @halves.first()
      .map(half => Group { size: half.lookups.size, time_left: half.deadline - now }),
    late_count: @late.size(),
  }
}

// Takes what's still wanted of the most urgent half, which may be nothing. The half may have come
// from a worker with a higher limit, and then what doesn't fit stays.
pub fn Lane.take_half(edit self, limit: Size) -> List<LookupId> {
  claim result.size <= limit

  half = @halves.pop() else return []
  var taken = @still_wanted(half.lookups)
  if taken.size > limit { @add_half(taken.split_off(limit)) }
  taken
}

// Takes the lookups with the earliest deadlines.
pub fn Lane.take_waiting(edit self, limit: Size) -> List<LookupId> {
  claim result.size <= limit

  var taken = List<LookupId>()
  while taken.size < limit and @waiting.first_key() is some(lookup) {
    @dequeue(lookup)
    taken.push(lookup)
  }

  taken
}

pub fn Lane.take_late(edit self, limit: Size) -> List<LookupId> {
  claim result.size <= limit

  var taken = List<LookupId>()
  while taken.size < limit and @late.first() is some(lookup) {
    @dequeue(lookup)
    taken.push(lookup)
  }

  taken
}

fn Lane.is_queued(self, lookup: LookupId) -> Bool { @waiting.has(lookup) or @late.has(lookup) }

fn Lane.enqueue(edit self, lookup: LookupId) {
  if @earliest_deadline(lookup) is some(deadline) {
    @waiting.set(lookup, deadline)
  } else {
    @waiting.remove(lookup)
    @mark_late(lookup)
  }
}

fn Lane.mark_late(edit self, lookup: LookupId) {
  if not @late.has(lookup) { @late.push_front(lookup) }
}

fn Lane.dequeue(edit self, lookup: LookupId) {
  @waiting.remove(lookup)
  @late.remove(lookup)
}

fn Lane.earliest_deadline(self, lookup: LookupId) -> MonotonicTime? {
  @entries.at(lookup).deadlines.first_time()
}

fn Lane.still_wanted(self, lookups: [LookupId]) -> List<LookupId> {
  lookups.filter(lookup => @entries.has(lookup))
}
