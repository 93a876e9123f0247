// The lookups of one kind, and the order in which they go to workers.
part lane_batches, lane_halves

import shared_state { Table, Visitor }
import ./book { RequestId }
import ./costs { Costs }
import ./halving
import ./hold_ends { HoldEnds }
import ./pacing { Backlog, Group }
import ./protocol { LookupId }
import ./queues { Deadline, LatestFirst, Queue, Queues }
import ./schedule { Schedule }
import ./splits { Splits }

// Each of a lookup's requests is in one of its two schedules.
type Entry {
  deadlines: Schedule<RequestId, Deadline> = Schedule(),
  passed_over: Schedule<RequestId, LatestFirst> = Schedule(),
  lone_losses: Int = 0,
  half: Frozen<Half> = Frozen.of([]),  // the last one that it was put in
}

// A lookup has an entry for as long as it has requests. Until a worker takes it, it's in `queues`.
// After a failed batch it's in `halved` instead.
pub type Lane {
  entries: Table<LookupId, Entry> = Table(),
  queues: Queues = Queues(),
  halved: Schedule<LookupId> = Schedule(),  // by `retry_deadline`
  splits: Splits = Splits(),
  has_had_rejection: Bool = false,  // of a batch of several
  hold_ends: HoldEnds = HoldEnds(),
  lookups: ProofOnly<SpecSet<LookupId>> = proof_only(SpecSet<LookupId>()),
}
  // As in a Schedule, this ties the table's size to its keys.
  claim @entries.size() == @lookups.size()
    and every lookup: LookupId { @entries.has(lookup) == @lookups.has(lookup) }

  claim every lookup: LookupId {
    if @queues.has(lookup) or @halved.has(lookup) { @entries.has(lookup) }
  }

pub spec fn Lane.has(self, lookup: LookupId) -> Bool {
  opaque
  @entries.has(lookup)
}

pub spec fn Lane.has_request(self, lookup: LookupId, request: RequestId) -> Bool {
  opaque
  @entries.get(lookup) is some(entry) and entry.has(request)
}

spec fn Entry.has(self, request: RequestId) -> Bool {
  @deadlines.time_of(request) is not none or @passed_over.time_of(request) is not none
}

// Whether a lookup is still to be given to a worker, from a queue or in a half.
pub spec fn Lane.is_pending(self, lookup: LookupId) -> Bool {
  opaque
  @entries.has(lookup) and (@queues.has(lookup) or @halved.has(lookup))
}

// It has the same lookups and requests as before. All that were pending still are, or were taken.
pub spec fn Lane.has_kept(self, before: Lane, taken: [LookupId]) -> Bool {
  (every lookup in taken { @has(lookup) }) and every lookup: LookupId {
    @has_same(before, lookup)
      and if before.is_pending(lookup) { @is_pending(lookup) or taken.has(lookup) } else { true }
  }
}

pub spec fn Lane.has_same(self, before: Lane, lookup: LookupId) -> Bool {
  @has(lookup) == before.has(lookup) and every request: RequestId {
    @has_request(lookup, request) == before.has_request(lookup, request)
  }
}

pub spec fn Lane.has_kept_all_but(self, before: Lane, changed: LookupId) -> Bool {
  every lookup: LookupId {
    lookup == changed
      or (@has_same(before, lookup) and @is_pending(lookup) == before.is_pending(lookup))
  }
}

// Nothing has changed but when requests are hurried, so every one has the same place in line.
pub spec fn Lane.has_same_line(self, before: Lane) -> Bool {
  identical(self, Lane { ..before, hold_ends: @hold_ends })
}

pub fn Lane.new() -> Lane {
  claim every lookup: LookupId { not result.has(lookup) }

  Lane {}
}

pub fn Lane.visit_tables(edit self, edit visitor: Visitor) {
  claim @has_kept(old self, [])
  claim every lookup: LookupId { @is_pending(lookup) == (old self).is_pending(lookup) }

  visit_entries(edit @entries, edit visitor)
  @queues.visit_tables(edit visitor)
  @halved.visit_tables(edit visitor)
  @splits.visit_tables(edit visitor)
  @hold_ends.visit_tables(edit visitor)
}

fn visit_entries(edit entries: Table<LookupId, Entry>, edit visitor: Visitor) {
  claim entries.size() == (old entries).size()
  claim every lookup: LookupId { entries.has(lookup) == (old entries).has(lookup) }
  claim every lookup: LookupId {
    if entries.get(lookup) is some(entry) and (old entries).get(lookup) is some(before) {
      every request: RequestId { entry.has(request) == before.has(request) }
    }
  }

  entries.visit_with_rows(edit visitor, Entry.visit_tables)
}

fn Entry.visit_tables(edit self, edit visitor: Visitor) {
  claim every request: RequestId { @has(request) == (old self).has(request) }

  @deadlines.visit_tables(edit visitor)
  @passed_over.visit_tables(edit visitor)
}

pub fn Lane.is_empty(self) -> Bool {
  claim if result {
    every lookup: LookupId { not @has(lookup) }
  }

  @entries.is_empty()
}

pub fn Lane.is_in_line(self, lookup: LookupId) -> Bool {
  claim result == @is_pending(lookup)

  @queues.has(lookup) or @halved.has(lookup)
}

pub fn Lane.has_passed_over(self, lookup: LookupId, request: RequestId) -> Bool {
  @entries.at(lookup).passed_over.has(request)
}

pub fn Lane.add_request(edit self, lookup: LookupId, request: RequestId, deadline: Deadline) {
  claim @has(lookup) and @has_kept_all_but(old self, lookup)
  claim every other: RequestId {
    @has_request(lookup, other) == (other == request or (old self).has_request(lookup, other))
  }

  claim if not old @has(lookup) or old @is_pending(lookup) { @is_pending(lookup) }

  needs_place = not @entries.has(lookup) or @queues.has(lookup)
  @entries.get_or_insert(lookup, Entry {}).deadlines.set(request, deadline)
  @lookups = proof_only(@lookups.with_key(lookup))
  if needs_place { @enqueue(lookup) }
  if @halved.has(lookup) { @halved.set(lookup, @retry_deadline(lookup)) }
}

// When the first of a lookup's requests is hurried.
pub fn Lane.hold_end_of(self, lookup: LookupId) -> MonotonicTime? { @hold_ends.first_time(lookup) }

pub fn Lane.hurried_among(self, lookups: [LookupId], now: MonotonicTime) -> List<LookupId> {
  lookups.filter(lookup => @hold_end_of(lookup) is some(time) and time <= now)
}

// Sets the time from which a request is hurried.
pub fn Lane.set_hold_end(edit self, lookup: LookupId, request: RequestId, time: MonotonicTime) {
  claim @has_same_line(old self)

  @hold_ends.set(lookup, request, time)
  @hold_ends.note_waiting(lookup, @queues.waiting.has(lookup))
}

pub fn Lane.remove_hold_end(edit self, lookup: LookupId, request: RequestId) {
  claim @has_same_line(old self)

  @hold_ends.remove(lookup, request)
  @hold_ends.note_waiting(lookup, @queues.waiting.has(lookup))
}

// Drops a request's deadline from a lookup that's still wanted.
pub fn Lane.remove_request(edit self, lookup: LookupId, request: RequestId) {
  claim @has(lookup) and @has_kept_all_but(old self, lookup)
  claim every other: RequestId {
    if other != request and (old self).has_request(lookup, other) {
      @has_request(lookup, other) and @is_pending(lookup) == (old self).is_pending(lookup)
    }
  }

  edit entry = @entries.at_to_edit(lookup)
  entry.deadlines.remove(request)
  entry.passed_over.remove(request)
  @hold_ends.remove(lookup, request)
  if @queues.has(lookup) { @enqueue(lookup) }
  if @halved.has(lookup) { @halved.set(lookup, @retry_deadline(lookup)) }
}

pub fn Lane.remove_lookup(edit self, lookup: LookupId) {
  claim not @has(lookup) and not @is_pending(lookup) and @has_kept_all_but(old self, lookup)

  @dequeue(lookup)
  @halved.remove(lookup)
  @splits.note_unwanted(lookup)
  @hold_ends.remove_lookup(lookup)
  @entries.remove(lookup)
  @lookups = proof_only(@lookups.without(lookup))
}

// Stops planning around the earliest deadline. Its request stays open, and any others that share
// its lookup keep their own places.
pub fn Lane.pass_over(edit self) {
  claim @has_kept(old self, [])

  lookup = @queues.waiting.first_key() else panic("nothing is waiting")
  edit entry = @entries.at_to_edit(lookup)
  request = entry.deadlines.first_key() else panic("a waiting lookup has a request")
  deadline = entry.deadlines.first_time() else panic("a waiting lookup has a deadline")
  entry.deadlines.remove(request)
  entry.passed_over.set(request, LatestFirst(deadline))
  @enqueue(lookup)
}

// Notes that a worker was lost while it had only this lookup, and returns how often that's
// happened.
pub fn Lane.count_lone_loss(edit self, lookup: LookupId) -> Int {
  claim @has_kept(old self, [])

  edit entry = @entries.at_to_edit(lookup)
  entry.lone_losses += 1
  entry.lone_losses
}

pub fn Lane.backlog(self, now: MonotonicTime) -> Backlog {
  claim if result.is_empty() {
    every lookup: LookupId { not @is_pending(lookup) }
  }

  Backlog {
    waiting: @queues.all_waiting(now),
    dues: if @can_judge_spare_time() { @queues.dues.groups(now) } else { [] },
    half: @first_half(now),
    passed_over: @queues.all_passed_over(now),
    hold_left: @first_hold_end().map(time => time - now) else forever,
  }
}

// An overload can pass for time to spare, if it's due to searches for bad items or most of it has
// been passed over. Where deadlines are alike, putting some off would only lose those instead.
fn Lane.can_judge_spare_time(self) -> Bool {
  @queues.dues.have_been_unlike()
    or not (@has_had_rejection or @queues.passed_over.size() > @queues.waiting.size())
}

// When the first request for a waiting lookup is hurried.
pub fn Lane.first_hold_end(self) -> MonotonicTime? { @hold_ends.first_waiting_time() }

// That request, and its lookup.
pub fn Lane.first_hurried(self) -> (LookupId, RequestId) { @hold_ends.first_waiting() }

fn Lane.enqueue(edit self, lookup: LookupId) {
  claim identical(@entries, old @entries) and identical(@halved, old @halved)
  claim every other: LookupId {
    other == lookup or @queues.has(other) == (old self).queues.has(other)
  }

  claim every request: RequestId {
    if @has_request(lookup, request) { @queues.has(lookup) }
  }

  @queues.put(lookup, @earliest_deadline(lookup), @entries.at(lookup).passed_over.first_time())
  @hold_ends.note_waiting(lookup, @queues.waiting.has(lookup))
}

fn Lane.dequeue(edit self, lookup: LookupId) {
  claim identical(@entries, old @entries)
    and @has_kept_all_but(old self, lookup)
    and @has_same(old self, lookup)
  claim not @queues.has(lookup)

  @queues.remove(lookup)
  @hold_ends.note_waiting(lookup, false)
}

fn Lane.earliest_deadline(self, lookup: LookupId) -> Deadline? {
  @entries.at(lookup).deadlines.first_time()
}
