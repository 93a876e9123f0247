// The lookups of one kind, and the order in which they go to workers.
import shared_state { Table, Visitor }
import ./book { RequestId }
import ./costs { Costs }
import ./halving
import ./hold_ends { HoldEnds }
import ./pacing { Backlog, Group }
import ./protocol { LookupId }
import ./queues { Deadline, LatestFirst, Queue, Queues }
import ./schedule { Schedule }
import ./splits { Splits }

// Each of a lookup's requests is in one of its two schedules.
type Entry {
  deadlines: Schedule<RequestId, Deadline> = Schedule(),
  passed_over: Schedule<RequestId, LatestFirst> = Schedule(),
  lone_losses: Int = 0,
  half: Frozen<Half> = Frozen.of([]),  // the last one that it was put in
}

// Lookups from a failed batch. They go out with no others, or the search would start over. Some of
// them may have lost all their requests since.
type Half = List<LookupId>

// A lookup has an entry for as long as it has requests. Until a worker takes it, it's in `queues`.
// After a failed batch it's in `halved` instead.
pub type Lane {
  entries: Table<LookupId, Entry> = Table(),
  queues: Queues = Queues(),
  halved: Schedule<LookupId> = Schedule(),  // by `retry_deadline`
  splits: Splits = Splits(),
  hold_ends: HoldEnds = HoldEnds(),
  lookups: ProofOnly<SpecSet<LookupId>> = proof_only(SpecSet<LookupId>()),
}
  // As in a Schedule, this ties the table's size to its keys.
  claim @entries.size() == @lookups.size()
    and every lookup: LookupId { @entries.has(lookup) == @lookups.has(lookup) }

  claim every lookup: LookupId {
    if @queues.has(lookup) or @halved.has(lookup) { @entries.has(lookup) }
  }

pub spec fn Lane.has(self, lookup: LookupId) -> Bool {
  opaque
  @entries.has(lookup)
}

pub spec fn Lane.has_request(self, lookup: LookupId, request: RequestId) -> Bool {
  opaque
  @entries.get(lookup) is some(entry) and entry.has(request)
}

spec fn Entry.has(self, request: RequestId) -> Bool {
  @deadlines.time_of(request) is not none or @passed_over.time_of(request) is not none
}

// Whether a lookup is still to be given to a worker, from a queue or in a half.
pub spec fn Lane.is_pending(self, lookup: LookupId) -> Bool {
  opaque
  @entries.has(lookup) and (@queues.has(lookup) or @halved.has(lookup))
}

// It has the same lookups and requests as before. All that were pending still are, or were taken.
pub spec fn Lane.has_kept(self, before: Lane, taken: [LookupId]) -> Bool {
  (every lookup in taken { @has(lookup) }) and every lookup: LookupId {
    @has_same(before, lookup)
      and if before.is_pending(lookup) { @is_pending(lookup) or taken.has(lookup) } else { true }
  }
}

pub spec fn Lane.has_same(self, before: Lane, lookup: LookupId) -> Bool {
  @has(lookup) == before.has(lookup) and every request: RequestId {
    @has_request(lookup, request) == before.has_request(lookup, request)
  }
}

pub spec fn Lane.has_kept_all_but(self, before: Lane, changed: LookupId) -> Bool {
  every lookup: LookupId {
    lookup == changed
      or (@has_same(before, lookup) and @is_pending(lookup) == before.is_pending(lookup))
  }
}

// Nothing has changed but when requests are hurried, so every one has the same place in line.
pub spec fn Lane.has_same_line(self, before: Lane) -> Bool {
  identical(self, Lane { ..before, hold_ends: @hold_ends })
}

pub fn Lane.new() -> Lane {
  claim every lookup: LookupId { not result.has(lookup) }

  Lane {}
}

pub fn Lane.visit_tables(edit self, edit visitor: Visitor) {
  claim @has_kept(old self, [])
  claim every lookup: LookupId { @is_pending(lookup) == (old self).is_pending(lookup) }

  visit_entries(edit @entries, edit visitor)
  @queues.visit_tables(edit visitor)
  @halved.visit_tables(edit visitor)
  @splits.visit_tables(edit visitor)
  @hold_ends.visit_tables(edit visitor)
}

fn visit_entries(edit entries: Table<LookupId, Entry>, edit visitor: Visitor) {
  claim entries.size() == (old entries).size()
  claim every lookup: LookupId { entries.has(lookup) == (old entries).has(lookup) }
  claim every lookup: LookupId {
    if entries.get(lookup) is some(entry) and (old entries).get(lookup) is some(before) {
      every request: RequestId { entry.has(request) == before.has(request) }
    }
  }

  entries.visit_with_rows(edit visitor, Entry.visit_tables)
}

fn Entry.visit_tables(edit self, edit visitor: Visitor) {
  claim every request: RequestId { @has(request) == (old self).has(request) }

  @deadlines.visit_tables(edit visitor)
  @passed_over.visit_tables(edit visitor)
}

pub fn Lane.is_empty(self) -> Bool {
  claim if result {
    every lookup: LookupId { not @has(lookup) }
  }

  @entries.is_empty()
}

pub fn Lane.is_in_line(self, lookup: LookupId) -> Bool {
  claim result == @is_pending(lookup)

  @queues.has(lookup) or @halved.has(lookup)
}

pub fn Lane.has_passed_over(self, lookup: LookupId, request: RequestId) -> Bool {
  @entries.at(lookup).passed_over.has(request)
}

pub fn Lane.add_request(edit self, lookup: LookupId, request: RequestId, deadline: Deadline) {
  claim @has(lookup) and @has_kept_all_but(old self, lookup)
  claim every other: RequestId {
    @has_request(lookup, other) == (other == request or (old self).has_request(lookup, other))
  }

  claim if not old @has(lookup) or old @is_pending(lookup) { @is_pending(lookup) }

  needs_place = not @entries.has(lookup) or @queues.has(lookup)
  @entries.get_or_insert(lookup, Entry {}).deadlines.set(request, deadline)
  @lookups = proof_only(@lookups.with_key(lookup))
  if needs_place { @enqueue(lookup) }
  if @halved.has(lookup) { @halved.set(lookup, @retry_deadline(lookup)) }
}

// When the first of a lookup's requests is hurried.
pub fn Lane.hold_end_of(self, lookup: LookupId) -> MonotonicTime? { @hold_ends.first_time(lookup) }

pub fn Lane.hurried_among(self, lookups: [LookupId], now: MonotonicTime) -> List<LookupId> {
  lookups.filter(lookup => @hold_end_of(lookup) is some(time) and time <= now)
}

// Sets the time from which a request is hurried.
pub fn Lane.set_hold_end(edit self, lookup: LookupId, request: RequestId, time: MonotonicTime) {
  claim @has_same_line(old self)

  @hold_ends.set(lookup, request, time)
  @hold_ends.note_waiting(lookup, @queues.waiting.has(lookup))
}

pub fn Lane.remove_hold_end(edit self, lookup: LookupId, request: RequestId) {
  claim @has_same_line(old self)

  @hold_ends.remove(lookup, request)
  @hold_ends.note_waiting(lookup, @queues.waiting.has(lookup))
}

// Drops a request's deadline from a lookup that's still wanted.
pub fn Lane.remove_request(edit self, lookup: LookupId, request: RequestId) {
  claim @has(lookup) and @has_kept_all_but(old self, lookup)
  claim every other: RequestId {
    if other != request and (old self).has_request(lookup, other) {
      @has_request(lookup, other) and @is_pending(lookup) == (old self).is_pending(lookup)
    }
  }

  edit entry = @entries.at_to_edit(lookup)
  entry.deadlines.remove(request)
  entry.passed_over.remove(request)
  @hold_ends.remove(lookup, request)
  if @queues.has(lookup) { @enqueue(lookup) }
  if @halved.has(lookup) { @halved.set(lookup, @retry_deadline(lookup)) }
}

pub fn Lane.remove_lookup(edit self, lookup: LookupId) {
  claim not @has(lookup) and not @is_pending(lookup) and @has_kept_all_but(old self, lookup)

  @dequeue(lookup)
  @halved.remove(lookup)
  @splits.note_unwanted(lookup)
  @hold_ends.remove_lookup(lookup)
  @entries.remove(lookup)
  @lookups = proof_only(@lookups.without(lookup))
}

// Stops planning around the earliest deadline. Its request stays open, and any others that share
// its lookup keep their own places.
pub fn Lane.pass_over(edit self) {
  claim @has_kept(old self, [])

  lookup = @queues.waiting.first_key() else panic("nothing is waiting")
  edit entry = @entries.at_to_edit(lookup)
  request = entry.deadlines.first_key() else panic("a waiting lookup has a request")
  deadline = entry.deadlines.first_time() else panic("a waiting lookup has a deadline")
  entry.deadlines.remove(request)
  entry.passed_over.set(request, LatestFirst(deadline))
  @enqueue(lookup)
}

// Notes that a worker was lost while it had only this lookup, and returns how often that's
// happened.
pub fn Lane.count_lone_loss(edit self, lookup: LookupId) -> Int {
  claim @has_kept(old self, [])

  edit entry = @entries.at_to_edit(lookup)
  entry.lone_losses += 1
  entry.lone_losses
}

// A lookup that was with two workers may be in line already. It leaves a queue, but not a half.
pub fn Lane.add_half(edit self, lookups: [LookupId]) {
  claim @has_kept(old self, [])
  claim every lookup in lookups {
    if @has(lookup) { @is_pending(lookup) }
  }

  half = Frozen.of(@still_wanted(lookups).filter(lookup => not @halved.has(lookup)))
  for done, lookup in half.value {
    invariant @has_kept(old self, [])
    invariant every other: LookupId {
      if (old self).halved.has(other) or half.value[..done].has(other) { @halved.has(other) }
    }

    @dequeue(lookup)
    @entries.at_to_edit(lookup).half = half
    @halved.set(lookup, @retry_deadline(lookup))
  }
}

// Notes that those are the halves of a rejected batch, so that one of them has a bad item.
pub fn Lane.note_rejection(edit self, first: [LookupId], second: [LookupId]) {
  claim identical(self, Lane { ..old self, splits: @splits })

  @splits.add(first, second, lookup => @entries.has(lookup))
}

pub fn Lane.note_sent(edit self, lookups: [LookupId]) {
  claim identical(self, Lane { ..old self, splits: @splits })

  @splits.note_sent(lookups)
}

// Once one half of a rejected batch has been answered in full, the other is bound to be rejected.
// So it's halved without being sent.
pub fn Lane.note_answer(edit self, answered: LookupId) {
  claim @has_kept(old self, [])
  claim every lookup: LookupId { @is_pending(lookup) == (old self).is_pending(lookup) }

  suspects = @splits.note_answer(answered).filter(lookup => @halved.has(lookup))

  // A lone item is still sent before it's blamed, since the bad one may have been answered on its
  // second try.
  if suspects.size <= 1 { return }

  // Lookups that were with two workers may be in line in the other batch's halves.
  if @still_wanted(@entries.at(suspects[0]).half.value) != suspects { return }

  (first, second) = halving.halve(suspects)
  @regroup(first)
  @regroup(second)
  @note_rejection(first, second)
}

// If only some of the most urgent half have time for a search of it, those become a half of their
// own, so that they don't hold up the rest, or whoever is due next. Returns true if so.
pub fn Lane.set_patient_apart(edit self, costs: Costs, now: MonotonicTime) -> Bool {
  claim @has_kept(old self, [])
  claim every lookup: LookupId { @is_pending(lookup) == (old self).is_pending(lookup) }

  if not @can_judge_spare_time() { return false }
  half = @still_wanted(@entries.at(@halved.first_key() else panic("there's no half")).half.value)
  done_at = now + pacing.time_with_search(half.size, costs)
  urgent = half.filter(lookup => @halved.at(lookup) < done_at)
  if urgent.is_empty() or urgent.size == half.size { return false }
  patient = half.filter(lookup => @halved.at(lookup) >= done_at)
  @regroup(urgent)
  @regroup(patient)
  true
}

// Makes a half of their own from lookups that are in a larger one. They keep their places in line.
fn Lane.regroup(edit self, lookups: [LookupId]) {
  claim @has_kept(old self, [])
  claim every lookup: LookupId { @is_pending(lookup) == (old self).is_pending(lookup) }

  half: Frozen<Half> = Frozen.of(lookups)
  for lookup in lookups { @entries.at_to_edit(lookup).half = half }
}

// A request that was passed over has no time to lose.
fn Lane.retry_deadline(self, lookup: LookupId) -> MonotonicTime {
  if @entries.at(lookup).passed_over.size() > 0 { return MonotonicTime.distant_past() }
  (@earliest_deadline(lookup) else panic("a lookup has a request")).planned
}

pub fn Lane.backlog(self, now: MonotonicTime) -> Backlog {
  claim if result.is_empty() {
    every lookup: LookupId { not @is_pending(lookup) }
  }

  Backlog {
    waiting: @queues.all_waiting(now),
    dues: if @can_judge_spare_time() { @queues.dues.groups(now) } else { [] },
    half: @first_half(now),
    passed_over: @queues.all_passed_over(now),
    hold_left: @first_hold_end().map(time => time - now) else forever,
  }
}

// An overload can pass for time to spare, if it's due to searches for bad items or most of it has
// been passed over. Where deadlines are alike, putting some off would only lose those instead.
fn Lane.can_judge_spare_time(self) -> Bool {
  @queues.dues.have_been_unlike()
    or not (@splits.has_had_any() or @queues.passed_over.size() > @queues.waiting.size())
}

// When the first request for a waiting lookup is hurried.
pub fn Lane.first_hold_end(self) -> MonotonicTime? { @hold_ends.first_waiting_time() }

// That request, and its lookup.
pub fn Lane.first_hurried(self) -> (LookupId, RequestId) { @hold_ends.first_waiting() }

fn Lane.first_half(self, now: MonotonicTime) -> Group? {
  half = @entries.at(try @halved.first_key()).half
  Group { size: half.size, time_left: (try @halved.first_time()) - now }
}

pub type Source = waiting | half | passed_over | hopeless(before: MonotonicTime)

pub fn Lane.take_batch(
  edit self,
  source: Source,
  limit: Size,
  costs: Costs,
  now: MonotonicTime,
) -> List<LookupId> {
  claim result.size <= limit and @has_kept(old self, result)

  match source {
    :waiting => @take_waiting(limit, costs, now)
    :half => @take_half(limit)
    :passed_over => @take_passed_over(limit, costs, now)
    :hopeless(before) => @take_hopeless(limit, before)
  }
}

// Puts lookups that were taken from that source in line again.
pub fn Lane.put_back(edit self, source: Source, lookups: [LookupId]) {
  claim @has_kept(old self, [])
  claim every lookup in lookups {
    if @has(lookup) { @is_pending(lookup) }
  }

  if source is :half { return @add_half(lookups) }
  for done, lookup in lookups {
    invariant @has_kept(old self, []) and every other in lookups[..done] { @queues.has(other) }

    @enqueue(lookup)
    if not @queues.has(lookup) { panic("a lookup has a request") }
  }
}

// Takes what's still wanted of the most urgent half. The half may have come from a worker with a
// higher limit, and then the least urgent stay.
fn Lane.take_half(edit self, limit: Size) -> List<LookupId> {
  claim result.size <= limit and @has_kept(old self, result)

  most_urgent = @halved.first_key() else panic("there's no half")
  var taken = @still_wanted(@entries.at(most_urgent).half.value)
  if taken.size > limit {
    taken.sort_by(lookup => @retry_deadline(lookup))
    @regroup(taken.split_off(limit))
  }

  for lookup in taken {
    invariant @has_kept(old self, taken)

    @halved.remove(lookup)
  }

  taken
}

// Takes the lookups that are pressing, or else the first, and any others that can go along.
fn Lane.take_waiting(edit self, limit: Size, costs: Costs, now: MonotonicTime) -> List<LookupId> {
  claim result.size <= limit and @has_kept(old self, result)

  var taken = List<LookupId>()
  size = min(max(pacing.pressing_count(@backlog(now), limit, costs), 1), limit)
  while taken.size < size and @queues.waiting.first_key() is some(lookup) {
    invariant @has_kept(old self, taken)

    @dequeue(lookup)
    taken.push(lookup)
  }

  @fill(taken, limit, costs, now)
}

// Takes as many as can be in time of the lookups that were passed over, and any others that can go
// along. If none can be, they're all tried, since the worker may be quicker than expected.
fn Lane.take_passed_over(
  edit self,
  limit: Size,
  costs: Costs,
  now: MonotonicTime,
) -> List<LookupId> {
  claim result.size <= limit and @has_kept(old self, result)

  var taken = List<LookupId>()
  if pacing.can_save_passed_over(@backlog(now), costs) { return @fill(taken, limit, costs, now) }

  while taken.size < limit and @queues.passed_over.first_key() is some(lookup) {
    invariant @has_kept(old self, taken)

    @dequeue(lookup)
    taken.push(lookup)
  }

  taken
}

// Takes the lookups that were passed over, and whose passed-over requests all end before that time.
fn Lane.take_hopeless(edit self, limit: Size, before: MonotonicTime) -> List<LookupId> {
  claim result.size <= limit and @has_kept(old self, result)

  var taken = List<LookupId>()
  while taken.size < limit
      and @queues.expiring.first_time() is some(expiry)
      and expiry < before
      and @queues.expiring.first_key() is some(lookup) {
    invariant @has_kept(old self, taken)

    @dequeue(lookup)
    taken.push(lookup)
  }

  taken
}

// Adds lookups to a batch for as long as everyone stays in time. If the latest of those that were
// passed over can't go, none of them can. Any that are still waiting have time to spare.
fn Lane.fill(
  edit self,
  take taken: List<LookupId>,
  limit: Size,
  costs: Costs,
  now: MonotonicTime,
) -> List<LookupId> {
  proved require every lookup in taken { @has(lookup) }
  claim result.size <= max(old taken.size, limit)
  claim @has_kept(old self, result) and every lookup in old taken { result.has(lookup) }

  // A deadline that the batch would have met when its lookup joined is still met in the end.
  claim every position, lookup in result {
    every time_left in times_left(@entries, lookup, costs, now) {
      if costs.expected_time(max(position + 1, old taken.size)) <= time_left {
        costs.expected_time(result.size) <= time_left
      }
    }
  }

  spec planned_count = taken.size
  var batch = pacing.batch_of(taken.size, all_times_left(@entries, taken, costs, now), costs)
  @fill_from(:passed_over, edit taken, edit batch, proof_only(planned_count), limit, costs, now)
  @fill_from(:waiting, edit taken, edit batch, proof_only(planned_count), limit, costs, now)
  taken
}

// A lookup that's due after a half isn't taken along ahead of it. It may be as bad as the half's,
// and then those that the batch was for would have no time to be singled out.
fn Lane.is_behind_half(self, queue: Queue) -> Bool {
  queue is :waiting
    and @halved.first_time() is some(time)
    and @queues.waiting.first_time() is some(first)
    and time <= first.planned
}

fn Lane.fill_from(
  edit self,
  queue: Queue,
  edit taken: List<LookupId>,
  edit batch: Group,
  planned_count: ProofOnly<Size>,
  limit: Size,
  costs: Costs,
  now: MonotonicTime,
) {
  proved require planned_count <= taken.size and (every lookup in taken { @has(lookup) })
  proved require describes(batch, taken, planned_count, @entries, costs, now)
  claim describes(batch, taken, planned_count, @entries, costs, now)
  claim old taken.size <= taken.size <= max(old taken.size, limit)
  claim @has_kept(old self, taken) and every lookup in old taken { taken.has(lookup) }

  // If there's room, the next in line would be late, or would make the batch miss a deadline.
  claim if taken.size < limit
      and not @is_behind_half(queue)
      and @queues.first_in(queue) is some(next) {
    costs.expected_time(taken.size + 1) > batch.time_left
      or every time_left in times_left(@entries, next, costs, now) {
        costs.expected_time(taken.size + 1) > time_left
      }
  }

  while taken.size < limit
      and not @is_behind_half(queue)
      and @queues.first_in(queue) is some(lookup) {
    invariant @has_kept(old self, taken) and every lookup in old taken { taken.has(lookup) }
    invariant describes(batch, taken, planned_count, @entries, costs, now)
    invariant old taken.size <= taken.size <= max(old taken.size, limit)

    batch = pacing.take_along(batch, times_left(@entries, lookup, costs, now), costs) else break
    @dequeue(lookup)
    taken.push(lookup)
  }
}

// The batch's `time_left` is the earliest of the deadlines that it met as each lookup joined it.
// The first `planned_count` joined together.
spec fn describes(
  batch: Group,
  taken: [LookupId],
  planned_count: Size,
  entries: Table<LookupId, Entry>,
  costs: Costs,
  now: MonotonicTime,
) -> Bool {
  batch.size == taken.size
    and (batch.size == planned_count or costs.expected_time(batch.size) <= batch.time_left)
    and (batch.time_left == forever
      or any lookup in taken { times_left(entries, lookup, costs, now).has(batch.time_left) })
    and every position, lookup in taken {
      every time_left in times_left(entries, lookup, costs, now) {
        if costs.expected_time(max(position + 1, planned_count)) <= time_left {
          batch.time_left <= time_left
        }
      }
    }
}

fn all_times_left(
  entries: Table<LookupId, Entry>,
  lookups: [LookupId],
  costs: Costs,
  now: MonotonicTime,
) -> List<Duration> {
  claim every lookup in lookups {
    every time_left in times_left(entries, lookup, costs, now) { result.has(time_left) }
  }

  claim every time_left in result {
    any lookup in lookups { times_left(entries, lookup, costs, now).has(time_left) }
  }

  lookups.flat_map(lookup => times_left(entries, lookup, costs, now))
}

// The time until each deadline that a batch with this lookup should try to meet. Of the requests
// that haven't been passed over, the most urgent stands for the rest.
fn times_left(
  entries: Table<LookupId, Entry>,
  lookup: LookupId,
  costs: Costs,
  now: MonotonicTime,
) -> List<Duration> {
  entry = entries.at(lookup)
  var deadlines = List<Deadline>()
  if entry.deadlines.first_time() is some(deadline) { deadlines.push(deadline) }
  entry.passed_over.each_time(time => deadlines.push(time.deadline))
  deadlines.flat_map(deadline => [
    deadline.planned - now,
    deadline.actual - now,
    deadline.most_time_left(costs, now),
  ])
}

fn Lane.enqueue(edit self, lookup: LookupId) {
  claim identical(@entries, old @entries) and identical(@halved, old @halved)
  claim every other: LookupId {
    other == lookup or @queues.has(other) == (old self).queues.has(other)
  }

  claim every request: RequestId {
    if @has_request(lookup, request) { @queues.has(lookup) }
  }

  @queues.put(lookup, @earliest_deadline(lookup), @entries.at(lookup).passed_over.first_time())
  @hold_ends.note_waiting(lookup, @queues.waiting.has(lookup))
}

fn Lane.dequeue(edit self, lookup: LookupId) {
  claim identical(@entries, old @entries)
    and @has_kept_all_but(old self, lookup)
    and @has_same(old self, lookup)
  claim not @queues.has(lookup)

  @queues.remove(lookup)
  @hold_ends.note_waiting(lookup, false)
}

fn Lane.earliest_deadline(self, lookup: LookupId) -> Deadline? {
  @entries.at(lookup).deadlines.first_time()
}

fn Lane.still_wanted(self, lookups: [LookupId]) -> List<LookupId> {
  claim every lookup: LookupId {
    result.has(lookup) == (lookups.has(lookup) and @entries.has(lookup))
  }

  lookups.filter(lookup => @entries.has(lookup))
}
