// Takes a batch from a lane, and fills it with all that can go along.
part of lane

pub type Source = waiting | half | passed_over | hopeless(before: MonotonicTime)

pub fn Lane.take_batch(
  edit self,
  source: Source,
  limit: Size,
  costs: Costs,
  now: MonotonicTime,
) -> List<LookupId> {
  claim result.size <= limit and @has_kept(old self, result)

  match source {
    :waiting => @take_waiting(limit, costs, now)
    :half => @take_half(limit)
    :passed_over => @take_passed_over(limit, costs, now)
    :hopeless(before) => @take_hopeless(limit, before)
  }
}

// Puts lookups that were taken from that source in line again.
pub fn Lane.put_back(edit self, source: Source, lookups: [LookupId]) {
  claim @has_kept(old self, [])
  claim every lookup in lookups {
    if @has(lookup) { @is_pending(lookup) }
  }

  if source is :half { return @add_half(lookups) }
  for done, lookup in lookups {
    invariant @has_kept(old self, []) and every other in lookups[..done] { @queues.has(other) }

    @enqueue(lookup)
    if not @queues.has(lookup) { panic("a lookup has a request") }
  }
}

// Takes the lookups that are pressing, or else the first, and any others that can go along.
fn Lane.take_waiting(edit self, limit: Size, costs: Costs, now: MonotonicTime) -> List<LookupId> {
  claim result.size <= limit and @has_kept(old self, result)

  var taken = List<LookupId>()
  size = min(max(pacing.pressing_count(@backlog(now), limit, costs), 1), limit)
  while taken.size < size and @queues.waiting.first_key() is some(lookup) {
    invariant @has_kept(old self, taken)

    @dequeue(lookup)
    taken.push(lookup)
  }

  @fill(taken, limit, costs, now)
}

// Takes as many as can be in time of the lookups that were passed over, and any others that can go
// along. If none can be, they're all tried, since the worker may be quicker than expected.
fn Lane.take_passed_over(
  edit self,
  limit: Size,
  costs: Costs,
  now: MonotonicTime,
) -> List<LookupId> {
  claim result.size <= limit and @has_kept(old self, result)

  var taken = List<LookupId>()
  if pacing.can_save_passed_over(@backlog(now), costs) { return @fill(taken, limit, costs, now) }

  while taken.size < limit and @queues.passed_over.first_key() is some(lookup) {
    invariant @has_kept(old self, taken)

    @dequeue(lookup)
    taken.push(lookup)
  }

  taken
}

// Takes the lookups that were passed over, and whose passed-over requests all end before that time.
fn Lane.take_hopeless(edit self, limit: Size, before: MonotonicTime) -> List<LookupId> {
  claim result.size <= limit and @has_kept(old self, result)

  var taken = List<LookupId>()
  while taken.size < limit
      and @queues.expiring.first_time() is some(expiry)
      and expiry < before
      and @queues.expiring.first_key() is some(lookup) {
    invariant @has_kept(old self, taken)

    @dequeue(lookup)
    taken.push(lookup)
  }

  taken
}

// Adds lookups to a batch for as long as everyone stays in time. If the latest of those that were
// passed over can't go, none of them can. Any that are still waiting have time to spare.
fn Lane.fill(
  edit self,
  take taken: List<LookupId>,
  limit: Size,
  costs: Costs,
  now: MonotonicTime,
) -> List<LookupId> {
  proved require every lookup in taken { @has(lookup) }
  claim result.size <= max(old taken.size, limit)
  claim @has_kept(old self, result) and every lookup in old taken { result.has(lookup) }

  // A deadline that the batch would have met when its lookup joined is still met in the end.
  claim every position, lookup in result {
    every time_left in times_left(@entries, lookup, costs, now) {
      if costs.expected_time(max(position + 1, old taken.size)) <= time_left {
        costs.expected_time(result.size) <= time_left
      }
    }
  }

  spec planned_count = taken.size
  var batch = pacing.batch_of(taken.size, all_times_left(@entries, taken, costs, now), costs)
  @fill_from(:passed_over, edit taken, edit batch, proof_only(planned_count), limit, costs, now)
  @fill_from(:waiting, edit taken, edit batch, proof_only(planned_count), limit, costs, now)
  taken
}

// A lookup that's due after a half isn't taken along ahead of it. It may be as bad as the half's,
// and then those that the batch was for would have no time to be singled out.
fn Lane.is_behind_half(self, queue: Queue) -> Bool {
  queue is :waiting
    and @halved.first_time() is some(time)
    and @queues.waiting.first_time() is some(first)
    and time <= first.planned
}

fn Lane.fill_from(
  edit self,
  queue: Queue,
  edit taken: List<LookupId>,
  edit batch: Group,
  planned_count: ProofOnly<Size>,
  limit: Size,
  costs: Costs,
  now: MonotonicTime,
) {
  proved require planned_count <= taken.size and (every lookup in taken { @has(lookup) })
  proved require describes(batch, taken, planned_count, @entries, costs, now)
  claim describes(batch, taken, planned_count, @entries, costs, now)
  claim old taken.size <= taken.size <= max(old taken.size, limit)
  claim @has_kept(old self, taken) and every lookup in old taken { taken.has(lookup) }

  // If there's room, the next in line would be late, or would make the batch miss a deadline.
  claim if taken.size < limit
      and not @is_behind_half(queue)
      and @queues.first_in(queue) is some(next) {
    costs.expected_time(taken.size + 1) > batch.time_left
      or every time_left in times_left(@entries, next, costs, now) {
        costs.expected_time(taken.size + 1) > time_left
      }
  }

  while taken.size < limit
      and not @is_behind_half(queue)
      and @queues.first_in(queue) is some(lookup) {
    invariant @has_kept(old self, taken) and every lookup in old taken { taken.has(lookup) }
    invariant describes(batch, taken, planned_count, @entries, costs, now)
    invariant old taken.size <= taken.size <= max(old taken.size, limit)

    batch = pacing.take_along(batch, times_left(@entries, lookup, costs, now), costs) else break
    @dequeue(lookup)
    taken.push(lookup)
  }
}

// The batch's `time_left` is the earliest of the deadlines that it met as each lookup joined it.
// The first `planned_count` joined together.
spec fn describes(
  batch: Group,
  taken: [LookupId],
  planned_count: Size,
  entries: Table<LookupId, Entry>,
  costs: Costs,
  now: MonotonicTime,
) -> Bool {
  batch.size == taken.size
    and (batch.size == planned_count or costs.expected_time(batch.size) <= batch.time_left)
    and (batch.time_left == forever
      or any lookup in taken { times_left(entries, lookup, costs, now).has(batch.time_left) })
    and every position, lookup in taken {
      every time_left in times_left(entries, lookup, costs, now) {
        if costs.expected_time(max(position + 1, planned_count)) <= time_left {
          batch.time_left <= time_left
        }
      }
    }
}

fn all_times_left(
  entries: Table<LookupId, Entry>,
  lookups: [LookupId],
  costs: Costs,
  now: MonotonicTime,
) -> List<Duration> {
  claim every lookup in lookups {
    every time_left in times_left(entries, lookup, costs, now) { result.has(time_left) }
  }

  claim every time_left in result {
    any lookup in lookups { times_left(entries, lookup, costs, now).has(time_left) }
  }

  lookups.flat_map(lookup => times_left(entries, lookup, costs, now))
}

// The time until each deadline that a batch with this lookup should try to meet. Of the requests
// that haven't been passed over, the most urgent stands for the rest.
fn times_left(
  entries: Table<LookupId, Entry>,
  lookup: LookupId,
  costs: Costs,
  now: MonotonicTime,
) -> List<Duration> {
  entry = entries.at(lookup)
  var deadlines = List<Deadline>()
  if entry.deadlines.first_time() is some(deadline) { deadlines.push(deadline) }
  entry.passed_over.each_time(time => deadlines.push(time.deadline))
  deadlines.flat_map(deadline => [
    deadline.planned - now,
    deadline.actual - now,
    deadline.most_time_left(costs, now),
  ])
}
