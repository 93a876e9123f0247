// The lookups of one kind that are in line, apart from those in halves. Each is in `passed_over` if
// one of its requests has been passed over, and in `waiting` if one hasn't, so it may be in both.
import shared_state { Visitor }
import ./costs { Costs }
import ./dues { Dues }
import ./pacing { Group, PassedOver }
import ./protocol { LookupId }
import ./schedule { Schedule }

// Batches are planned for the earlier of the two, but meeting the other is still worthwhile.
pub data Deadline { planned: MonotonicTime, actual: MonotonicTime }

pub Deadline is Ordered

// It's in proportion to the time that the request was allowed.
pub fn Deadline.margin(self) -> Duration { @actual - @planned }

// An expected time includes the worker's overrun. A batch that's expected to take this long is
// still in time if it has none, and that's a better chance than staying behind.
pub fn Deadline.most_time_left(self, costs: Costs, now: MonotonicTime) -> Duration {
  @actual - now + costs.overrun
}

// Orders deadlines from the latest to the earliest.
pub data LatestFirst { rank: Duration, deadline: Deadline }

pub LatestFirst is Ordered

pub fn LatestFirst.new(deadline: Deadline) -> LatestFirst {
  LatestFirst { rank: MonotonicTime.distant_future() - deadline.actual, deadline }
}

pub type Queue = waiting | passed_over

pub type Queues {
  pub readonly waiting: Schedule<LookupId, Deadline> = Schedule(),  // by each one's earliest
  pub readonly dues: Dues = Dues(),  // those deadlines, counted
  pub readonly passed_over: Schedule<LookupId, LatestFirst> = Schedule(),  // best chance first
  pub readonly expiring: Schedule<LookupId> = Schedule(),  // the same, the other way round
}
  claim every lookup: LookupId { @expiring.has(lookup) == @passed_over.has(lookup) }

pub fn Queues.new() -> Queues { Queues {} }

pub fn Queues.visit_tables(edit self, edit visitor: Visitor) {
  claim every lookup: LookupId { @has(lookup) == (old self).has(lookup) }

  @waiting.visit_tables(edit visitor)
  @passed_over.visit_tables(edit visitor)
  @expiring.visit_tables(edit visitor)
}

pub fn Queues.has(self, lookup: LookupId) -> Bool {
  @waiting.has(lookup) or @passed_over.has(lookup)
}

// Gives a lookup its places, by its earliest request that's waiting and its latest that was passed
// over.
pub fn Queues.put(edit self, lookup: LookupId, waiting: Deadline?, passed_over: LatestFirst?) {
  claim @has(lookup) == (waiting is not none or passed_over is not none)
  claim every other: LookupId { other == lookup or @has(other) == (old self).has(other) }

  if @waiting.has(lookup) { @dues.remove(@waiting.at(lookup)) }
  if waiting is some(deadline) {
    @waiting.set(lookup, deadline)
    @dues.add(deadline)
  } else {
    @waiting.remove(lookup)
  }

  if passed_over is some(latest) {
    @passed_over.set(lookup, latest)
    @expiring.set(lookup, latest.deadline.actual)
  } else {
    @passed_over.remove(lookup)
    @expiring.remove(lookup)
  }
}

pub fn Queues.remove(edit self, lookup: LookupId) {
  claim not @has(lookup)
  claim every other: LookupId { other == lookup or @has(other) == (old self).has(other) }

  if @waiting.has(lookup) { @dues.remove(@waiting.at(lookup)) }
  @waiting.remove(lookup)
  @passed_over.remove(lookup)
  @expiring.remove(lookup)
}

pub fn Queues.first_in(self, queue: Queue) -> LookupId? {
  match queue {
    :waiting => @waiting.first_key()
    :passed_over => @passed_over.first_key()
  }
}

pub fn Queues.all_waiting(self, now: MonotonicTime) -> Group? {
  first = try @waiting.first_time()
  Group { size: @waiting.size(), time_left: first.planned - now }
}

pub fn Queues.all_passed_over(self, now: MonotonicTime) -> PassedOver? {
  latest = try @passed_over.first_time()
  first_expiry = @expiring.first_time() else panic("a passed-over lookup expires")
  PassedOver {
    size: @passed_over.size(),
    most_time_left: latest.deadline.actual - now,
    least_time_left: first_expiry - now,
  }
}
