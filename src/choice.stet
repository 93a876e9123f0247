// Chooses the next step for one kind: which worker gets which batch, or what to wait for.
import ./crew { Crew, is_free }
import ./lane { Source }
import ./outboxes { ConnectionId }
import ./pacing { Backlog, Group, PassedOver, would_miss }
import ./worker { Worker }

pub type Step =
  | send(ConnectionId, Source)
  | send_hurried(ConnectionId)
  | pass_over
  | wait(until: MonotonicTime)
  | wait_for_timeouts
  | idle

// Pacing ranks the free workers, and says what the backlog needs by the best one's costs. That
// settles the step, unless it needs a rescue or relief, which take the whole crew to decide.
pub fn next_step(crew: Crew, backlog: Backlog) -> Step {
  claim if result is :send(id, _) | :send_hurried(id) {
    crew.ids.has(id) and is_free(crew.workers, id)
  }

  claim if result is :send_hurried(_) { backlog.hold_left <= 0s }
  claim if result is :send(id, :passed_over | :hopeless(_)) and backlog.waiting is not none {
    crew.workers.get(id) is some(worker) and may_put_passed_over_first(worker, backlog)
  }

  // A worker is only left without a batch or a timer if there's nothing to send.
  claim if result is :idle {
    backlog.is_empty() or every id in crew.ids { not is_free(crew.workers, id) }
  }

  // A deadline is only passed over if every free worker would miss it, even in a batch without
  // those that have time to spare.
  claim if result is :pass_over {
    backlog.waiting is some(waiting)
      and all_free_would_miss(crew, waiting)
      and every id in crew.ids {
        if is_free(crew.workers, id) {
          not pacing.can_cut_short(backlog, crew.at(id).limit, crew.at(id).costs)
        }
      }
  }

  // A wait is always for some worker that can still be in time after it.
  claim if result is :wait(until) {
    any id in crew.ids {
      crew.workers.get(id) is some(worker)
        and is_worth_waiting_for(worker, backlog, until, crew.now)
    }
  }

  // A hurried request only waits beside free workers if they'd all be too slow for what's waiting.
  claim if result is :wait(until) and until - crew.now > backlog.hold_left {
    if backlog.waiting is some(waiting) { all_free_would_miss(crew, waiting) }
  }

  // Timeouts are only waited for if some are overdue, and nobody is hurried.
  claim if result is :wait_for_timeouts {
    backlog.passed_over is some(passed_over)
      and passed_over.least_time_left < 0s
      and backlog.hold_left > 0s
  }

  claim if result is :wait(_) | :wait_for_timeouts { may_stand_free(crew, backlog) }

  free = crew.free()
  best =
    free.min_by(id => pacing.rank(backlog, crew.at(id).limit, crew.at(id).costs)) else return :idle

  match pacing.next_need(backlog, crew.at(best).limit, crew.at(best).costs) {
    :nothing => :idle
    :waiting_batch => :send(best, :waiting)
    :hurried_batch => :send_hurried(best)
    :half => :send(best, :half)
    :hold(delay) => :wait(crew.now + delay)
    :rescue => choose_rescue(crew, free, best, backlog)
    :relief => choose_relief(crew, free, best, backlog)
  }
}

// The passed-over may go next. They get a free worker that has time for them, or are left to a busy
// one that has, or else are tried on the best free one.
fn choose_rescue(crew: Crew, free: [ConnectionId], best: ConnectionId, backlog: Backlog) -> Step {
  passed_over = backlog.passed_over else panic("nothing was passed over")
  if pacing.can_save_passed_over(backlog, crew.at(best).costs) { return :send(best, :passed_over) }

  // The best was ranked for what's waiting, so another may be quicker for these.
  rescuer = find_free_rescuer(crew, free, backlog)
  if rescuer is some(id) and pacing.passed_over_batch_spares_waiting(backlog, crew.at(id).costs) {
    return :send(id, :passed_over)
  }

  // Some have already run out, and only their `timeout` is still to be sent.
  if passed_over.least_time_left < 0s {
    if rescuer is not none { return :send(best, :waiting) }
    return if backlog.hold_left > 0s { :wait_for_timeouts } else { :send_hurried(best) }
  }

  // The best may be quicker than it seems, so it's tried. But once it has been timed twice, it
  // doesn't get any that a busy one could save.
  if not crew.at(best).costs.is_timed_twice() { return :send(best, :passed_over) }
  rescue = find_busy_rescue(crew, passed_over) else return :send(best, :passed_over)
  has_hopeless = crew.now + passed_over.least_time_left < rescue.done_at
  if has_hopeless { return :send(best, :hopeless(rescue.done_at)) }
  if backlog.waiting is none { :wait(rescue.overdue_at) } else { :send(best, :waiting) }
}

// The best free worker is too slow for what's waiting. That's left to a quicker one if there is
// one, free or busy, and otherwise its batch is cut short or its earliest deadline is passed over.
fn choose_relief(crew: Crew, free: [ConnectionId], best: ConnectionId, backlog: Backlog) -> Step {
  // The best was ranked for a half if there is one, so another may have time for what's waiting.
  if backlog.half is not none
      and free.any(id => pacing.can_serve_waiting(backlog, crew.at(id).limit, crew.at(id).costs)) {
    return :send(best, :half)
  }

  // A busy worker is only counted on for what's waiting, so nothing else may be kept back for it.
  time = relief_time(crew, backlog) else return cut_short_or_pass_over(crew, free, backlog)
  if backlog.half is not none { return :send(best, :half) }
  rescuer = find_free_rescuer(crew, free, backlog) else return :wait(time)
  if pacing.passed_over_batch_spares_waiting(backlog, crew.at(rescuer).costs) {
    :send(rescuer, :passed_over)
  } else {
    cut_short_or_pass_over(crew, free, backlog)
  }
}

// No free worker has time for a batch of all that's waiting. But if some of that has time to spare,
// one may be in time without it.
fn cut_short_or_pass_over(crew: Crew, free: [ConnectionId], backlog: Backlog) -> Step {
  waiting = backlog.waiting else return :pass_over
  id = free.first_where(id => pacing.can_cut_short(backlog, crew.at(id).limit, crew.at(id).costs))
    else return :pass_over
  is_half_first = backlog.half is some(half) and half.time_left <= waiting.time_left
  :send(id, if is_half_first { :half } else { :waiting })
}

// The quickest of the free workers that could be in time for a request that was passed over.
fn find_free_rescuer(crew: Crew, free: [ConnectionId], backlog: Backlog) -> ConnectionId? {
  claim if result is some(id) { free.has(id) }
  claim if result is none and backlog.passed_over is some(passed_over) {
    every id in free {
      crew.at(id).costs.expected_time(1) > passed_over.most_time_left
    }
  }

  id = try free.min_by(id => {
    costs = crew.at(id).costs
    (not pacing.can_save_passed_over(backlog, costs), costs.expected_time(1))
  })

  if pacing.can_save_passed_over(backlog, crew.at(id).costs) { id } else { none }
}

// When a busy worker could have answered one more item, and when to stop counting on it.
data Rescue { done_at: MonotonicTime, overdue_at: MonotonicTime }

// The soonest that a busy worker could answer a passed-over request, if that's in time for any.
fn find_busy_rescue(crew: Crew, passed_over: PassedOver) -> Rescue? {
  claim if result is some(rescue) {
    rescue.done_at <= crew.now + passed_over.most_time_left
      and any id in crew.ids { rescue_by(crew.at(id), crew.now) == rescue }
  }

  id = try crew.ids.min_by(
    id => rescue_by(crew.at(id), crew.now)?.done_at else MonotonicTime.distant_future()
  )
  soonest = try rescue_by(crew.at(id), crew.now)
  if soonest.done_at <= crew.now + passed_over.most_time_left { soonest } else { none }
}

// A worker is often a moment later than expected, which is no reason to give up on it.
fn rescue_by(worker: Worker, now: MonotonicTime) -> Rescue? {
  free_at = try worker.expected_free_at()
  overdue_at = free_at + pacing.timer_margin
  if overdue_at <= now { return none }
  Rescue { done_at: max(free_at, now) + worker.costs.expected_time(1), overdue_at }
}

// When a busy worker should be free to take all that's waiting, if there's one that would be in
// time.
fn relief_time(crew: Crew, backlog: Backlog) -> MonotonicTime? {
  claim if result is some(until) {
    backlog.waiting is some(waiting) and any id in crew.ids {
      crew.workers.get(id) is some(worker)
        and worker.batch is not none
        and can_wait_for(worker, waiting, until, crew.now)
    }
  }

  waiting = try backlog.waiting
  var soonest: MonotonicTime? = none
  for id in crew.ids {
    worker = crew.at(id)
    free_at = worker.expected_free_at() else continue
    if pacing.can_relieve(waiting, free_at - crew.now, worker.limit, worker.costs) {
      soonest = min(soonest else free_at, free_at)
    }
  }

  soonest
}

spec fn all_free_would_miss(crew: Crew, waiting: Group) -> Bool {
  every id in crew.ids {
    if is_free(crew.workers, id) { would_miss(waiting, crew.at(id).limit, crew.at(id).costs) }
  }
}

// There's no half, and no free worker has time for a passed-over request.
spec fn may_stand_free(crew: Crew, backlog: Backlog) -> Bool {
  backlog.half is none and every id in crew.ids {
    if is_free(crew.workers, id) and backlog.passed_over is some(passed_over) {
      crew.at(id).costs.expected_time(1) > passed_over.most_time_left
    }
  }
}

// Passed-over requests only go ahead of those that are waiting if they're all due first, if none of
// those is pressing, or if their worker has time for both batches.
spec fn may_put_passed_over_first(worker: Worker, backlog: Backlog) -> Bool {
  backlog.waiting is some(waiting)
    and backlog.passed_over is some(passed_over)
    and (passed_over.most_time_left + worker.costs.overrun <= waiting.time_left
      or pacing.pressing_count(backlog, worker.limit, worker.costs) == 0
      or worker.costs.cautious_time(min(passed_over.size, worker.limit))
          + worker.costs.cautious_time(min(waiting.size, worker.limit))
        <= waiting.time_left)
}

// After the wait, this worker should be free and can take all that's waiting, in time. If there are
// only passed-over requests, it should be free in time for one of those.
pub spec fn is_worth_waiting_for(
  worker: Worker,
  backlog: Backlog,
  until: MonotonicTime,
  now: MonotonicTime,
) -> Bool {
  match backlog.waiting {
    some(waiting) => can_wait_for(worker, waiting, until, now)
      and (worker.batch is not none or until - now <= backlog.hold_left)
    none => backlog.passed_over is some(passed_over)
      and worker.expected_free_at() is some(free_at)
      and until == free_at + pacing.timer_margin
      and max(free_at, now) + worker.costs.expected_time(1) <= now + passed_over.most_time_left
  }
}

spec fn can_wait_for(
  worker: Worker,
  waiting: Group,
  until: MonotonicTime,
  now: MonotonicTime,
) -> Bool {
  waiting.size <= worker.limit and match worker.batch {
    none => until - now + worker.costs.cautious_time(waiting.size + 1) <= waiting.time_left
    some(batch) => until == batch.sent_at + worker.costs.expected_time(batch.items.size)
      and until - now + worker.costs.expected_time(waiting.size) <= waiting.time_left
  }
}
