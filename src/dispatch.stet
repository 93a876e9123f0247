// Carries out pacing's decisions for the lookups and workers of one kind.
part of relay

// What to do next for one kind, and which worker gets the batch.
type Step =
  | send(ConnectionId, Source)
  | send_hurried(ConnectionId)
  | pass_over
  | wait(until: MonotonicTime)
  | wait_for_timeouts
  | rest

// Call this after any event that adds work, or adds or frees a worker, or takes a free one away.
fn Relay.dispatch(
  edit self,
  kind: Name,
  now: MonotonicTime,
  max_handled: Int = max_handled_by_dispatch,
) {
  claim @has_touched_nobody(old self) and @is_paced(kind) and @stays_paced(old self)
  claim @strands_nothing(old self, kind, now)

  // The timer is due at once, or set for a time when some worker of that kind can still be in time.
  claim if @holds.time_of(kind) is some(until) {
    until == now or any id: ConnectionId {
      @workers.get(id) is some(worker)
        and worker.kind == kind
        and is_worth_waiting_for(worker, @lanes.at(kind).backlog(now), until, now)
    }
  }

  @last_dispatch = now
  var handled = 0
  while @lanes.has(kind) {
    invariant @has_touched_nobody(old self) and @others_stay_paced(old self, kind)

    crew = @crews.get(kind) else break
    backlog = @lanes.at(kind).backlog(now)
    match next_step(crew, @workers, backlog, now) {
      :send(id, source) if handled < max_handled => {
        handled += handled_to_send(source, backlog, @workers.at(id).limit)
        @send_batch(kind, id, source, now)
      }
      :send_hurried(id) if handled < max_handled => if @drop_void_hold_end(kind, now) {
        handled += 1
      } else {
        handled += handled_to_send(:waiting, backlog, @workers.at(id).limit)
        @send_batch(kind, id, :waiting, now)
      }
      :pass_over if handled < max_handled => {
        @pass_over(kind)
        handled += 1
      }
      :send(_, _) | :send_hurried(_) | :pass_over | :wait_for_timeouts =>
        return @holds.set(kind, now)
      :wait(until) => return @holds.set(kind, until)
      :rest => break
    }
  }

  @holds.remove(kind)
}

// How many lookups are handled to put a batch together, whether or not it's then sent. All of a
// half are, however few of them fit.
fn handled_to_send(source: Source, backlog: Backlog, limit: Limit) -> Int {
  if source is :half and backlog.half is some(half) { return half.size }
  min((backlog.waiting?.size else 0) + (backlog.passed_over?.size else 0), limit)
}

// Call this when a request ends. It may have been the only reason to wait for a busy worker, so
// that wait is looked at again as soon as a request is hurried.
fn Relay.rethink_wait(edit self, kind: Name) {
  claim identical(self, Relay { ..old self, holds: @holds })
  claim every other: Name {
    (@holds.time_of(other) is none) == ((old @holds).time_of(other) is none)
  }

  hold_end = @lanes.get(kind)?.first_hold_end() else return

  // A time that's long past would put this kind ahead of the others that are due, again and again.
  if @holds.has(kind) {
    @holds.set(kind, min(@holds.at(kind), max(hold_end, @last_dispatch)))
  }
}

// A request that's only open until the relay catches up mustn't end a hold. Returns true if the
// first to be hurried was one of those.
fn Relay.drop_void_hold_end(edit self, kind: Name, now: MonotonicTime) -> Bool {
  claim @has_touched_nobody(old self) and @others_stay_paced(old self, kind)
  claim @strands_nothing(old self, kind, now) and identical(@workers, old @workers)

  (lookup, request) = @lanes.at(kind).first_hurried()
  is_void = @leaving.has(request.caller) or @deadlines.is_due(request, now)
  if is_void { @lanes.at_to_edit(kind).remove_hold_end(lookup, request) }
  is_void
}

fn Relay.pass_over(edit self, kind: Name) {
  claim @has_touched_nobody(old self) and @others_stay_paced(old self, kind)
  claim every now: MonotonicTime { @strands_nothing(old self, kind, now) }

  @lanes.at_to_edit(kind).pass_over()
}

// Sends nothing if the batch has to be planned again.
fn Relay.send_batch(edit self, kind: Name, id: ConnectionId, source: Source, now: MonotonicTime) {
  proved require @workers.get(id) is some(worker) and worker.kind == kind and worker.batch is none
  claim @has_touched_nobody(old self) and @others_stay_paced(old self, kind)
  claim @strands_nothing(old self, kind, now)

  edit lane = @lanes.at_to_edit(kind)
  if source is :half and lane.set_patient_apart(@workers.at(id).costs, now) { return }
  lookups = lane.take_batch(source, @workers.at(id).limit, @workers.at(id).costs, now)
  stuck = stuck_workers(@crews.at(kind), @workers, now)
  if not vet_batch(lookups, source, edit lane, edit @bars, @book, @leaving, stuck, @workers) {
    return
  }

  lane.note_sent(lookups)
  @outboxes.post(id, @workers.at_to_edit(id).start(@book.items(lookups), now))
  @batch_deadlines.set(id, now + @worker_timeout)
  @plan_stuck_check(id, now)
  prove not @workers.at(id).is_stuck(now) and every lookup in lookups { @owes(id, kind, lookup) }
  prove every lookup: LookupId {
    if (old self).is_pending(kind, lookup) { @is_pending(kind, lookup) or lookups.has(lookup) }
  }

  prove every lookup: LookupId {
    if (old self).bars.has(lookup) { @bars.has(lookup) }
  }

  prove every other: ConnectionId {
    other == id or identical(@workers.get(other), (old @workers).get(other))
  }
}

// Returns true if all of the lookups may be sent. Otherwise it puts them back in line, apart from
// those that are barred, and those that only callers who have left are waiting for.
fn vet_batch(
  lookups: [LookupId],
  source: Source,
  edit lane: Lane,
  edit bars: Bars,
  book: Book,
  leaving: Table<ConnectionId, ()>,
  stuck: [ConnectionId],
  workers: Table<ConnectionId, Worker>,
) -> Bool {
  claim lane.has_kept(old lane, []) and has_only_added_true_bars(bars, old bars, book, workers)
  claim result or every lookup: LookupId {
    if lookups.has(lookup) and lane.has(lookup) {
      lane.is_pending(lookup) or bars.has(lookup) or is_left_by_all(lookup, book, leaving)
    }
  }

  wanted = lookups.filter(lookup => not is_abandoned(lookup, book, leaving))
  allowed = without_barred(wanted, edit bars, book, stuck, workers)
  if allowed == lookups { return true }
  lane.put_back(source, allowed)
  false
}

fn is_abandoned(lookup: LookupId, book: Book, leaving: Table<ConnectionId, ()>) -> Bool {
  claim if result { is_left_by_all(lookup, book, leaving) }

  leaving.size() > 0 and book.requests_for(lookup).all(request => leaving.has(request.caller))
}

fn next_step(
  crew: [ConnectionId],
  workers: Table<ConnectionId, Worker>,
  backlog: Backlog,
  now: MonotonicTime,
) -> Step {
  claim if result is :send(id, _) | :send_hurried(id) { crew.has(id) and is_free(workers, id) }

  // A worker is only left without a batch or a timer if there's nothing to send.
  claim if result is :rest {
    backlog.is_empty() or every id in crew { not is_free(workers, id) }
  }

  // A deadline is only passed over if every free worker would miss it, even in a batch without
  // those that have time to spare.
  claim if result is :pass_over {
    backlog.waiting is some(waiting) and every id in crew {
      if is_free(workers, id) {
        workers.at(id).costs.expected_time(min(waiting.size, workers.at(id).limit))
            > waiting.time_left
          and not pacing.can_cut_short(backlog, workers.at(id).limit, workers.at(id).costs)
      }
    }
  }

  // A wait is always for some worker that can still be in time after it.
  claim if result is :wait(until) {
    any id in crew {
      workers.get(id) is some(worker) and is_worth_waiting_for(worker, backlog, until, now)
    }
  }

  // A hurried request only waits beside free workers if they'd all be too slow for what's waiting.
  claim if result is :wait(until) and until - now > backlog.hold_left {
    every id in crew {
      if is_free(workers, id) and backlog.waiting is some(waiting) {
        workers.at(id).costs.expected_time(min(waiting.size, workers.at(id).limit))
          > waiting.time_left
      }
    }
  }

  claim if result is :send_hurried(_) { backlog.hold_left <= 0s }

  // Timeouts are only waited for if some are overdue, and nobody is hurried.
  claim if result is :wait_for_timeouts {
    backlog.passed_over is some(passed_over)
      and passed_over.least_time_left < 0s
      and backlog.hold_left > 0s
  }

  // No half is held, and nor is a passed-over request that a free worker has time for.
  claim if result is :wait(_) | :wait_for_timeouts {
    backlog.half is none and every id in crew {
      if is_free(workers, id) and backlog.passed_over is some(passed_over) {
        workers.at(id).costs.expected_time(1) > passed_over.most_time_left
      }
    }
  }

  // Passed-over requests only go ahead of those that are waiting if they're all due first, if none
  // of those is pressing, or if their worker has time for both batches.
  claim if result is :send(id, :passed_over | :hopeless(_)) and backlog.waiting is some(waiting) {
    workers.get(id) is some(worker)
      and backlog.passed_over is some(passed_over)
      and (passed_over.most_time_left + worker.costs.overrun <= waiting.time_left
        or pacing.pressing_count(backlog, worker.limit, worker.costs) == 0
        or worker.costs.cautious_time(min(passed_over.size, worker.limit))
            + worker.costs.cautious_time(min(waiting.size, worker.limit))
          <= waiting.time_left)
  }

  free = crew.filter(id => is_free(workers, id))
  id = free.min_by(id => pacing.rank(backlog, workers.at(id).limit, workers.at(id).costs))
    else return :rest

  match pacing.next_move(backlog, workers.at(id).limit, workers.at(id).costs) {
    :send_waiting => :send(id, :waiting)
    :send_hurried => :send_hurried(id)
    :send_half => :send(id, :half)
    :send_passed_over => {
      passed_over = backlog.passed_over else panic("nothing was passed over")
      if pacing.can_save_passed_over(backlog, workers.at(id).costs) {
        return :send(id, :passed_over)
      }

      // That worker may have been chosen for what's waiting, and be too slow for these.
      rescuer = find_rescuer(free, workers, backlog)
      if rescuer is some(other)
          and pacing.passed_over_batch_spares_waiting(backlog, workers.at(other).costs) {
        return :send(other, :passed_over)
      }

      // Some have already run out, and only their `timeout` is still to be sent.
      if passed_over.least_time_left < 0s {
        if rescuer is not none { return :send(id, :waiting) }
        return if backlog.hold_left > 0s { :wait_for_timeouts } else { :send_hurried(id) }
      }

      // The one that was chosen may be quicker than it seems, so it's tried. But once it's known to
      // be slow, it doesn't get any that a busy one could save.
      if not workers.at(id).costs.is_timed_twice() { return :send(id, :passed_over) }
      rescue =
        find_busy_rescuer(crew, workers, passed_over, now) else return :send(id, :passed_over)
      if now + passed_over.least_time_left < rescue.done_at {
        return :send(id, :hopeless(rescue.done_at))
      }

      if backlog.waiting is none { :wait(rescue.overdue_at) } else { :send(id, :waiting) }
    }
    :pass_over => {
      // That worker may have been chosen for a half, while another has time for what's waiting.
      if backlog.half is not none
          and free.any(other => can_serve_waiting(workers.at(other), backlog)) {
        return :send(id, :half)
      }

      // A free worker that's too slow mustn't take work that a quicker one could soon do. But that
      // one is only counted on for what's waiting, so nothing else may be kept back for it.
      time = relief_time(crew, workers, backlog, now)
        else return cut_short_or_pass_over(free, workers, backlog)
      if backlog.half is not none { return :send(id, :half) }
      rescuer = find_rescuer(free, workers, backlog) else return :wait(time)
      is_harmless = pacing.passed_over_batch_spares_waiting(backlog, workers.at(rescuer).costs)
      if is_harmless {
        :send(rescuer, :passed_over)
      } else {
        cut_short_or_pass_over(free, workers, backlog)
      }
    }
    :hold(delay) => :wait(now + delay)
    :rest => :rest
  }
}

// No free worker has time for a batch of all that's waiting. But if some of that has time to spare,
// one may be in time without it.
fn cut_short_or_pass_over(
  free: [ConnectionId],
  workers: Table<ConnectionId, Worker>,
  backlog: Backlog,
) -> Step {
  waiting = backlog.waiting else return :pass_over
  id = free.first_where(
    id => pacing.can_cut_short(backlog, workers.at(id).limit, workers.at(id).costs)
  ) else return :pass_over
  is_half_first = backlog.half is some(half) and half.time_left <= waiting.time_left
  :send(id, if is_half_first { :half } else { :waiting })
}

fn is_free(workers: Table<ConnectionId, Worker>, id: ConnectionId) -> Bool {
  workers.get(id) is some(worker) and worker.batch is none
}

fn can_serve_waiting(worker: Worker, backlog: Backlog) -> Bool {
  backlog.waiting is some(waiting)
    and worker.costs.expected_time(min(waiting.size, worker.limit)) <= waiting.time_left
}

// After the wait, this worker should be free and can take all that's waiting, in time. If there are
// only passed-over requests, it should be free in time for one of those.
spec fn is_worth_waiting_for(
  worker: Worker,
  backlog: Backlog,
  until: MonotonicTime,
  now: MonotonicTime,
) -> Bool {
  match backlog.waiting {
    some(waiting) => can_wait_for(worker, waiting, until, now)
      and (worker.batch is not none or until - now <= backlog.hold_left)
    none => backlog.passed_over is some(passed_over)
      and worker.expected_free_at() is some(free_at)
      and until == free_at + pacing.timer_margin
      and max(free_at, now) + worker.costs.expected_time(1) <= now + passed_over.most_time_left
  }
}

spec fn can_wait_for(
  worker: Worker,
  waiting: pacing.Group,
  until: MonotonicTime,
  now: MonotonicTime,
) -> Bool {
  waiting.size <= worker.limit and match worker.batch {
    none => until - now + worker.costs.cautious_time(waiting.size + 1) <= waiting.time_left
    some(batch) => until == batch.sent_at + worker.costs.expected_time(batch.items.size)
      and until - now + worker.costs.expected_time(waiting.size) <= waiting.time_left
  }
}

// The quickest of the free workers that could be in time for a request that was passed over.
fn find_rescuer(
  free: [ConnectionId],
  workers: Table<ConnectionId, Worker>,
  backlog: Backlog,
) -> ConnectionId? {
  claim if result is some(id) { free.has(id) }
  claim if result is none and backlog.passed_over is some(passed_over) {
    every id in free {
      workers.at(id).costs.expected_time(1) > passed_over.most_time_left
    }
  }

  id = try free.min_by(id => {
    costs = workers.at(id).costs
    (not pacing.can_save_passed_over(backlog, costs), costs.expected_time(1))
  })

  if pacing.can_save_passed_over(backlog, workers.at(id).costs) { id } else { none }
}

// When a busy worker could have answered one more item, and when to stop counting on it.
data Rescue { done_at: MonotonicTime, overdue_at: MonotonicTime }

// The soonest that a busy worker could answer a passed-over request, if that's in time for any.
fn find_busy_rescuer(
  crew: [ConnectionId],
  workers: Table<ConnectionId, Worker>,
  passed_over: pacing.PassedOver,
  now: MonotonicTime,
) -> Rescue? {
  claim if result is some(rescue) {
    rescue.done_at <= now + passed_over.most_time_left
      and any id in crew { rescue_by(workers.at(id), now) == rescue }
  }

  id = try crew.min_by(
    id => rescue_by(workers.at(id), now)?.done_at else MonotonicTime.distant_future()
  )
  soonest = try rescue_by(workers.at(id), now)
  if soonest.done_at <= now + passed_over.most_time_left { soonest } else { none }
}

// A worker is often a moment later than expected, which is no reason to give up on it.
fn rescue_by(worker: Worker, now: MonotonicTime) -> Rescue? {
  free_at = try worker.expected_free_at()
  overdue_at = free_at + pacing.timer_margin
  if overdue_at <= now { return none }
  Rescue { done_at: max(free_at, now) + worker.costs.expected_time(1), overdue_at }
}

// When a busy worker should be free to take all that's waiting, if there's one that would be in
// time.
fn relief_time(
  crew: [ConnectionId],
  workers: Table<ConnectionId, Worker>,
  backlog: Backlog,
  now: MonotonicTime,
) -> MonotonicTime? {
  claim if result is some(until) {
    backlog.waiting is some(waiting) and any id in crew {
      workers.get(id) is some(worker)
        and worker.batch is not none
        and can_wait_for(worker, waiting, until, now)
    }
  }

  waiting = try backlog.waiting
  var soonest: MonotonicTime? = none
  for id in crew {
    worker = workers.at(id)
    free_at = worker.expected_free_at() else continue
    if pacing.can_relieve(waiting, free_at - now, worker.limit, worker.costs) {
      soonest = min(soonest else free_at, free_at)
    }
  }

  soonest
}
