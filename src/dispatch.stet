// Carries out the steps that choice.stet picks, for the lookups and workers of one kind.
part of relay

// Call this after any event that adds work, or adds or frees a worker, or takes a free one away.
fn Relay.dispatch(
  edit self,
  kind: Name,
  now: MonotonicTime,
  max_handled: Int = max_handled_by_dispatch,
) {
  claim @has_touched_nobody(old self) and @is_paced(kind) and @stays_paced(old self)
  claim @strands_nothing(old self, kind, now)

  // The timer is due at once, or set for a time when some worker of that kind can still be in time.
  claim if @holds.time_of(kind) is some(until) {
    until == now or any id: ConnectionId {
      @workers.get(id) is some(worker)
        and worker.kind == kind
        and choice.is_worth_waiting_for(worker, @lanes.at(kind).backlog(now), until, now)
    }
  }

  @last_dispatch = now
  var handled = 0
  while @lanes.has(kind) {
    invariant @has_touched_nobody(old self) and @others_stay_paced(old self, kind)

    ids = @crews.get(kind) else break
    backlog = @lanes.at(kind).backlog(now)
    match choice.next_step(Crew { ids, workers: @workers, now }, backlog) {
      :send(id, source) if handled < max_handled => {
        handled += handled_to_send(source, backlog, @workers.at(id).limit)
        @send_batch(kind, id, source, now)
      }
      :send_hurried(id) if handled < max_handled => if @drop_void_hold_end(kind, now) {
        handled += 1
      } else {
        handled += handled_to_send(:waiting, backlog, @workers.at(id).limit)
        @send_batch(kind, id, :waiting, now)
      }
      :pass_over if handled < max_handled => {
        @pass_over(kind)
        handled += 1
      }
      :send(_, _) | :send_hurried(_) | :pass_over | :wait_for_timeouts =>
        return @holds.set(kind, now)
      :wait(until) => return @holds.set(kind, until)
      :idle => break
    }
  }

  @holds.remove(kind)
}

// How many lookups are handled to put a batch together, whether or not it's then sent. All of a
// half are, however few of them fit.
fn handled_to_send(source: Source, backlog: Backlog, limit: Limit) -> Int {
  if source is :half and backlog.half is some(half) { return half.size }
  min((backlog.waiting?.size else 0) + (backlog.passed_over?.size else 0), limit)
}

// Call this when a request ends. It may have been the only reason to wait for a busy worker, so
// that wait is looked at again as soon as a request is hurried.
fn Relay.rethink_wait(edit self, kind: Name) {
  claim identical(self, Relay { ..old self, holds: @holds })
  claim every other: Name {
    (@holds.time_of(other) is none) == ((old @holds).time_of(other) is none)
  }

  hold_end = @lanes.get(kind)?.first_hold_end() else return

  // A time that's long past would put this kind ahead of the others that are due, again and again.
  if @holds.has(kind) {
    @holds.set(kind, min(@holds.at(kind), max(hold_end, @last_dispatch)))
  }
}

// A request that's only open until the relay catches up mustn't end a hold. Returns true if the
// first to be hurried was one of those.
fn Relay.drop_void_hold_end(edit self, kind: Name, now: MonotonicTime) -> Bool {
  claim @has_touched_nobody(old self) and @others_stay_paced(old self, kind)
  claim @strands_nothing(old self, kind, now) and identical(@workers, old @workers)

  (lookup, request) = @lanes.at(kind).first_hurried()
  is_void = @leaving.has(request.caller) or @deadlines.is_due(request, now)
  if is_void { @lanes.at_to_edit(kind).remove_hold_end(lookup, request) }
  is_void
}

fn Relay.pass_over(edit self, kind: Name) {
  claim @has_touched_nobody(old self) and @others_stay_paced(old self, kind)
  claim every now: MonotonicTime { @strands_nothing(old self, kind, now) }

  @lanes.at_to_edit(kind).pass_over()
}

// Sends nothing if the batch has to be planned again.
fn Relay.send_batch(edit self, kind: Name, id: ConnectionId, source: Source, now: MonotonicTime) {
  proved require @workers.get(id) is some(worker) and worker.kind == kind and worker.batch is none
  claim @has_touched_nobody(old self) and @others_stay_paced(old self, kind)
  claim @strands_nothing(old self, kind, now)

  edit lane = @lanes.at_to_edit(kind)
  if source is :half and lane.set_patient_apart(@workers.at(id).costs, now) { return }
  lookups = lane.take_batch(source, @workers.at(id).limit, @workers.at(id).costs, now)
  crew = Crew { ids: @crews.at(kind), workers: @workers, now }
  allowed = vet_batch(lookups, edit @bars, @book, @leaving, crew)
  if allowed != lookups { return lane.put_back(source, allowed) }

  lane.note_sent(lookups)
  @outboxes.post(id, @workers.at_to_edit(id).start(@book.items(lookups), now))
  @batch_deadlines.set(id, now + @worker_timeout)
  @plan_stuck_check(id, now)
  prove not @workers.at(id).is_stuck(now) and every lookup in lookups { @owes(id, kind, lookup) }
  prove every lookup: LookupId {
    if (old self).is_pending(kind, lookup) { @is_pending(kind, lookup) or lookups.has(lookup) }
  }

  prove every lookup: LookupId {
    if (old self).bars.has(lookup) { @bars.has(lookup) }
  }

  prove every other: ConnectionId {
    other == id or identical(@workers.get(other), (old @workers).get(other))
  }
}

// Returns those of the lookups that may be sent. It bars any that are in two stuck batches, and
// drops any that only callers who have left are waiting for.
fn vet_batch(
  lookups: [LookupId],
  edit bars: Bars,
  book: Book,
  leaving: Table<ConnectionId, ()>,
  crew: Crew,
) -> List<LookupId> {
  claim has_only_added_true_bars(bars, old bars, book, crew.workers)
  claim every lookup in lookups {
    result.has(lookup) or bars.has(lookup) or is_left_by_all(lookup, book, leaving)
  }

  wanted = lookups.filter(lookup => not is_abandoned(lookup, book, leaving))
  bar_twice_stuck(wanted, edit bars, book, crew)
}

fn is_abandoned(lookup: LookupId, book: Book, leaving: Table<ConnectionId, ()>) -> Bool {
  claim if result { is_left_by_all(lookup, book, leaving) }

  leaving.size() > 0 and book.requests_for(lookup).all(request => leaving.has(request.caller))
}
