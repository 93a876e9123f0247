// The words in which the relay's claims are written.
part of relay

// Every reply that has been posted with this request's tag, including any to earlier uses of it.
spec fn Relay.replies_to(self, request: RequestId) -> [Outcome] {
  @outboxes.replies_to(request.caller, request.tag)
}

spec fn Relay.replies_sent_or_owed(self, request: RequestId) -> Int {
  @replies_to(request).size + Int(@book.is_open(request))
}

spec fn Relay.is_tag_in_use(self, request: RequestId) -> Bool {
  @callers.get(request.caller) is some(caller) and caller.open_tags.has(request.tag)
}

// It has had no reply since `before`. If it was open it still is, for the same lookup and deadline.
spec fn Relay.is_untouched(self, before: Relay, request: RequestId) -> Bool {
  @replies_to(request) == before.replies_to(request)
    and @book.has_same(before.book, request)
    and @deadlines.time_of(request) == before.deadlines.time_of(request)
}

// It was open before, and has had this one reply since.
spec fn Relay.has_ended(self, before: Relay, request: RequestId, outcome: Outcome) -> Bool {
  before.book.is_open(request)
    and not @book.is_open(request)
    and @replies_to(request) == before.replies_to(request) + [outcome]
}

// Everyone who was waiting for the lookup has had the outcome, and nobody else has had anything.
spec fn Relay.has_dealt(self, before: Relay, lookup: LookupId, outcome: Outcome) -> Bool {
  every request: RequestId {
    if before.book.lookup_of(request) == lookup {
      @has_ended(before, request, outcome)
    } else {
      @is_untouched(before, request)
    }
  }
}

spec fn Relay.has_touched_nobody(self, before: Relay) -> Bool {
  every request: RequestId { @is_untouched(before, request) }
}

// Nobody has had a reply, and requests have only been closed if their callers had left.
spec fn Relay.has_only_withdrawn(self, before: Relay) -> Bool {
  every request: RequestId {
    @is_untouched(before, request)
      or (before.leaving.has(request.caller)
        and not @book.is_open(request)
        and @replies_to(request) == before.replies_to(request))
  }
}

spec fn Relay.batch_at(self, worker: ConnectionId) -> Batch? {
  if @workers.get(worker) is some(found) { found.batch } else { none }
}

spec fn Relay.limit_of(self, worker: ConnectionId) -> Limit? {
  if @workers.get(worker) is some(found) { found.limit } else { none }
}

spec fn Relay.keeps_limits(self, before: Relay) -> Bool {
  every id: ConnectionId {
    @limit_of(id) is none or @limit_of(id) == before.limit_of(id)
  }
}

spec fn Relay.owes(self, id: ConnectionId, kind: Name, lookup: LookupId) -> Bool {
  @workers.get(id) is some(worker) and worker.kind == kind and worker.owes(lookup)
}

spec fn Relay.is_in_crew(self, kind: Name, id: ConnectionId) -> Bool {
  @crews.get(kind) is some(crew) and crew.has(id)
}

spec fn Relay.is_in_lane(self, kind: Name, lookup: LookupId) -> Bool {
  @lanes.get(kind) is some(lane) and lane.has(lookup)
}

spec fn Relay.is_pending(self, kind: Name, lookup: LookupId) -> Bool {
  @lanes.get(kind) is some(lane) and lane.is_pending(lookup)
}

// Either nobody wants it, or it's still to be sent.
spec fn Relay.needs_no_worker(self, kind: Name, lookup: LookupId) -> Bool {
  not @is_in_lane(kind, lookup) or @is_pending(kind, lookup)
}

spec fn is_left_by_all(lookup: LookupId, book: Book, leaving: Table<ConnectionId, ()>) -> Bool {
  opaque
  every request: RequestId {
    if book.lookup_of(request) == lookup { leaving.has(request.caller) }
  }
}

// Only stuck batches have it, or none at all, though it isn't barred and somebody still wants it.
spec fn Relay.is_stranded(self, kind: Name, lookup: LookupId, now: MonotonicTime) -> Bool {
  not @is_pending(kind, lookup)
    and not @bars.has(lookup)
    and not is_left_by_all(lookup, @book, @leaving)
    and every id: ConnectionId {
      if @owes(id, kind, lookup) { @workers.at(id).is_stuck(now) }
    }
}

spec fn Relay.strands_nothing(self, before: Relay, kind: Name, now: MonotonicTime) -> Bool {
  every lookup: LookupId {
    if @is_stranded(kind, lookup, now) { before.is_stranded(kind, lookup, now) }
  }
}

spec fn has_only_added_true_bars(
  bars: Bars,
  before: Bars,
  book: Book,
  workers: Table<ConnectionId, Worker>,
) -> Bool {
  every lookup: LookupId {
    bars.get(lookup) == before.get(lookup)
      or (bars.get(lookup) is some(bar)
        and book.question_of(lookup) is some(question)
        and bar.is_true_of(question, workers))
  }
}

// No bar relies on an item of this worker's, other than those.
spec fn Relay.bars_rely_only_on(self, id: ConnectionId, items: [LookupId]) -> Bool {
  every lookup: LookupId {
    if @bars.get(lookup) is some(bar) {
      (bar.first.worker != id or items.has(bar.first.item))
        and (bar.second.worker != id or items.has(bar.second.item))
    }
  }
}

// If this kind has both a lookup to send and a free worker, a timer is set to end the wait.
spec fn Relay.is_paced(self, kind: Name) -> Bool {
  @holds.time_of(kind) is not none
    or (every lookup: LookupId { not @is_pending(kind, lookup) })
    or every id: ConnectionId { not (is_free(@workers, id) and @workers.at(id).kind == kind) }
}

spec fn Relay.stays_paced(self, before: Relay) -> Bool {
  every kind: Name {
    if before.is_paced(kind) { @is_paced(kind) }
  }
}

// The same, but for one kind that may now need a dispatch.
spec fn Relay.others_stay_paced(self, before: Relay, changed: Name) -> Bool {
  every kind: Name {
    if before.is_paced(kind) and kind != changed { @is_paced(kind) }
  }
}

// The lookup that a worker has, if it was sent no other with it.
spec fn Relay.lone_item_at(self, worker: ConnectionId) -> LookupId? {
  if @batch_at(worker) is some(batch) and batch.items.size == 1 { batch.items[0] } else { none }
}

// This worker isn't timed, and another of its kind is.
spec fn Relay.is_untimed_beside_timed(self, id: ConnectionId) -> Bool {
  @workers.get(id) is some(worker) and not worker.costs.is_timed() and any other: ConnectionId {
    @workers.get(other) is some(fellow) and fellow.kind == worker.kind and fellow.costs.is_timed()
  }
}

// The only replies since `before` are failures, and timeouts whose time has come.
spec fn Relay.has_only_given_up(self, before: Relay, now: MonotonicTime) -> Bool {
  every request: RequestId {
    @is_untouched(before, request)
      or @has_ended(before, request, :failed)
      or (@has_ended(before, request, :timeout)
        and before.deadlines.time_of(request) is some(deadline)
        and deadline <= now)
  }
}
