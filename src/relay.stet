// The relay's whole state, and what each event does to it. Nothing here waits or reads a clock.
part dispatch

import shared_state { Table, Visitor }
import ./book { Book, RequestId }
import ./halving
import ./lane { Deadline, Lane }
import ./outboxes { ConnectionId, Outboxes }
import ./pacing { Backlog }
import ./protocol { Ask, Limit, LookupId, Name, Outcome, Violation }
import ./schedule { Schedule }
import ./worker { Worker }

const max_open_requests = 10_000  // for each connection
const max_lone_losses = 3         // how many workers one item may take down by itself

type Caller { open_tags: Table<Name, ()> = Table() }

pub type Relay {
  worker_timeout: Duration,
  pub outboxes: Outboxes = Outboxes(),
  callers: Table<ConnectionId, Caller> = Table(),
  workers: Table<ConnectionId, Worker> = Table(),
  crews: Table<Name, List<ConnectionId>> = Table(),  // the workers of each kind that has any
  book: Book = Book(),
  lanes: Table<Name, Lane> = Table(),  // the lookups of each kind that has any
  deadlines: Schedule<RequestId> = Schedule(),
  batch_deadlines: Schedule<ConnectionId> = Schedule(),  // when to give up on each busy worker
  holds: Schedule<Name> = Schedule(),  // when each kind has to stop waiting for a fuller batch
}

pub fn Relay.new(worker_timeout: Duration) -> Relay { Relay { worker_timeout } }

pub fn Relay.visit_tables(edit self, edit visitor: Visitor) {
  @outboxes.visit_tables(edit visitor)
  @callers.visit_with_rows(edit visitor, Caller.visit_tables)
  @workers.visit(edit visitor)
  @crews.visit(edit visitor)
  @book.visit_tables(edit visitor)
  @lanes.visit_with_rows(edit visitor, Lane.visit_tables)
  @deadlines.visit_tables(edit visitor)
  @batch_deadlines.visit_tables(edit visitor)
  @holds.visit_tables(edit visitor)
}

fn Caller.visit_tables(edit self, edit visitor: Visitor) { @open_tags.visit(edit visitor) }

pub fn Relay.add_caller(edit self) -> ConnectionId {
  id = @outboxes.open()
  @callers.put(id, Caller {})
  id
}

// It's safe to call this twice, as a cleanup may.
pub fn Relay.remove_caller(edit self, caller: ConnectionId) {
  tags = @callers.get(caller)?.open_tags.keys() else return
  for tag in tags { @forget(RequestId { caller, tag }) }
  @callers.remove(caller)
  @outboxes.close(caller)
}

pub fn Relay.open_request_count(self) -> Size { @deadlines.size() }

pub fn Relay.ask(edit self, caller: ConnectionId, ask: Ask, has_memory: Bool, now: MonotonicTime) {
  edit open_tags = @callers.at_to_edit(caller).open_tags
  if open_tags.has(ask.tag) { fail Violation.tag_in_use }
  if open_tags.size() >= max_open_requests or not has_memory {
    return @outboxes.post(caller, :reply(ask.tag, :busy))
  }

  open_tags.put(ask.tag, ())
  request = RequestId { caller, tag: ask.tag }
  @deadlines.set(request, now + ask.time_allowed)
  lookup = @book.open(request, ask.question)
  deadline = Deadline {
    planned: now + pacing.time_to_plan_for(ask.time_allowed),
    actual: now + ask.time_allowed,
  }

  @lanes.get_or_insert(ask.question.kind, Lane()).add_request(lookup, request, deadline)
  @dispatch(ask.question.kind, now)
}

// If the request isn't open, its reply may already be on the way, so there's no second one.
pub fn Relay.cancel(edit self, caller: ConnectionId, tag: Name) {
  request = RequestId { caller, tag }
  if @book.is_open(request) { @finish(request, :canceled) }
}

pub fn Relay.send_stats(edit self, caller: ConnectionId, kind: Name) {
  workers = @crews.get(kind)?.map(id => @workers.at(id).stats()) else []
  @outboxes.post(caller, :stats(workers))
}

pub fn Relay.add_worker(
  edit self,
  name: Str,
  kind: Name,
  limit: Limit,
  now: MonotonicTime,
) -> ConnectionId {
  id = @outboxes.open()
  @workers.put(id, Worker(name, kind, limit))
  @crews.get_or_insert(kind, []).push(id)
  @dispatch(kind, now)
  id
}

// It's safe to call this twice, as a cleanup may.
pub fn Relay.remove_worker(edit self, id: ConnectionId, now: MonotonicTime) {
  if @workers.has(id) { @retire_worker(id, now) }
  @outboxes.close(id)
}

// Stops using a worker. An item may be what made it crash or hang, so its batch is halved as if it
// had been rejected. But only a worker can say that an item is invalid.
fn Relay.retire_worker(edit self, id: ConnectionId, now: MonotonicTime) {
  worker = copy @workers.at(id)
  @workers.remove(id)
  @batch_deadlines.remove(id)
  edit crew = @crews.at_to_edit(worker.kind)
  crew.retain(member => member != id)
  if crew.is_empty() { @crews.remove(worker.kind) }

  if worker.batch is some(batch) {
    match halving.judge(batch) {
      :blame(item) => @retry_or_give_up(worker.kind, item)
      :split(first, second) => @retry_apart(worker.kind, [first, second])
    }
  }

  @dispatch(worker.kind, now)
}

fn Relay.retry_or_give_up(edit self, kind: Name, item: LookupId) {
  if not @book.has_lookup(item) { return }
  losses = @lanes.at_to_edit(kind).count_lone_loss(item)
  if losses < max_lone_losses { @retry_apart(kind, [[item]]) } else { @deal(item, :failed) }
}

pub fn Relay.answer(edit self, id: ConnectionId, item: LookupId, text: Str, now: MonotonicTime) {
  edit worker = @workers.get_to_edit(id) else fail Violation.too_slow
  if not worker.accept_answer(item, now) { fail Violation.unknown_item }
  kind = copy worker.kind
  is_done = worker.batch is none
  @deal(item, :ok(Frozen.of(text)))
  if is_done {
    @batch_deadlines.remove(id)
    @dispatch(kind, now)
  }
}

pub fn Relay.reject(edit self, id: ConnectionId, number: Int, reason: Str, now: MonotonicTime) {
  edit worker = @workers.get_to_edit(id) else fail Violation.too_slow
  batch = worker.accept_rejection(number) else fail Violation.unknown_batch
  kind = copy worker.kind
  @batch_deadlines.remove(id)
  match halving.judge(batch) {
    :blame(item) => @deal(item, :invalid(Frozen.of(reason)))
    :split(first, second) => @retry_apart(kind, [first, second])
  }

  @dispatch(kind, now)
}

fn Relay.retry_apart(edit self, kind: Name, halves: [List<LookupId>]) {
  edit lane = @lanes.get_to_edit(kind) else return  // With no lane, nobody wants them any more.
  for half in halves { lane.add_half(half) }
}

// Returns when `run_timers` will next have something to do.
pub fn Relay.next_timer(self) -> MonotonicTime? {
  times = [@deadlines.first_time(), @batch_deadlines.first_time(), @holds.first_time()]
  times.filter_map(time => time).min()
}

pub fn Relay.run_timers(edit self, now: MonotonicTime) {
  while @deadlines.pop_due(now) is some(request) { @finish(request, :timeout) }
  while @batch_deadlines.pop_due(now) is some(worker) {
    @outboxes.post(worker, :error(:too_slow))
    @retire_worker(worker, now)
  }

  while @holds.pop_due(now) is some(kind) { @dispatch(kind, now) }
}

// Sends a lookup's outcome to everyone who is still waiting for it.
fn Relay.deal(edit self, lookup: LookupId, outcome: Outcome) {
  for request in @book.requests_for(lookup) { @finish(request, outcome) }
}

// Every reply to an open request goes through here, and closes it, so none gets two.
fn Relay.finish(edit self, request: RequestId, outcome: Outcome) {
  @forget(request)
  @outboxes.post(request.caller, :reply(request.tag, outcome))
}

fn Relay.forget(edit self, request: RequestId) {
  @callers.at_to_edit(request.caller).open_tags.remove(request.tag)
  @deadlines.remove(request)
  lookup = @book.close(request)
  edit lane = @lanes.at_to_edit(lookup.question.kind)
  if @book.has_lookup(lookup.id) {
    lane.remove_request(lookup.id, request)
  } else {
    lane.remove_lookup(lookup.id)
    if lane.is_empty() { @lanes.remove(lookup.question.kind) }
  }
}
