// The relay's whole state, and what each event does to it. Nothing here waits or reads a clock.
part dispatch, rules, stuck

import shared_state { Table, Visitor }
import ./bars { Bar, Bars, Debt }
import ./book { Book, RequestId }
import ./choice
import ./crew { Crew, is_free }
import ./deadlines { Deadlines }
import ./halving
import ./lane { Lane, Source }
import ./outboxes { ConnectionId, Outboxes }
import ./pacing { Backlog }
import ./protocol {
  Ask, Limit, LookupId, max_open_requests, Message, Name, Outcome, Question, Violation,
}
import ./queues { Deadline }
import ./schedule { Schedule }
import ./stuck_checks { StuckChecks }
import ./worker { Batch, Worker }

// Nobody else is served during an event, so one only does a few milliseconds of a backlog's work,
// and the timers carry on with what's left.
const max_timeouts = 100
const max_withdrawn = 100

// A dispatch stops once it has handled this many lookups, by passing them over or by putting
// batches together. That's more than the others, since a free worker is waiting.
const max_handled_by_dispatch = 500

// Many connections may ask or hurry at once, so each does less. Passing over still outpaces them.
const max_handled_for_caller = 20

const max_lone_losses = 3  // how many workers one item may take down by itself

type Caller { open_tags: Table<Name, ()> = Table() }

pub type Relay {
  worker_timeout: Duration,
  pub readonly outboxes: Outboxes = Outboxes(),
  callers: Table<ConnectionId, Caller> = Table(),
  leaving: Table<ConnectionId, ()> = Table(),  // callers that have left, until they're cleared away
  workers: Table<ConnectionId, Worker> = Table(),
  crews: Table<Name, List<ConnectionId>> = Table(),  // the workers of each kind that has any
  book: Book = Book(),
  lanes: Table<Name, Lane> = Table(),  // the lookups of each kind that has any
  bars: Bars = Bars(),
  deadlines: Deadlines = Deadlines(),
  batch_deadlines: Schedule<ConnectionId> = Schedule(),  // when to give up on each busy worker
  stuck_checks: StuckChecks = StuckChecks(),
  holds: Schedule<Name> = Schedule(),  // when each kind has to stop waiting for a fuller batch
  last_dispatch: MonotonicTime = MonotonicTime.distant_past(),
}
  // An open request has a deadline. Until its caller leaves, it keeps its tag from being used
  // again.
  claim every request: RequestId {
    (@deadlines.time_of(request) is not none) == @book.is_open(request)
      and @is_tag_in_use(request) == (@book.is_open(request) and not @leaving.has(request.caller))
  }

  // A lookup is always queued, in a half, barred, or owed by a worker of its kind, unless all who
  // want it have left.
  claim every lookup: LookupId {
    if @book.question_of(lookup) is some(question) {
      @is_pending(question.kind, lookup)
        or @bars.has(lookup)
        or is_left_by_all(lookup, @book, @leaving)
        or any id: ConnectionId { @owes(id, question.kind, lookup) }
    }
  }

  // A lookup is only barred while two workers owe an answer to its question.
  claim every lookup: LookupId {
    if @bars.get(lookup) is some(bar) {
      @book.question_of(lookup) is some(question) and bar.is_true_of(question, @workers)
    }
  }

  // A lane has just the lookups of its kind, and knows of each request that's waiting for one.
  claim every kind: Name {
    every lookup: LookupId {
      @is_in_lane(kind, lookup)
        == (@book.question_of(lookup) is some(question) and question.kind == kind)
    }
  }

  claim every request: RequestId {
    if @book.lookup_of(request) is some(lookup) and @book.asked_by(request) is some(question) {
      @lanes.get(question.kind) is some(lane) and lane.has_request(lookup, request)
    }
  }

  // A crew has just the workers of its kind.
  claim every kind: Name {
    every id: ConnectionId {
      @is_in_crew(kind, id) == (@workers.get(id) is some(worker) and worker.kind == kind)
    }
  }

  // No worker may keep a batch forever.
  claim every id: ConnectionId {
    if @batch_at(id) is not none { @batch_deadlines.time_of(id) is not none }
  }

  // A newcomer never takes the place of a caller or a worker.
  claim every id: ConnectionId {
    if @callers.has(id) or @leaving.has(id) or @workers.has(id) { @outboxes.has_opened(id) }
  }

  claim every id: ConnectionId { not (@callers.has(id) and @leaving.has(id)) }

  // What's remembered of a worker's batch is what it was sent, and its ids still mean the same.
  claim every id: ConnectionId {
    if @batch_at(id) is some(batch) {
      @outboxes.last_batch(id) is some(:batch(number, items))
        and number == batch.number
        and items.map(item => item.id) == batch.items
        and every item in items {
          @book.agrees_with(item) and item.question.kind == @workers.at(id).kind
        }
    }
  }

  // A request gets a reply just when it's closed, so it can't get two, or be dropped without one.
  claim every pub method except [ask, clear_away] {
    every request: RequestId {
      @replies_sent_or_owed(request) == (old self).replies_sent_or_owed(request)
    }
  }

  // Nobody is taken to have left because of what someone else does.
  claim every pub method except [leave] {
    every id: ConnectionId {
      if @leaving.has(id) { (old self).leaving.has(id) }
    }
  }

  // A worker's limit is the one that it joined with.
  claim every method except [add_worker] { @keeps_limits(old self) }

  // No event leaves a lookup beside a free worker with no timer to send it.
  claim every pub method { @stays_paced(old self) }

  // The events that are listed have their own claims, which say who gets which reply.
  claim every pub method except [
    ask,
    cancel,
    clear_away,
    answer,
    reject,
    remove_worker,
    run_timers,
  ] { @has_touched_nobody(old self) }

pub fn Relay.new(worker_timeout: Duration) -> Relay {
  claim every kind: Name { result.is_paced(kind) }

  Relay { worker_timeout }
}

pub fn Relay.visit_tables(edit self, edit visitor: Visitor) {
  @outboxes.visit_tables(edit visitor)
  visit_callers(edit @callers, edit visitor)
  @leaving.visit(edit visitor)
  @workers.visit(edit visitor)
  @crews.visit(edit visitor)
  @book.visit_tables(edit visitor)
  visit_lanes(edit @lanes, edit visitor)
  @bars.visit_tables(edit visitor)
  @deadlines.visit_tables(edit visitor)
  @batch_deadlines.visit_tables(edit visitor)
  @stuck_checks.visit_tables(edit visitor)
  @holds.visit_tables(edit visitor)
}

fn visit_callers(edit callers: Table<ConnectionId, Caller>, edit visitor: Visitor) {
  claim every id: ConnectionId { callers.has(id) == (old callers).has(id) }
  claim every id: ConnectionId {
    every tag: Name {
      callers.get(id)?.open_tags.has(tag) == (old callers).get(id)?.open_tags.has(tag)
    }
  }

  callers.visit_with_rows(edit visitor, Caller.visit_tables)
}

fn visit_lanes(edit lanes: Table<Name, Lane>, edit visitor: Visitor) {
  claim every kind: Name { lanes.has(kind) == (old lanes).has(kind) }
  claim every kind: Name {
    if lanes.get(kind) is some(lane) and (old lanes).get(kind) is some(before) {
      lane.has_kept(before, []) and before.has_kept(lane, [])
    }
  }

  lanes.visit_with_rows(edit visitor, Lane.visit_tables)
}

fn Caller.visit_tables(edit self, edit visitor: Visitor) {
  claim every tag: Name { @open_tags.has(tag) == (old self).open_tags.has(tag) }

  @open_tags.visit(edit visitor)
}

pub fn Relay.take_messages(edit self, id: ConnectionId) -> List<Message> {
  @outboxes.take_messages(id)
}

pub fn Relay.take_to_wake(edit self) -> List<ConnectionId> { @outboxes.take_to_wake() }

pub fn Relay.add_caller(edit self) -> ConnectionId {
  id = @outboxes.open()
  @callers.put(id, Caller {})
  id
}

// From now on, no worker is sent a lookup for this caller's sake. Many may leave at once, so its
// requests are left to `clear_away`. It's safe to call this twice, as a cleanup may.
//
// This and `clear_away` each have to remove more rows than they add, or the shared state would
// refuse them just when memory is shortest. Here the caller's tags make up for its row in
// `leaving`.
pub fn Relay.leave(edit self, caller: ConnectionId) {
  claim not @callers.has(caller)
  claim every id: ConnectionId {
    id == caller or @leaving.has(id) == (old self).leaving.has(id)
  }

  if not @callers.has(caller) { return }
  has_requests = @deadlines.earliest_of(caller) is not none
  @callers.remove(caller)
  if has_requests { @leaving.put(caller, ()) } else { @outboxes.close(caller) }
}

pub fn Relay.has_any_to_clear_away(self) -> Bool { not @leaving.is_empty() }

// Withdraws a few requests of the callers that have left, and removes those that have no more.
pub fn Relay.clear_away(edit self) {
  claim @has_only_withdrawn(old self)

  var callers = @leaving.keys()
  for _ in 0..max_withdrawn {
    invariant @has_only_withdrawn(old self) and @stays_paced(old self)
    invariant every id: ConnectionId {
      if @leaving.has(id) { (old self).leaving.has(id) }
    }

    caller = callers.last() else return
    if not @leaving.has(caller) { panic("a table has each of its keys once") }
    match @deadlines.earliest_of(caller) {
      some(request) => @forget(request)
      none => {
        @drop_caller(caller)
        _ = callers.pop()
      }
    }
  }
}

fn Relay.drop_caller(edit self, caller: ConnectionId) {
  proved require every request: RequestId { request.caller != caller or not @book.is_open(request) }
  claim @has_touched_nobody(old self) and @stays_paced(old self)
  claim every id: ConnectionId {
    id == caller or @leaving.has(id) == (old self).leaving.has(id)
  }

  @leaving.remove(caller)
  @outboxes.close(caller)
}

pub fn Relay.open_request_count(self) -> Size { @deadlines.size }

pub fn Relay.ask(
  edit self,
  caller: ConnectionId,
  ask: Ask,
  has_memory: Bool,
  now: MonotonicTime,
  hold_limit: Duration = protocol.max_hold,
) {
  spec asked = RequestId { caller, tag: ask.tag }
  claim fails == old @book.is_open(asked)
  claim every request: RequestId {
    (succeeds and request == asked) or @is_untouched(old self, request)
  }

  claim if succeeds {
    if has_memory and old @callers.at(caller).open_tags.size() < max_open_requests {
      @book.asked_by(asked) == ask.question
        and @deadlines.time_of(asked) == now + ask.time_allowed
        and @replies_to(asked) == (old self).replies_to(asked)
    } else {
      @book.has_same(old @book, asked)
        and @replies_to(asked) == (old self).replies_to(asked) + [:busy]
    }
  }

  // A new request is never left to a batch that's already stuck.
  claim if succeeds and @book.lookup_of(asked) is some(lookup) {
    not @is_stranded(ask.question.kind, lookup, now)
  }

  edit open_tags = @callers.at_to_edit(caller).open_tags
  if open_tags.has(ask.tag) { fail Violation.tag_in_use }
  if open_tags.size() >= max_open_requests or not has_memory {
    return @outboxes.post(caller, :reply(ask.tag, :busy))
  }

  open_tags.put(ask.tag, ())
  request = RequestId { caller, tag: ask.tag }
  @deadlines.add(request, now + ask.time_allowed)
  lookup = @book.open(request, ask.question)
  deadline = Deadline {
    planned: now + pacing.time_to_plan_for(ask.time_allowed),
    actual: now + ask.time_allowed,
  }

  kind = ask.question.kind
  if not @lanes.has(kind) { @lanes.put(kind, Lane()) }  // Building one each time would be slow.
  edit lane = @lanes.at_to_edit(kind)
  lane.add_request(lookup, request, deadline)
  crew = Crew { ids: @crews.get(kind) else [], workers: @workers, now }
  send_again_if_stranded([lookup], edit lane, edit @bars, @book, crew)
  if hold_limit < ask.time_allowed { @set_hold_end(kind, lookup, request, now + hold_limit) }

  @dispatch(kind, now, max_handled_for_caller)
}

// If the request isn't open, its reply may already be on the way, so there's no second one.
pub fn Relay.cancel(edit self, caller: ConnectionId, tag: Name) {
  claim every other: RequestId {
    if other == RequestId { caller, tag } and old @book.is_open(other) {
      @has_ended(old self, other, :canceled)
    } else {
      @is_untouched(old self, other)
    }
  }

  request = RequestId { caller, tag }
  if @book.is_open(request) { @finish(request, :canceled) }
}

// Ends a request's hold, if it's open.
pub fn Relay.hurry(edit self, caller: ConnectionId, tag: Name, now: MonotonicTime) {
  request = RequestId { caller, tag }
  lookup = @book.find_lookup(request) else return
  kind = copy @book.item(lookup).question.kind
  @set_hold_end(kind, lookup, request, now)
  @dispatch(kind, now, max_handled_for_caller)
}

fn Relay.set_hold_end(
  edit self,
  kind: Name,
  lookup: LookupId,
  request: RequestId,
  time: MonotonicTime,
) {
  claim identical(self, Relay { ..old self, lanes: @lanes, stuck_checks: @stuck_checks })
  claim @lanes.at(kind).has_same_line(old @lanes.at(kind))
  claim every now: MonotonicTime { @strands_nothing(old self, kind, now) }
  claim every other: Name {
    other == kind or identical(@lanes.get(other), (old @lanes).get(other))
  }

  @lanes.at_to_edit(kind).set_hold_end(lookup, request, time)
  if @lanes.at(kind).is_in_line(lookup) { return }
  for id in @crews.get(kind) else [] {
    worker = @workers.at(id)
    if worker.owes(lookup) and worker.stuck_at() is some(stuck_at) {
      @stuck_checks.add(kind, id, max(time, stuck_at))
    }
  }
}

pub fn Relay.send_stats(edit self, caller: ConnectionId, kind: Name) {
  workers = @crews.get(kind)?.map(id => @workers.at(id).stats()) else []
  @outboxes.post(caller, :stats(workers))
}

pub fn Relay.add_worker(
  edit self,
  name: Str,
  kind: Name,
  limit: Limit,
  now: MonotonicTime,
) -> ConnectionId {
  claim every id: ConnectionId {
    if @limit_of(id) is some(its_limit) {
      if id == result { its_limit == limit } else { (old self).limit_of(id) == its_limit }
    }
  }

  id = @outboxes.open()
  @workers.put(id, Worker(name, kind, limit))
  @crews.get_or_insert(kind, []).push(id)
  @dispatch(kind, now)
  id
}

// It's safe to call this twice, as a cleanup may.
pub fn Relay.remove_worker(edit self, id: ConnectionId, now: MonotonicTime) {
  claim @has_touched_nobody(old self)
    or (old @lone_item_at(id) is some(item) and @has_dealt(old self, item, :failed))
  claim if old @is_untimed_beside_timed(id) { @has_touched_nobody(old self) }

  if @workers.has(id) { @retire_worker(id, now) }
  @outboxes.close(id)
}

// Stops using a worker. An item may be what made it crash or hang, so its batch is halved as if it
// had been rejected. But only a worker can say that an item is invalid.
fn Relay.retire_worker(edit self, id: ConnectionId, now: MonotonicTime) {
  claim @has_touched_nobody(old self)
    or (old @lone_item_at(id) is some(item) and @has_dealt(old self, item, :failed))
  claim if old @is_untimed_beside_timed(id) { @has_touched_nobody(old self) }
  claim @stays_paced(old self)

  worker = copy @workers.at(id)
  if worker.batch is some(batch) {
    match halving.judge(batch) {
      :blame(item) if @counts_as_loss(worker) => @retry_or_give_up(worker.kind, item)
      :blame(item) => @retry_apart(worker.kind, [item], [])
      :split(first, second) => @retry_apart(worker.kind, first, second)
    }
  }

  @lift_bars(id, worker.unanswered())
  @drop_worker(id)
  @dispatch(worker.kind, now)
}

// An untimed worker may be broken itself. So its loss is only held against an item if there's no
// better worker to try.
fn Relay.counts_as_loss(self, worker: Worker) -> Bool {
  claim if result and not worker.costs.is_timed() {
    every id: ConnectionId {
      if @workers.get(id) is some(fellow) and fellow.kind == worker.kind {
        not fellow.costs.is_timed()
      }
    }
  }

  crew = @crews.at(worker.kind)
  worker.costs.is_timed() or not crew.any(id => @workers.at(id).costs.is_timed())
}

fn Relay.drop_worker(edit self, id: ConnectionId) {
  proved require @workers.get(id) is some(worker) and every lookup: LookupId {
    if @owes(id, worker.kind, lookup) { @needs_no_worker(worker.kind, lookup) }
  }

  proved require @bars_rely_only_on(id, [])
  claim @has_touched_nobody(old self) and not @workers.has(id) and @stays_paced(old self)

  kind = copy @workers.at(id).kind
  @workers.remove(id)
  @batch_deadlines.remove(id)
  @stuck_checks.remove(kind, id)
  edit crew = @crews.at_to_edit(kind)
  crew.retain(member => member != id)
  if crew.is_empty() { @crews.remove(kind) }
}

// Saves a worker that has answered or rejected something. Whatever it no longer owes has to have
// been dealt or queued again first, so that no lookup is ever nowhere.
fn Relay.update_worker(edit self, id: ConnectionId, take worker: Worker) {
  proved require @workers.get(id) is some(before)
    and worker.follows(before)
    and every lookup: LookupId {
      if before.owes(lookup) { worker.owes(lookup) or @needs_no_worker(before.kind, lookup) }
    }

  proved require @bars_rely_only_on(id, worker.unanswered())
  claim @has_touched_nobody(old self)
  claim if old worker.batch is none {
    @others_stay_paced(old self, old worker.kind)
  } else {
    @stays_paced(old self)
  }

  if worker.batch is none { @batch_deadlines.remove(id) }
  @workers.put(id, worker)
}

fn Relay.retry_or_give_up(edit self, kind: Name, item: LookupId) {
  claim @has_touched_nobody(old self) or @has_dealt(old self, item, :failed)
  claim @needs_no_worker(kind, item) and identical(@workers, old @workers)
  claim @others_stay_paced(old self, kind)

  if not @book.has_lookup(item) { return }
  losses = @lanes.at_to_edit(kind).count_lone_loss(item)
  if losses < max_lone_losses { @retry_apart(kind, [item], []) } else { @deal(item, :failed) }
}

pub fn Relay.answer(edit self, id: ConnectionId, item: LookupId, text: Str, now: MonotonicTime) {
  claim succeeds == (old @batch_at(id) is some(batch) and batch.unanswered.has(item))
  claim if succeeds {
    @has_dealt(old self, item, :ok(Frozen.of(text)))
  } else {
    @has_touched_nobody(old self)
  }

  // Whoever gets the answer asked the very question that this worker was sent under that id.
  claim every request: RequestId {
    if @replies_to(request) != (old self).replies_to(request) {
      old @outboxes.last_batch(id) is some(:batch(_, items))
        and (any sent in items { sent.id == item })
        and every sent in items {
          if sent.id == item { (old self).book.asked_by(request) == sent.question.value }
        }
    }
  }

  var worker = copy (@workers.get(id) else fail Violation.too_slow)
  if not worker.accept_answer(item, now) { fail Violation.unknown_item }
  prove old @outboxes.last_batch(id) is some(:batch(_, items))
    and items.map(sent => sent.id).has(item)
  kind = copy worker.kind
  is_done = worker.batch is none
  @deal(item, :ok(Frozen.of(text)))
  @note_answer(kind, item)
  has_lifted = @lift_bars(id, [item])
  @update_worker(id, worker)
  if is_done or has_lifted { @dispatch(kind, now) }
}

fn Relay.note_answer(edit self, kind: Name, item: LookupId) {
  claim @has_touched_nobody(old self) and @stays_paced(old self)
  claim identical(self, Relay { ..old self, lanes: @lanes })

  edit lane = @lanes.get_to_edit(kind) else return
  lane.note_answer(item)
}

pub fn Relay.reject(edit self, id: ConnectionId, number: Int, reason: Str, now: MonotonicTime) {
  claim succeeds == (old @batch_at(id) is some(batch) and batch.number == number)
  claim if succeeds and old @lone_item_at(id) is some(item) {
    @has_dealt(old self, item, :invalid(Frozen.of(reason)))
  } else {
    @has_touched_nobody(old self)
  }

  // Whoever is called invalid asked the only question in the batch that was rejected.
  claim every request: RequestId {
    if @replies_to(request) != (old self).replies_to(request) {
      old @outboxes.last_batch(id) is some(:batch(sent_number, items))
        and sent_number == number
        and items.size == 1
        and (old self).book.asked_by(request) == items[0].question.value
    }
  }

  var worker = copy (@workers.get(id) else fail Violation.too_slow)
  batch = worker.accept_rejection(number) else fail Violation.unknown_batch
  kind = copy worker.kind
  match halving.judge(batch) {
    :blame(item) => @deal(item, :invalid(Frozen.of(reason)))
    :split(first, second) => {
      @note_rejection(kind, first, second)
      @retry_apart(kind, first, second)
    }
  }

  @lift_bars(id, batch.unanswered)
  @update_worker(id, worker)
  @dispatch(kind, now)
}

fn Relay.note_rejection(edit self, kind: Name, first: [LookupId], second: [LookupId]) {
  claim @has_touched_nobody(old self) and @stays_paced(old self)
  claim identical(self, Relay { ..old self, lanes: @lanes })

  edit lane = @lanes.get_to_edit(kind) else return
  lane.note_rejection(first, second)
}

fn Relay.retry_apart(edit self, kind: Name, first: [LookupId], second: [LookupId]) {
  claim @has_touched_nobody(old self) and identical(@workers, old @workers)
  claim every lookup in first + second { @needs_no_worker(kind, lookup) }
  claim @others_stay_paced(old self, kind)

  edit lane = @lanes.get_to_edit(kind) else return  // With no lane, nobody wants them any more.
  lane.add_half(first)
  lane.add_half(second)
}

// Returns when `run_timers` next has to run.
pub fn Relay.next_timer(self) -> MonotonicTime? {
  times = [
    @deadlines.next_turn(),
    @batch_deadlines.first_time(),
    @stuck_checks.next_turn(),
    @holds.first_time(),
  ]
  times.filter_map(time => time).min()
}

pub fn Relay.run_timers(edit self, now: MonotonicTime) {
  claim @has_only_given_up(old self, now)

  for _ in 0..max_timeouts {
    invariant @has_only_given_up(old self, now) and @stays_paced(old self)

    request = @deadlines.pick_due(now) else break
    @finish(request, :timeout)
  }

  @dismiss_overdue_worker(now)
  if @stuck_checks.pop_due(now) is some(worker) { @send_hurried_again(worker, now) }

  while @holds.pop_due(now) is some(kind) {
    invariant @has_only_given_up(old self, now) and @stays_paced(old self)

    @dispatch(kind, now)
    if @holds.has(kind) and @holds.at(kind) == now { break }  // It has more to catch up on.
  }
}

// Many may be overdue at once, and each has a batch to put back, so this takes just one.
fn Relay.dismiss_overdue_worker(edit self, now: MonotonicTime) {
  claim @has_only_given_up(old self, now) and @stays_paced(old self)

  worker = @batch_deadlines.first_due(now) else return
  @outboxes.post(worker, :error(:too_slow))
  @retire_worker(worker, now)
}

// Sends a lookup's outcome to everyone who is still waiting for it.
fn Relay.deal(edit self, lookup: LookupId, outcome: Outcome) {
  claim @has_dealt(old self, lookup, outcome) and @stays_paced(old self)
  claim @book.question_of(lookup) is none and identical(@workers, old @workers)

  requests = @book.requests_for(lookup)
  for done, request in requests {
    invariant every other: RequestId {
      if requests[..done].has(other) {
        @has_ended(old self, other, outcome)
      } else {
        @is_untouched(old self, other)
      }
    }

    @finish(request, outcome)
  }

  proof @book.lookups_are_wanted(lookup)
}

// Every reply to an open request goes through here, and closes it, so none gets two.
fn Relay.finish(edit self, request: RequestId, outcome: Outcome) {
  claim @has_ended(old self, request, outcome) and identical(@workers, old @workers)
  claim every other: RequestId { other == request or @is_untouched(old self, other) }
  claim @stays_paced(old self)

  @forget(request)
  @outboxes.post(request.caller, :reply(request.tag, outcome))
}

fn Relay.forget(edit self, request: RequestId) {
  claim old @book.is_open(request) and not @book.is_open(request)
  claim identical(@outboxes, old @outboxes) and identical(@workers, old @workers)
  claim every other: RequestId { other == request or @is_untouched(old self, other) }
  claim @stays_paced(old self)

  if not @leaving.has(request.caller) {
    @callers.at_to_edit(request.caller).open_tags.remove(request.tag)
  }

  @deadlines.remove(request)
  lookup = @book.close(request)
  proof @book.lookups_are_wanted(lookup.id)
  edit lane = @lanes.at_to_edit(lookup.question.kind)
  if @book.has_lookup(lookup.id) {
    lane.remove_request(lookup.id, request)
  } else {
    lane.remove_lookup(lookup.id)
    @bars.remove(lookup.id)
    if lane.is_empty() { @lanes.remove(lookup.question.kind) }
  }

  @rethink_wait(lookup.question.kind)
}
