// Plays callers and workers against a Relay, and judges it by its messages. It works out which
// replies each event calls for and accepts no other, so each test with a World checks rules 1 to 5.
import random
import ../book { RequestId }
import ../outboxes { ConnectionId }
import ../protocol { Ask, Item, Limit, LookupId, Name, Outcome, Question }
import ../relay { costs_of, Relay }
import ./plan_checks { check_who_is_held, check_who_is_late, check_who_was_taken }

pub const worker_timeout = 10s

pub data OpenRequest {
  question: Question,
  deadline: MonotonicTime,
  margin: Duration,  // the 5% of its time that's kept spare
  hurried_at: MonotonicTime,
}

// It rejects any batch with a payload that starts with "bad", and crashes and restarts when it
// comes to "poison", or to any item if it's broken. It hangs on a batch with "tar". Otherwise it
// takes a steady time, but for the slow batches.
pub data FakeWorker {
  kind: Name,
  limit: Limit,
  fixed: Duration,
  per_item: Duration,
  slow_batches: List<Int> = [],  // their numbers
  slow_by: Duration = 0s,
  is_broken: Bool = false,
  restart_time: Duration = 0s,
  batch_number: Int = 0,
  batch_size: Int = 0,
  timed_count: Int = 0,  // the batches that it has answered in full
  owed: List<Item> = [],
  has_bad_item: Bool = false,
  done_at: MonotonicTime? = none,
  dismissed_at: MonotonicTime? = none,  // unless it's done by then
  stuck_at: MonotonicTime? = none,      // for its latest batch
}

// The worker that the spec describes. It can do about 3,300 lookups a second.
pub const bulk_worker = FakeWorker { kind: "users", limit: 50, fixed: 10ms, per_item: 100us }

fn FakeWorker.is_stuck(self, now: MonotonicTime) -> Bool { @stuck_at is some(at) and at <= now }

pub data SentBatch {
  worker: ConnectionId,
  size: Size,
  sent_at: MonotonicTime,
  done_at: MonotonicTime,
}

pub data World {
  relay: Relay = Relay(worker_timeout),
  now: MonotonicTime,
  open: Map<RequestId, OpenRequest> = Map(),
  workers: Map<ConnectionId, FakeWorker> = Map(),
  restarts: List<(MonotonicTime, FakeWorker)> = [],
  callers: List<ConnectionId> = [],
  endings: Map<Text, Int> = Map(),
  timeouts: List<Name> = [],  // their tags
  slow_batch_end: MonotonicTime? = none,
  next_batch_delay: Duration = 0s,  // for whichever worker gets it
  batches: List<SentBatch> = [],
  sent: Map<Question, LookupId> = Map(),  // those whose latest lookup has gone to a worker
  asked_again: Set<Question> = Set(),     // of those, the ones that can't be left to a stuck batch
  just_hurried: Set<Question> = Set(),    // of those, the ones that these timers put in line
  halved: Set<LookupId> = Set(),
  once_barred: Set<Question> = Set(),  // since they were last sent
  lone_losses: Map<LookupId, Int> = Map(),
  due: Map<RequestId, Outcome> = Map(),  // the replies that the latest event calls for
}

pub fn new_world(caller_count: Int) -> World {
  var world = World { now: Clock.monotonic() }
  for _ in 0..caller_count { world.callers.push(world.relay.add_caller()) }
  world
}

pub fn world_with(worker: FakeWorker) -> World {
  var world = new_world(1)
  world.add_worker(worker)
  world
}

// Returns a world whose workers are free and timed, and which has forgotten how that came about.
// For each size, it asked a burst of at most that many for each worker. The first bursts go to one
// worker each, and later ones to whichever the relay prefers.
pub fn world_with_timed(
  worker: FakeWorker = bulk_worker,
  crew_size: Size = 1,
  sizes: [Size] = [1, protocol.max_batch_size],
) -> World {
  var world = new_world(10)
  for _ in 0..crew_size { world.add_worker(worker) }
  for size in sizes {
    for _ in 0..crew_size {
      for tag in burst_of(min(size, worker.limit)) { world.ask_for(tag, 1m) }
      world.pass(1m)
    }
  }

  expect world.batches.size == sizes.size * crew_size
  expect world.workers.all((_, fake) => fake.timed_count > 0)
  world.batches.clear()
  world.endings.clear()
  world
}

pub fn is_bad(question: Question) -> Bool { question.payload.starts_with("bad") }

fn answer_to(question: Question) -> Text { "{question.kind}/{question.payload}" }

pub fn burst_of(size: Size) -> List<Name> { List.filled_by(size, i => "burst{i}") }

pub fn World.count(self, ending: Str) -> Int { @endings.get(ending) else 0 }

pub fn World.ask(
  edit self,
  request: RequestId,
  question: Question,
  time_allowed: Duration,
  has_memory: Bool = true,
  hold: Duration = 1h,
) {
  is_over_quota =
    @open.size >= 10_000 and @open.count((other, _) => other.caller == request.caller) >= 10_000
  if is_over_quota or not has_memory { @due[request] = :busy }
  if @sent.has(question) and @open.all((_, open) => open.question != question) {
    _ = @sent.swap_remove(question)
    @asked_again.swap_remove(question)
    @once_barred.swap_remove(question)
  }

  if @sent.get(question) is some(item) and not @halved.has(item) and not @due.has(request) {
    holders = @workers.values().filter(worker => worker.owed.any(owed => owed.id == item))
    if holders.all(worker => worker.is_stuck(@now)) { @asked_again.add(question) }
  }

  @open[request] = OpenRequest {
    question,
    deadline: @now + time_allowed,
    margin: time_allowed / 20,
    hurried_at: @now + hold,
  }

  ask = Ask { tag: request.tag, question, time_allowed }
  @relay.ask(request.caller, ask, has_memory, @now, hold)
  @deliver()
}

// Makes a request whose tag is also its payload.
pub fn World.ask_for(edit self, tag: Name, deadline: Duration, hold: Duration = 1h) {
  question = Question { kind: "users", payload: tag }
  @ask(RequestId { caller: @callers[0], tag }, question, deadline, hold: hold)
}

// Sends a request at each interval, with the payload that `payload` gives for its number.
pub fn World.stream(
  edit self,
  count: Int,
  interval: Duration,
  deadline: Duration,
  payload: fn(Int) -> Text,
) {
  for i in 0..count {
    request = RequestId { caller: @callers[0], tag: "t{i}" }
    @ask(request, Question { kind: "users", payload: payload(i) }, deadline)
    @pass(interval)
  }

  @pass(deadline)
}

// Sends a request at each interval, and halfway through also the whole burst at once.
pub fn World.stream_with_burst(
  edit self,
  count: Int,
  interval: Duration,
  deadline: Duration,
  burst: [Name],
) {
  for i in 0..count {
    @ask_for("t{i}", deadline)
    if i == count / 2 {
      for tag in burst { @ask_for(tag, deadline) }
    }

    @pass(interval)
  }

  @pass(deadline)
}

pub fn World.cancel(edit self, request: RequestId) {
  if @open.has(request) { @due[request] = :canceled }
  @relay.cancel(request.caller, request.tag)
  @deliver()
}

pub fn World.hurry(edit self, request: RequestId) {
  if edit @open.get(request) is some(open) { open.hurried_at = min(open.hurried_at, @now) }
  @relay.hurry(request.caller, request.tag, @now)
  @deliver()
}

// Does at once what the hub does in the background when a caller leaves.
pub fn leave_and_clear_away(edit relay: Relay, caller: ConnectionId) {
  relay.leave(caller)
  while relay.has_any_to_clear_away() { relay.clear_away() }
}

pub fn World.drop_caller(edit self, caller: ConnectionId) {
  for _ in 0..2 { leave_and_clear_away(edit @relay, caller) }  // A cleanup may run twice.
  @callers.retain(other => other != caller)
  @open.retain((request, _) => request.caller != caller)
  @deliver()
}

pub fn World.add_worker(edit self, worker: FakeWorker) {
  @workers[@relay.add_worker("fake", worker.kind, worker.limit, @now)] = worker
  @deliver()
}

pub fn World.drop_worker(edit self, id: ConnectionId) {
  @count_loss(id)
  _ = @workers.swap_remove(id)
  for _ in 0..2 { @relay.remove_worker(id, @now) }
  @deliver()
}

// Has a worker answer one good item, from the end of its batch, or else reject the batch.
pub fn World.work(edit self, id: ConnectionId, answers_first: Bool = false) {
  edit worker = @workers.get(id) else return
  item = copy (worker.owed.last() else return)
  if worker.is_broken or item.question.payload == "poison" {
    restarted = FakeWorker { ..worker, timed_count: 0, owed: [], done_at: none, dismissed_at: none }
    @drop_worker(id)
    if restarted.restart_time == 0s { return @add_worker(restarted) }
    return @restarts.push((@now + restarted.restart_time, restarted))
  }

  if worker.has_bad_item and (is_bad(item.question) or not answers_first) {
    @relay.reject(id, worker.batch_number, "no", @now)
    if worker.batch_size == 1 { @settle(item, :invalid(Frozen.of("no"))) }
    @halve(id)
  } else {
    _ = worker.owed.pop()
    if worker.owed.is_empty() { worker.timed_count += 1 }
    @relay.answer(id, item.id, answer_to(item.question), @now)
    @settle(item, :ok(Frozen.of(answer_to(item.question))))
  }

  if @workers[id].owed.is_empty() {
    @workers[id].done_at = none
    @workers[id].dismissed_at = none
  }

  @deliver()
}

// Has a worker answer an item, and reject a batch, that aren't its own. They may be another
// worker's, or ones that it has already dealt with.
pub fn World.stray(edit self, id: ConnectionId, item: LookupId, batch_number: Int) {
  worker = @workers[id]
  if worker.owed.all(owed => owed.id != item) {
    expect @relay.answer(id, item, "stray", @now) fails :unknown_item
  }

  if worker.owed.is_empty() or worker.batch_number != batch_number {
    expect @relay.reject(id, batch_number, "stray", @now) fails :unknown_batch
  }

  @deliver()
}

// Lets time pass, with each timer firing and each worker finishing at its exact moment.
pub fn World.pass(edit self, time: Duration) {
  end = @now + time
  loop {
    timers = [@relay.next_timer(), @restarts.map(restart => restart.0).min()]
    events = @workers.map((_, worker) => worker.done_at) + timers
    next = max(min(events.filter_map(at => at).min() else end, end), @now)
    if next > @now { check_who_is_held(self, until: next) }
    @now = next
    for id in @workers.keys() {
      while @workers.get(id)?.done_at is some(at) and at <= @now { @work(id) }
    }

    @run_timers()
    while @restarts.find_where(restart => restart.0 <= @now) is some(position) {
      @add_worker(@restarts.remove(position).1)
    }

    if @now == end { break }
  }
}

pub fn World.run_timers(edit self) {
  for request, open in @open {
    if open.deadline <= @now { @due[request] = :timeout }
  }

  hung = @workers.keys().filter(id => @workers[id].dismissed_at is some(at) and at <= @now)
  for id in hung.sorted() { @count_loss(id) }
  for _, open in @open {
    if @now < open.deadline and @stranded_at(open) is some(time) and time <= @now {
      @just_hurried.add(open.question)
    }
  }

  @asked_again.add_all(@just_hurried)
  while @relay.next_timer() is some(time) and time <= @now { @relay.run_timers(@now) }
  @deliver()
  @just_hurried.clear()
  expect hung.all(id => not @workers.has(id))
}

// When a request that's with workers is both hurried and in none but stuck batches.
pub fn World.stranded_at(self, open: OpenRequest) -> MonotonicTime? {
  item = try @sent.get(open.question)
  if open.hurried_at >= open.deadline or @halved.has(item) or @asked_again.has(open.question) {
    return none
  }

  holders = @workers.values().filter(worker => worker.owed.any(owed => owed.id == item))
  max(open.hurried_at, try holders.filter_map(worker => worker.stuck_at).max())
}

// Whether two stuck batches have the question, and requests have overlapped since one of them left.
pub fn World.is_barred(self, question: Question) -> Bool {
  stuck = @workers.keys().filter_map(id => {
    if not @workers[id].is_stuck(@now) { return none }
    @workers[id].owed.first_where(item => item.question.value == question)?.id
  })

  stuck.size >= 2 and @sent.get(question) is some(item) and stuck.has(item)
}

// Whether the question should be in line for a worker, as a new one would be.
pub fn World.is_unsent(self, question: Question) -> Bool {
  not @sent.has(question) or @asked_again.has(question)
}

// Notes that a worker's batch has failed, and returns the items that it hadn't answered.
pub fn World.halve(edit self, id: ConnectionId) -> ignorable List<Item> {
  items = replace(edit @workers[id].owed, [])
  for item in items {
    @halved.add(item.id)
    if @sent.get(item.question.value) == item.id { @asked_again.swap_remove(item.question.value) }
  }

  items
}

// Expects a reply for each request that's waiting for the item, unless it already has another due.
fn World.settle(edit self, item: Item, outcome: Outcome) {
  if @sent.get(item.question.value) != item.id { return }
  for request, open in @open {
    if open.question == item.question.value and not @due.has(request) { @due[request] = outcome }
  }
}

// Counts the loss of a worker against its item, if it was only sent one. An untimed one only
// counts if none of its kind is timed.
fn World.count_loss(edit self, id: ConnectionId) {
  was_timed = replace(edit @workers[id].timed_count, 0) > 0
  [item] = @halve(id) else return
  if @workers[id].batch_size > 1 { return }
  has_timed_fellow =
    @workers.any((_, other) => other.kind == @workers[id].kind and other.timed_count > 0)
  if has_timed_fellow and not was_timed { return }
  @lone_losses.increment(item.id)
  if @lone_losses[item.id] == 3 { @settle(item, :failed) }
}

// Reads the outboxes that the relay says to, and checks each message against the rules.
fn World.deliver(edit self) {
  for question in @asked_again {
    if @is_barred(question) { @once_barred.add(question) }
  }

  var dismissed = List<ConnectionId>(), given_new_work = List<ConnectionId>()
  var given_halves = Set<Name>()  // the kinds
  for id in @relay.take_to_wake() {
    while @relay.outboxes.has_messages(id) {
      for message in @relay.take_messages(id) {
        match message {
          :reply(tag, outcome) => @check_reply(RequestId { caller: id, tag }, outcome)
          :batch(number, items) => {
            @check_batch(id, number, items)
            if @check_why_sent(items) {
              given_new_work.push(id)
            } else {
              given_halves.add(@workers[id].kind)
            }
          }
          :error(_) => dismissed.push(id)
          :stats(_) => panic("nobody asked for stats")
        }
      }
    }
  }

  expect @due.is_empty()
  for id in given_new_work {
    check_who_was_taken(self, id, has_half_left: given_halves.has(@workers[id].kind))
    check_who_is_late(self, id)
  }

  for id in dismissed {
    expect @workers[id].dismissed_at == @now

    // Its connection may already have read another line.
    for item in @sent.values() { expect @relay.answer(id, item, "late", @now) fails :too_slow }

    expect @relay.reject(id, @workers[id].batch_number, "late", @now) fails :too_slow
    @drop_worker(id)
  }
}

fn World.check_reply(edit self, request: RequestId, outcome: Outcome) {
  open = @open.swap_remove(request) else panic("a reply to a request that isn't open")
  expect @now <= open.deadline
  expect @due.swap_remove(request) == outcome
  match outcome {
    :ok(answer) => expect answer.value == answer_to(open.question)
    :invalid(_) => expect is_bad(open.question)
    :timeout => {
      expect @now == open.deadline
      @timeouts.push(request.tag)
    }
    :canceled | :failed | :busy => {}
  }

  @endings.increment(protocol.format(:reply(request.tag, outcome)).cut(' ').0)
}

fn World.check_batch(edit self, id: ConnectionId, number: Int, items: [Item]) {
  edit worker = @workers[id]
  expect worker.owed.is_empty() and 1 <= items.size <= worker.limit
  expect items.all(item => item.question.kind == worker.kind)
  expect Set.of(items.map(item => copy item.question.payload)).size == items.size
  worker.batch_number = number
  worker.batch_size = items.size
  worker.owed = items
  worker.dismissed_at = @now + worker_timeout
  expected = costs_of(@relay, id).expected_time(items.size)
  worker.stuck_at = @now + if worker.timed_count == 0 { 1s } else { expected * 2 + 50ms }
  worker.has_bad_item = items.any(item => is_bad(item.question))
  is_slow = worker.slow_batches.has(number)
  var delay = replace(edit @next_batch_delay, 0s)
  if is_slow { delay += worker.slow_by }
  if items.any(item => item.question.payload == "tar") { delay += 1h }
  done_at = @now + worker.fixed + worker.per_item * items.size + delay
  worker.done_at = done_at
  if is_slow { @slow_batch_end = done_at }
  @batches.push(SentBatch { worker: id, size: items.size, sent_at: @now, done_at })
}

// Checks that each item of a batch needed a worker. Returns true if the batch can't be a half.
fn World.check_why_sent(edit self, items: [Item]) -> Bool {
  var has_new = false, has_old = false
  for item in items {
    question = item.question.value
    expect not @is_barred(question)
    if @halved.swap_remove(item.id) {
      has_old = true
    } else {
      expect @is_unsent(question)

      // One that two stuck batches have had may go in a half, or in any other batch.
      has_new = has_new or not @once_barred.has(question)
    }

    @sent[question] = item.id
    @asked_again.swap_remove(question)
    @once_barred.swap_remove(question)
  }

  // A half has nothing new in it, and any other batch has nothing old.
  expect not (has_new and has_old)
  has_new
}

pub fn World.time_for(self, id: ConnectionId, size: Size) -> Duration {
  costs_of(@relay, id).expected_time(size)
}

// When a worker should be free, by the learned costs. That's in the past if it's overdue.
pub fn World.free_at(self, id: ConnectionId) -> MonotonicTime {
  dismissed_at = @workers[id].dismissed_at else return @now
  dismissed_at - worker_timeout + @time_for(id, @workers[id].batch_size)
}

pub fn draw_hold(edit rng: random.Rng) -> Duration { [0s, 5ms, 50ms, 300ms, 1h, 1h][rng.below(6)] }
