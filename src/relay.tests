// What the tests in relay_tests/ may see of a Relay's insides. Each file there names its rules.
import random
import runtime
import ./costs { Costs }
import ./protocol { Item }
import ./relay_tests/driver { add_crowd, Driver, new_driver }
import ./relay_tests/world {
  bulk_worker, burst_of, draw_hold, FakeWorker, is_bad, leave_and_clear_away, new_world,
  worker_timeout, World, world_with, world_with_timed,
}

pub fn costs_of(relay: Relay, worker: ConnectionId) -> read Costs { relay.workers.at(worker).costs }

pub fn lane_of(relay: Relay, kind: Name) -> read Lane {
  from relay

  relay.lanes.at(kind)
}

pub fn passed_over_count(relay: Relay, kind: Name, now: MonotonicTime) -> Int {
  relay.lanes.get(kind)?.backlog(now).late_count else 0
}

pub fn lookup_of(relay: Relay, request: RequestId) -> LookupId? { relay.book.find_lookup(request) }

pub fn next_dispatch(relay: Relay) -> MonotonicTime? { relay.holds.first_time() }

pub fn callers_of(relay: Relay) -> List<ConnectionId> { relay.callers.keys() }

// Nothing is left of any caller, or of its requests.
pub fn has_no_callers(relay: Relay) -> Bool {
  relay.open_request_count() + relay.lanes.size() + relay.callers.size() == 0
}

// Nothing is left of any worker, or of its batches.
pub fn has_no_workers(relay: Relay) -> Bool {
  relay.crews.size() + relay.workers.size() == 0 and relay.bars.is_empty()
}

test "a request fails with the third worker that's lost on it alone, by a crash or a hang" {
  var world = new_world(1)
  for tag in ["a", "b"] { world.ask_for(tag, 1h) }

  // The first worker has both, so its loss counts against neither.
  for _ in 0..4 {
    expect world.count("failed") == 0
    world.add_worker(FakeWorker { ..bulk_worker, fixed: 1m })
    if each("crashes", "hangs") == "hangs" {
      world.pass(worker_timeout)
    } else {
      world.drop_worker(world.workers.keys()[0])
    }
  }

  world.add_worker(bulk_worker)
  world.pass(1s)
  expect world.count("failed") == 1 and world.count("ok") == 1
}

// Streams requests with 500 ms deadlines, and delays their first batch. Returns how long after that
// batch left each one that timed out was asked.
fn World.stream_past_delay(
  edit self,
  delay: Duration,
  count: Int,
  interval: Duration,
  payload: fn(Int) -> Text,
) -> List<Duration> {
  start = @now
  @next_batch_delay = delay
  @stream(count, interval, 500ms, payload)
  expect @count("ok") + @count("timeout") == count
  @timeouts.map(tag => start + interval * (tag[1..].to_int() else never) - @batches[0].sent_at)
}

test "a popular question doesn't stay with a worker that hangs, or answers two seconds late" {
  var world = world_with_timed(crew_size: 2)
  losses = world.stream_past_delay(each(1h, 2s), 80, 50ms, _ => "popular")
  expect losses.all(asked => asked <= 100ms)
  expect world.workers.size == 2
}

test "five popular questions don't stay with a worker that hangs" {
  var world = world_with_timed(crew_size: 2)
  expect world.stream_past_delay(1h, 200, 20ms, i => "{i % 5}").all(asked => asked <= 200ms)
}

test "a popular question is with one worker at a time, if none is stuck" {
  var world = world_with_timed(crew_size: 2)
  expect world.stream_past_delay(0s, 80, 50ms, _ => "popular") == []
  for i, batch in world.batches {
    expect batch.size == 1 and (i == 0 or world.batches[i - 1].done_at <= batch.sent_at)
  }
}

test "a popular question is served again as soon as its only worker recovers" {
  var world = world_with_timed()
  expect world.stream_past_delay(1s, 80, 50ms, _ => "popular").size <= 19
}

test "a popular question that hangs workers leaves the third one for others" {
  var world = world_with_timed(crew_size: 3)
  question = Question { kind: "users", payload: "tar" }
  for i in 0..80 {
    world.ask(RequestId { caller: world.callers[0], tag: "t{i}" }, question, 500ms)
    if i >= 40 { world.ask_for("new{i}", 500ms) }
    world.pass(50ms)
  }

  world.pass(500ms)
  expect world.count("timeout") == 80 and world.count("ok") == 40
  expect world.workers.count((_, worker) => not worker.owed.is_empty()) <= 2
}

test "a question that two stuck batches have gets another try once its requests stop overlapping" {
  var world = world_with_timed(crew_size: 3)
  for _ in 0..2 {
    world.next_batch_delay = 1h
    world.stream(1, 0s, 500ms, _ => "popular")
  }

  world.pass(1s)
  world.stream(1, 0s, 500ms, _ => "popular")
  expect world.count("timeout") == 2 and world.count("ok") == 1
}

// What happens after a request is asked.
type Mishap = delay_next_batch | work_early | cancel | hurry | replace_worker | pause | nothing

// Each mishap comes with its weight. If callers are hurrying, they also limit their holds, may
// cancel or hurry any open request, and pause for longer.
fn play_hangs(
  seed: u64,
  request_count: Size,
  deadlines: [Duration],
  weights: [(Mishap, Size)],
  is_hurrying: Bool,
) {
  var world = new_world(1), rng = random.new(seed)
  for _ in 0..2 + rng.below(3) {
    world.add_worker(FakeWorker { ..bulk_worker, limit: 1 + rng.below(5) })
  }

  mishaps = weights.flat_map(((mishap, weight)) => List.filled(weight, mishap))
  payloads = ["a", "b", "c", "d", "bad", "tar", "poison"].first_items(1 + rng.below(7))
  for i in 0..request_count {
    question = Question { kind: "users", payload: rng.choice(payloads) else never }
    request = RequestId { caller: world.callers[0], tag: "t{i}" }
    deadline = deadlines[rng.below(deadlines.size)]
    world.ask(request, question, deadline, hold: if is_hurrying { draw_hold(edit rng) } else { 1h })
    chosen = if is_hurrying { rng.choice(world.open.keys()) else request } else { request }
    id = rng.choice(world.workers.keys()) else never
    match mishaps[rng.below(mishaps.size)] {
      :delay_next_batch => world.next_batch_delay = [60ms, 200ms, 1_500ms, 1h][rng.below(4)]
      :work_early => world.work(id, answers_first: true)
      :cancel => world.cancel(chosen)
      :hurry => world.hurry(chosen)
      :replace_worker => {
        world.drop_worker(id)
        world.add_worker(FakeWorker { ..bulk_worker, limit: 1 + rng.below(5) })
      }
      :pause => world.pass(rng.below(100) * 1ms)
      :nothing => {}
    }

    if is_hurrying and rng.below(2) == 0 { world.pass(rng.below([100, 600][rng.below(2)]) * 1ms) }
  }

  world.pass(3s)
  expect world.open.is_empty()
}

// What these two check is in `check_who_is_held` and `check_why_sent`.
test "however workers hang, recover and fail, nobody new is left to a stuck batch" (seed: u64) {
  set_time_limit(120s)
  weights: List<(Mishap, Size)> = [
    (:delay_next_batch, 6),
    (:work_early, 2),
    (:cancel, 1),
    (:replace_worker, 1),
    (:pause, 20),
  ]
  play_hangs(seed, 120, [100ms, 500ms, 500ms, 3s], weights, is_hurrying: false)
}

test "however workers hang, recover and fail, nobody hurried is left to a stuck batch" (seed: u64) {
  set_time_limit(120s)
  weights: List<(Mishap, Size)> = [
    (:delay_next_batch, 8),
    (:work_early, 2),
    (:cancel, 3),
    (:hurry, 3),
    (:replace_worker, 1),
    (:nothing, 13),
  ]
  play_hangs(seed, 100, [100ms, 500ms, 3s], weights, is_hurrying: true)
}

test "a question that fills several lookups isn't sent to a third worker either" {
  var relay = Relay(worker_timeout)
  now = Clock.monotonic()
  callers = add_crowd(edit relay, now, 175)
  hung = List.filled_by(2, _ => relay.add_worker("fake", "users", 1, now))

  // The two lookups that those workers have may lose all their requests, while the third goes on.
  if each(false, true) {
    for caller in callers[..2] { leave_and_clear_away(edit relay, caller) }
    for i in 0..150 { relay.cancel(callers[2], "t{i}") }
  }

  third = relay.add_worker("fake", "users", 1, now + 1s)
  expect relay.take_messages(third) == []
  _ = relay.take_messages(hung[0])
  relay.answer(hung[0], LookupId(1), "yes", now + 2s)
  expect relay.take_messages(hung[0]) is [:batch(_, [Item { id, .. }])] and id == LookupId(3)
}

// Nobody else is served during an event, and each reply adds about 10 µs to it.
test "one answer to a popular question doesn't hold up the relay for all who asked" {
  var relay = Relay(worker_timeout)
  now = Clock.monotonic()
  add_crowd(edit relay, now)
  relay.answer(relay.add_worker("fake", "users", 1, now), LookupId(1), "yes", now)
  expect relay.open_request_count() == 21_000 - 250
}

test "however a crowd's requests end, each gets its reply, and no event ends over 250" {
  var relay = Relay(worker_timeout)
  now = Clock.monotonic()
  callers = add_crowd(edit relay, now)
  outcome: Outcome = each(:ok(Frozen.of("yes")), :invalid(Frozen.of("no")), :failed, :timeout)
  while relay.open_request_count() > 0 {
    var open_before = relay.open_request_count()
    worker = relay.add_worker("fake", "users", 1, now)
    [:batch(number, [item])] = relay.take_messages(worker) else panic("the worker got no item")
    match outcome {
      :ok(text) => relay.answer(worker, item.id, text.value, now)
      :invalid(reason) => relay.reject(worker, number, reason.value, now)
      :timeout => while relay.open_request_count() > 0 {
        relay.run_timers(now + 1m)
        expect open_before - relay.open_request_count() <= 250
        open_before = relay.open_request_count()
      }
      else => {}
    }

    relay.remove_worker(worker, now)
    expect open_before - relay.open_request_count() <= 250
  }

  for caller in callers {
    var replies = List<Message>()
    while relay.outboxes.has_messages(caller) { replies.append(relay.take_messages(caller)) }
    expect replies.size == 7_000
      and replies.all(reply => reply is :reply(_, its) and its == outcome)
  }
}

// Returns a relay with a bulk job, and the job's size. Its requests are all different, and have all
// been given two seconds.
fn draw_bulk_job(edit rng: random.Rng) -> (Driver, Int) {
  var driver = new_driver(1 + rng.below(10))
  size = rng.below(2_000)
  interval = rng.below(3) * 100us
  for i in 0..size {
    ask = Ask { tag: "t{i}", question: Question { kind: "bulk", payload: "{i}" }, time_allowed: 2s }
    driver.relay.ask(rng.choice(driver.callers) else never, ask, true, driver.now)
    driver.now += interval
  }

  (driver, size)
}

// Nobody else is served during an event, and each request that it passes over or ends adds about
// 10 µs to it. So this checks that there are few of those.
fn Driver.apply(edit self, event: fn(edit Relay)) {
  open_before = @relay.open_request_count()
  passed_over_before = passed_over_count(@relay, "bulk", @now)
  event(edit @relay)
  ended = open_before - @relay.open_request_count()
  expect ended <= 200 and passed_over_count(@relay, "bulk", @now) - passed_over_before <= 500
}

test "a flood of requests that are passed over can't keep a free worker from getting a batch" {
  var world = world_with(FakeWorker { ..bulk_worker, fixed: 500ms })
  world.ask_for("first", 5s)
  for tag in burst_of(2_000) { world.ask_for(tag, 5s) }

  // Its one batch suggests that a full one would take 25 s. The timers get no turn from here on.
  worker = world.workers.keys()[0]
  now = world.now + 500ms
  world.relay.answer(worker, LookupId(1), "yes", now)
  for i in 0..100 {
    question = Question { kind: "users", payload: "flood{i}" }
    world.relay.ask(world.callers[0], Ask { tag: "t{i}", question, time_allowed: 5s }, true, now)
  }

  expect world.relay.take_messages(worker) is [:batch(_, _)]
}

test "however a bulk job runs out of time, no event is long, and a bystander is on time" (
  seed: u64,
) {
  set_time_limit(120s)
  var rng = random.new(seed)
  var (driver, job_size) = draw_bulk_job(edit rng)
  bystander = driver.relay.add_caller()
  asked_at = driver.now
  for tag in ["a", "b", "c"] {
    ask = Ask { tag, question: Question { kind: "other", payload: tag }, time_allowed: 2s }
    driver.relay.ask(bystander, ask, true, asked_at)
  }

  // Workers may join when it's too late to plan for some of it, or when all of it has run out.
  driver.now += [1_700ms, 1_950ms, 3s][rng.below(3)]
  var workers = List<ConnectionId>(), bystander_replies = 0
  while driver.relay.open_request_count() > 0 {
    now = driver.now
    if workers.size < 3 and rng.below(4) == 0 {
      driver.apply(relay => workers.push(relay.add_worker("fake", "bulk", 50, now)))
    }

    driver.apply(relay => relay.run_timers(now))
    bystander_replies += driver.take_all(bystander).size
    expect bystander_replies == if now >= asked_at + 2s { 3 } else { 0 }

    // No worker is kept busy with requests whose `timeout` is overdue.
    for id in workers {
      expect driver.take_all(id).is_empty() or now <= asked_at + 2s
    }

    driver.now = max(now + 1ms, driver.relay.next_timer() else now)
  }

  replies = (copy driver.callers).flat_map(id => driver.take_all(id))
  expect replies.size == job_size and replies.all(reply => reply is :reply(_, :timeout))
}

test "however a bulk job leaves, no event is long, and only what's still wanted is sent" (
  seed: u64,
) {
  set_time_limit(120s)
  var rng = random.new(seed)
  var (driver, job_size) = draw_bulk_job(edit rng)
  var wanted = Set<Text>()
  bystander = driver.relay.add_caller()
  now = driver.now
  callers = copy driver.callers
  driver.apply(relay => {
    for caller in callers { relay.leave(caller) }
  })

  worker = driver.relay.add_worker("fake", "bulk", 1 + rng.below(50), now)
  for step in 0..100 {
    // The bystander may ask the same as the bulk job did.
    payload = "{rng.below(2 * job_size + 1)}"
    wanted.add(payload)
    ask = Ask { tag: "t{step}", question: Question { kind: "bulk", payload }, time_allowed: 1s }
    driver.apply(relay => relay.ask(bystander, ask, true, now))
    driver.apply(relay => relay.run_timers(now))
    driver.answer_all(worker, wanted)
    driver.apply(relay => relay.clear_away())
  }

  while driver.relay.next_timer() is some(time) {
    driver.now = max(driver.now, time)
    driver.relay.run_timers(driver.now)
    driver.answer_all(worker, wanted)
  }

  replies = driver.take_all(bystander)
  expect replies.size == 100 and replies.all(reply => reply is :reply(_, :ok(_)))
  expect not driver.relay.has_any_to_clear_away() and callers_of(driver.relay) == [bystander]
}

fn steps_so_far() -> Int {
  runtime.read(:test_steps) else panic("a test counts its steps")
}

// This counts all that an event does, where `apply` only counts the requests that it ends or passes
// over. Just sending the largest batch takes over a million steps.
fn Driver.apply_briefly(edit self, event: fn(edit Relay)) {
  start = steps_so_far()
  event(edit @relay)
  expect steps_so_far() - start <= 3_000_000
}

type Ending = disconnect | reject | answer | hang

test "however many workers' batches end together, and however they end, no event is long" {
  set_time_limit(120s)
  var driver = new_driver(1)
  hold = each(0s, 1h)
  for tag in burst_of(1_000) { driver.ask(0, tag, tag, 1h, hold) }

  // One large worker takes it all, and then the other if it's hurried, which gets it barred. Many
  // small ones stand free beside them.
  var workers = List<ConnectionId>()
  for limit in [1_000, 1_000] + List.filled(100, each(1, 10)) {
    workers.push(driver.relay.add_worker("fake", "users", limit, driver.now))
    if limit == 1_000 { driver.now += 1s }
    while driver.is_timer_due() { driver.relay.run_timers(driver.now) }
  }

  ending = each(Ending.all)
  if ending is :hang { driver.now += worker_timeout }
  now = driver.now
  for id in workers {
    if ending is :disconnect { driver.apply_briefly(relay => relay.remove_worker(id, now)) }
    if ending is :disconnect | :hang { continue }
    [:batch(number, items)] = driver.take_all(id) else continue
    driver.apply_briefly(relay => {
      if ending is :reject {
        relay.reject(id, number, "no", now)
      } else {
        relay.answer(id, items[0].id, "yes", now)
      }
    })
  }

  while driver.is_timer_due() { driver.apply_briefly(relay => relay.run_timers(now)) }
}

fn Driver.answer_all(edit self, worker: ConnectionId, wanted: Set<Text>) {
  while @relay.take_messages(worker) is [:batch(_, items)] {
    for item in items {
      expect wanted.has(item.question.payload)
      @relay.answer(worker, item.id, "yes", @now)
    }
  }
}

test "a hurried request leaves a batch as soon as that's stuck, and the others stay" {
  var world = world_with_timed(crew_size: 2)
  start = world.now
  world.next_batch_delay = 1h
  world.ask_for("patient", 2s)
  for tag in ["a", "b"] { world.ask_for(tag, 2s, hold: 20ms) }
  world.pass(2s)

  // The first batch should have taken 10.3 ms.
  expect world.batches.map(batch => (batch.size, batch.sent_at - start))
    == [(3, 20ms), (2, 90_600us)]
  expect world.count("ok") == 2 and world.timeouts == ["patient"]
}

test "a request leaves a stuck batch as soon as it's hurried" {
  var world = world_with_timed(crew_size: 2)
  start = world.now
  world.next_batch_delay = 1h
  world.ask_for("limited", 2s, hold: 500ms)
  world.ask_for("named", 2s)
  world.ask_for("canceled", 2s, hold: 0s)
  world.cancel(RequestId { caller: world.callers[0], tag: "canceled" })
  world.pass(300ms)
  world.hurry(RequestId { caller: world.callers[0], tag: "named" })
  world.pass(2s)
  expect world.batches.map(batch => batch.sent_at - start) == [0s, 300ms, 500ms]
  expect world.count("ok") == 2
}

test "a hurried question that hangs workers is sent to just two, and times out at its deadline" {
  var world = world_with_timed(crew_size: 3)
  world.ask_for("tar", 2s, hold: 20ms)
  world.pass(2s)
  expect world.batches.size == 2 and world.timeouts == ["tar"]
}

// A plain model of the search for bad items, which remembers every half that there has been.
data Search {
  line: List<List<LookupId>> = [],  // the halves that are still to be sent, or what's left of them
  rejected: List<(List<LookupId>, List<LookupId>)> = [],  // the halves of each, in both orders
  answered: Set<LookupId> = Set(),
}

fn Search.halve(edit self, items: [LookupId], is_rejected: Bool) {
  first = copy items[..(items.size + 1) / 2]
  second = copy items[first.size..]
  @line.append([first, second])
  if not is_rejected { return }
  @rejected.retain(((one, other)) => not (one + other).any(item => items.has(item)))
  @rejected.append([(first, second), (second, first)])
}

fn Search.answer(edit self, item: LookupId, wanted: Set<LookupId>) {
  @answered.add(item)
  (_, other) = copy (@rejected.first_where(
    ((half, _)) => half.has(item) and half.all(its => @answered.has(its))
  ) else return)

  suspects = other.filter(its => wanted.has(its))
  if suspects.size > 1 and @line.has(other) {
    @line.retain(half => half != other)
    @halve(suspects, is_rejected: true)
  }
}

// Checks that a batch is all that fits of one half.
fn Search.send(edit self, items: [LookupId], limit: Limit, wanted: Set<LookupId>) {
  position = @line.find_where(half => half.has(items[0])) else panic("it isn't in a half")
  half = @line.remove(position).filter(item => wanted.has(item))
  expect items.size == min(half.size, limit) and items.all(item => half.has(item))
  @line.push(half.filter(item => not items.has(item)))
}

fn World.wanted_items(self) -> Set<LookupId> {
  Set.of(@open.values().map(open => @sent[open.question]))
}

// No time passes here, so no batch is stuck.
test "a half is skipped just when it's unsent and the other has been answered in full" (seed: u64) {
  var world = new_world(2), rng = random.new(seed), search = Search {}
  bad_share = [4, 16, 40][rng.below(3)]
  for i in 0..2 + rng.below(40) {
    world.ask_for(if rng.below(bad_share) == 0 { "bad{i}" } else { "{i}" }, 1h)
  }

  world.add_worker(bulk_worker)
  var step = 0
  while rng.choice(world.open.keys()) is some(request) {
    step += 1
    sent_count = world.batches.size
    id = rng.choice(world.workers.keys()) else never
    worker = copy world.workers[id]
    owed = worker.owed.map(item => item.id)
    match rng.below(40) {
      0 | 1 => world.cancel(request)
      2 => {
        // This may put the second half ahead of the first.
        urgent = RequestId { caller: world.callers[1], tag: "t{step}" }
        world.ask(urgent, copy world.open[request].question, 30m - step * 1s)
      }
      3 | 4 => {
        if world.workers.size > 2 or rng.below(3) > 0 {
          search.halve(owed, is_rejected: false)
          world.drop_worker(id)
        }

        world.add_worker(FakeWorker { ..bulk_worker, limit: [1, 3, 50][rng.below(3)] })
      }
      5 => world.workers[id].has_bad_item = false  // It answers even the bad ones this time.
      else => if worker.owed.last() is some(item) {
        answers_first = rng.below(4) == 0
        if worker.has_bad_item and (is_bad(item.question) or not answers_first) {
          if worker.batch_size > 1 { search.halve(owed, is_rejected: true) }
        } else {
          search.answer(item.id, world.wanted_items())
        }

        world.work(id, answers_first)
      }
    }

    for batch in world.batches[sent_count..] {
      receiver = world.workers[batch.worker]
      search.send(receiver.owed.map(item => item.id), receiver.limit, world.wanted_items())
    }
  }
}

fn World.payloads_at(self, id: ConnectionId) -> Text {
  @workers[id].owed.map(item => copy item.question.payload).join(" ")
}

// Returns a world whose only worker has rejected these, and has been sent the first half.
fn world_with_rejection(payloads: Str) -> (World, ConnectionId) {
  var world = new_world(1)
  for payload in payloads.words() { world.ask_for(payload, 1m) }
  world.add_worker(bulk_worker)
  id = world.workers.keys()[0]
  world.work(id)
  (world, id)
}

test "a canceled item that's answered all the same counts toward its half" {
  var (world, id) = world_with_rejection("a b c d e f bad h")
  world.cancel(RequestId { caller: world.callers[0], tag: "c" })
  for _ in 0..4 { world.work(id) }
  expect world.payloads_at(id) == "e f"
}

test "a half is sent whole if an item of the other was dropped, since that may be the bad one" {
  var (world, id) = world_with_rejection("a b c d e f bad h")
  for _ in 0..3 { world.work(id) }
  world.drop_worker(id)
  world.cancel(RequestId { caller: world.callers[0], tag: "a" })
  world.add_worker(bulk_worker)
  expect world.payloads_at(world.workers.keys()[0]) == "e f bad h"
}

test "when the bad item is withdrawn from a half that's skipped, nobody else is blamed" {
  var (world, _) = world_with_rejection("a b c d e f bad h")
  world.pass(each(0ms, 15ms))
  world.cancel(RequestId { caller: world.callers[0], tag: "bad" })
  world.pass(1s)
  expect world.count("ok") == 7
}

test "a half that two workers have both rejected is still skipped" {
  var world = new_world(1)
  for tag in "a b c d e f bad h".words() { world.ask_for(tag, 1m, hold: 0s) }
  world.next_batch_delay = 1h
  for _ in 0..2 { world.add_worker(bulk_worker) }
  [stuck, spare] = world.workers.keys() else never
  world.pass(1s)
  world.work(spare)
  world.work(stuck)

  // Each rejection has put the first half in line.
  expect [stuck, spare].all(id => world.payloads_at(id) == "a b c d")
  for _ in 0..4 { world.work(spare) }
  expect world.payloads_at(spare) == "e f"
  world.pass(1s)
  expect world.count("ok") == 7 and world.count("invalid") == 1
}

const healthy_worker = FakeWorker { ..bulk_worker, per_item: 0s, restart_time: 100ms }

const broken_worker = FakeWorker { ..healthy_worker, fixed: 2ms, is_broken: true }

test "a broken replica beside healthy workers costs nobody their answer" {
  var world = world_with_timed(healthy_worker, each(4, 1), sizes: [1])
  for _ in 0..8 { world.add_worker(broken_worker) }
  world.stream(200, 50ms, 1s, i => "{i}")
  expect world.count("ok") == 200
}

test "a question that makes any worker disconnect fails with the third, though they rejoin" {
  var world = world_with_timed(healthy_worker, each(4, 2, 1), sizes: [1])
  world.ask_for("poison", 5s, hold: 0s)
  world.pass(5s)
  expect world.count("failed") == 1 and world.batches.size == 3
}

test "workers that have never answered fail nobody, while one that has is there" (seed: u64) {
  var rng = random.new(seed)

  // Those that have answered may be busy, and may be slow enough to seem stuck.
  slow_batches = List.filled_by(rng.below(3), _ => 2 + rng.below(20))
  healthy = FakeWorker { ..healthy_worker, slow_batches, slow_by: rng.below(300) * 1ms }
  var world = world_with_timed(healthy, 1 + rng.below(3), sizes: [1])
  for _ in 0..1 + rng.below(12) {
    fixed = (1 + rng.below(20)) * 1ms
    world.add_worker(FakeWorker { ..broken_worker, fixed, restart_time: rng.below(3) * 50ms })
  }

  for i in 0..40 {
    world.ask_for("{i}", 5s, hold: draw_hold(edit rng))
    world.pass(rng.below(3) * 20ms)
  }

  world.pass(5s)
  expect world.count("ok") == 40
}
