// Rule 11: nobody else is served during an event, so none may be long.
import random
import runtime
import ../outboxes { ConnectionId }
import ../protocol { Ask, LookupId, Message, Outcome, Question }
import ../relay { callers_of, passed_over_count, Relay }
import ./driver { add_crowd, Driver, new_driver }
import ./world { bulk_worker, burst_of, FakeWorker, worker_timeout, world_with }

// Nobody else is served during an event, and each reply adds about 10 µs to it.
test "one answer to a popular question doesn't hold up the relay for all who asked" {
  var relay = Relay(worker_timeout)
  now = Clock.monotonic()
  add_crowd(edit relay, now)
  relay.answer(relay.add_worker("fake", "users", 1, now), LookupId(1), "yes", now)
  expect relay.open_request_count() == 21_000 - 250
}

test "however a crowd's requests end, each gets its reply, and no event ends over 250" {
  var relay = Relay(worker_timeout)
  now = Clock.monotonic()
  callers = add_crowd(edit relay, now)
  outcome: Outcome = each(:ok(Frozen.of("yes")), :invalid(Frozen.of("no")), :failed, :timeout)
  while relay.open_request_count() > 0 {
    var open_before = relay.open_request_count()
    worker = relay.add_worker("fake", "users", 1, now)
    [:batch(number, [item])] = relay.take_messages(worker) else panic("the worker got no item")
    match outcome {
      :ok(text) => relay.answer(worker, item.id, text.value, now)
      :invalid(reason) => relay.reject(worker, number, reason.value, now)
      :timeout => while relay.open_request_count() > 0 {
        relay.run_timers(now + 1m)
        expect open_before - relay.open_request_count() <= 250
        open_before = relay.open_request_count()
      }
      else => {}
    }

    relay.remove_worker(worker, now)
    expect open_before - relay.open_request_count() <= 250
  }

  for caller in callers {
    var replies = List<Message>()
    while relay.outboxes.has_messages(caller) { replies.append(relay.take_messages(caller)) }
    expect replies.size == 7_000
      and replies.all(reply => reply is :reply(_, its) and its == outcome)
  }
}

// Returns a relay with a bulk job, and the job's size. Its requests are all different, and have all
// been given two seconds.
fn draw_bulk_job(edit rng: random.Rng) -> (Driver, Int) {
  var driver = new_driver(1 + rng.below(10))
  size = rng.below(2_000)
  interval = rng.below(3) * 100us
  for i in 0..size {
    ask = Ask { tag: "t{i}", question: Question { kind: "bulk", payload: "{i}" }, time_allowed: 2s }
    driver.relay.ask(rng.choice(driver.callers) else never, ask, true, driver.now)
    driver.now += interval
  }

  (driver, size)
}

// Nobody else is served during an event, and each request that it passes over or ends adds about
// 10 µs to it. So this checks that there are few of those.
fn Driver.apply(edit self, event: fn(edit Relay)) {
  open_before = @relay.open_request_count()
  passed_over_before = passed_over_count(@relay, "bulk", @now)
  event(edit @relay)
  ended = open_before - @relay.open_request_count()
  expect ended <= 200 and passed_over_count(@relay, "bulk", @now) - passed_over_before <= 500
}

fn Driver.answer_all(edit self, worker: ConnectionId, wanted: Set<Text>) {
  while @relay.take_messages(worker) is [:batch(_, items)] {
    for item in items {
      expect wanted.has(item.question.payload)
      @relay.answer(worker, item.id, "yes", @now)
    }
  }
}

test "a flood of requests that are passed over can't keep a free worker from getting a batch" {
  var world = world_with(FakeWorker { ..bulk_worker, fixed: 500ms })
  world.ask_for("first", 5s)
  for tag in burst_of(2_000) { world.ask_for(tag, 5s) }

  // Its one batch suggests that a full one would take 25 s. The timers get no turn from here on.
  worker = world.workers.keys()[0]
  now = world.now + 500ms
  world.relay.answer(worker, LookupId(1), "yes", now)
  for i in 0..100 {
    question = Question { kind: "users", payload: "flood{i}" }
    world.relay.ask(world.callers[0], Ask { tag: "t{i}", question, time_allowed: 5s }, true, now)
  }

  expect world.relay.take_messages(worker) is [:batch(_, _)]
}

test "however a bulk job runs out of time, no event is long, and a bystander is on time" (
  seed: u64,
) {
  set_time_limit(120s)
  var rng = random.new(seed)
  var (driver, job_size) = draw_bulk_job(edit rng)
  bystander = driver.relay.add_caller()
  asked_at = driver.now
  for tag in ["a", "b", "c"] {
    ask = Ask { tag, question: Question { kind: "other", payload: tag }, time_allowed: 2s }
    driver.relay.ask(bystander, ask, true, asked_at)
  }

  // Workers may join when it's too late to plan for some of it, or when all of it has run out.
  driver.now += [1_700ms, 1_950ms, 3s][rng.below(3)]
  var workers = List<ConnectionId>(), bystander_replies = 0
  while driver.relay.open_request_count() > 0 {
    now = driver.now
    if workers.size < 3 and rng.below(4) == 0 {
      driver.apply(relay => workers.push(relay.add_worker("fake", "bulk", 50, now)))
    }

    driver.apply(relay => relay.run_timers(now))
    bystander_replies += driver.take_all(bystander).size
    expect bystander_replies == if now >= asked_at + 2s { 3 } else { 0 }

    // No worker is kept busy with requests whose `timeout` is overdue.
    for id in workers {
      expect driver.take_all(id).is_empty() or now <= asked_at + 2s
    }

    driver.now = max(now + 1ms, driver.relay.next_timer() else now)
  }

  replies = (copy driver.callers).flat_map(id => driver.take_all(id))
  expect replies.size == job_size and replies.all(reply => reply is :reply(_, :timeout))
}

test "however a bulk job leaves, no event is long, and only what's still wanted is sent" (
  seed: u64,
) {
  set_time_limit(120s)
  var rng = random.new(seed)
  var (driver, job_size) = draw_bulk_job(edit rng)
  var wanted = Set<Text>()
  bystander = driver.relay.add_caller()
  now = driver.now
  callers = copy driver.callers
  driver.apply(relay => {
    for caller in callers { relay.leave(caller) }
  })

  worker = driver.relay.add_worker("fake", "bulk", 1 + rng.below(50), now)
  for step in 0..100 {
    // The bystander may ask the same as the bulk job did.
    payload = "{rng.below(2 * job_size + 1)}"
    wanted.add(payload)
    ask = Ask { tag: "t{step}", question: Question { kind: "bulk", payload }, time_allowed: 1s }
    driver.apply(relay => relay.ask(bystander, ask, true, now))
    driver.apply(relay => relay.run_timers(now))
    driver.answer_all(worker, wanted)
    driver.apply(relay => relay.clear_away())
  }

  while driver.relay.next_timer() is some(time) {
    driver.now = max(driver.now, time)
    driver.relay.run_timers(driver.now)
    driver.answer_all(worker, wanted)
  }

  replies = driver.take_all(bystander)
  expect replies.size == 100 and replies.all(reply => reply is :reply(_, :ok(_)))
  expect not driver.relay.has_any_to_clear_away() and callers_of(driver.relay) == [bystander]
}

fn steps_so_far() -> Int {
  runtime.read(:test_steps) else panic("a test counts its steps")
}

// This counts all that an event does, where `apply` only counts the requests that it ends or passes
// over. Just sending the largest batch takes over a million steps.
fn Driver.apply_briefly(edit self, event: fn(edit Relay)) {
  start = steps_so_far()
  event(edit @relay)
  expect steps_so_far() - start <= 3_000_000
}

type Ending = disconnect | reject | answer | hang

test "however many workers' batches end together, and however they end, no event is long" {
  set_time_limit(120s)
  var driver = new_driver(1)
  hold = each(0s, 1h)
  for tag in burst_of(1_000) { driver.ask(0, tag, tag, 1h, hold) }

  // One large worker takes it all, and then the other if it's hurried, which gets it barred. Many
  // small ones stand free beside them.
  var workers = List<ConnectionId>()
  for limit in [1_000, 1_000] + List.filled(100, each(1, 10)) {
    workers.push(driver.relay.add_worker("fake", "users", limit, driver.now))
    if limit == 1_000 { driver.now += 1s }
    while driver.is_timer_due() { driver.relay.run_timers(driver.now) }
  }

  ending = each(Ending.all)
  if ending is :hang { driver.now += worker_timeout }
  now = driver.now
  for id in workers {
    if ending is :disconnect { driver.apply_briefly(relay => relay.remove_worker(id, now)) }
    if ending is :disconnect | :hang { continue }
    [:batch(number, items)] = driver.take_all(id) else continue
    driver.apply_briefly(relay => {
      if ending is :reject {
        relay.reject(id, number, "no", now)
      } else {
        relay.answer(id, items[0].id, "yes", now)
      }
    })
  }

  while driver.is_timer_due() { driver.apply_briefly(relay => relay.run_timers(now)) }
}
