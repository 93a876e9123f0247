// Rules 6 and 12: a hurried request isn't held, and takes nobody's place in line.
import random
import ../book { RequestId }
import ../protocol { Question }
import ../relay { next_dispatch }
import ./driver { driver_with_worker }
import ./world { bulk_worker, burst_of, FakeWorker, World, world_with_timed }

// Has callers each ask one question after another, and returns how many replies each one got.
fn World.ask_one_by_one(
  edit self,
  caller_count: Size,
  hold: Duration,
  until: fn(World) -> Bool,
) -> List<Int> {
  var counts = List.filled(caller_count, -1)
  loop {
    for i in 0..caller_count {
      request = RequestId { caller: @callers[i], tag: "t" }
      if @open.has(request) { continue }
      counts[i] += 1
      @ask(request, Question { kind: "users", payload: "{i}/{counts[i]}" }, 2s, hold: hold)
    }

    if until(self) { return counts }
    @pass(1ms)
  }
}

test "with a hold limit of 20 ms, a hundred questions asked one by one take three seconds" {
  var world = world_with_timed()
  start = world.now
  expect world.ask_one_by_one(1, 20ms, later => later.count("ok") == 100) == [100]
  expect world.now - start == 3_100ms
}

test "without a hold limit, each question asked one by one takes over a second" {
  var world = world_with_timed()
  start = world.now
  expect world.ask_one_by_one(1, 1h, later => later.count("ok") == 1) == [1]
  expect world.now - start > 1s
}

test "callers with a hold limit still share batches, and a slow batch makes none of them late" {
  slow_batches = List.filled_by(10, i => 30 * (i + 1))
  var world = world_with_timed(FakeWorker { ..bulk_worker, slow_batches, slow_by: 150ms })
  end = world.now + 5s
  counts = world.ask_one_by_one(10, 20ms, later => later.now >= end)
  expect world.timeouts == [] and counts.all(count => count >= 100)
  expect world.batches.sum(batch => batch.size) >= 5 * world.batches.size
}

test "hurrying the last of thirty questions sends them all in one batch" {
  var world = world_with_timed()
  for tag in burst_of(30) { world.ask_for(tag, 2s) }
  world.hurry(RequestId { caller: world.callers[0], tag: "other" })
  world.hurry(RequestId { caller: world.callers[1], tag: "burst0" })
  world.pass(500ms)
  expect world.batches == []
  world.hurry(RequestId { caller: world.callers[0], tag: "burst29" })
  expect world.batches.map(batch => batch.size) == [30]
  world.pass(13ms)
  expect world.count("ok") == 30
}

test "a tag that was hurried is held again when it's next used" {
  var world = world_with_timed()
  world.ask_for("first", 2s, hold: 0s)
  world.ask_for("shared", 2s)
  request = RequestId { caller: world.callers[1], tag: "t" }
  for is_hurried in [true, false] {
    world.cancel(request)
    world.ask(request, Question { kind: "users", payload: "shared" }, 2s)
    if is_hurried { world.hurry(request) }
  }

  world.pass(1s)
  expect world.batches.size == 1
}

test "the first of identical requests to be hurried counts, unless it's withdrawn first" {
  var world = world_with_timed()
  start = world.now
  world.ask_for("shared", 2s)
  second = RequestId { caller: world.callers[1], tag: "t" }
  world.ask(second, Question { kind: "users", payload: "shared" }, 2s, hold: 300ms)
  world.pass(100ms)
  ending = each("stays", "cancels", "leaves")
  if ending == "cancels" { world.cancel(second) }
  if ending == "leaves" { world.drop_caller(second.caller) }
  world.pass(2s)
  [batch] = world.batches else panic("there should be one batch")
  expect batch.size == 1 and world.count("ok") == if ending == "stays" { 2 } else { 1 }
  expect if ending == "stays" { batch.sent_at == start + 300ms } else { batch.sent_at > start + 1s }
}

test "a hurried request whose question is with a worker doesn't end anyone else's hold" {
  var world = world_with_timed(crew_size: 2)
  start = world.now
  world.ask_for("sent", 2s, hold: 0s)
  world.ask_for("patient", 2s)
  question = Question { kind: "users", payload: "sent" }
  world.ask(RequestId { caller: world.callers[1], tag: "t" }, question, 2s, hold: 0s)
  world.pass(1s)
  expect world.batches.map(batch => batch.sent_at) == [start] and world.count("ok") == 2
}

test "a hurried request stays behind those with earlier deadlines" {
  var world = world_with_timed(FakeWorker { ..bulk_worker, limit: 1, fixed: 100ms })
  world.ask_for("first", 2s)
  world.ask_for("c", 5s, hold: 0s)
  world.ask_for("a", 1s)
  world.ask_for("b", 1_500ms)
  for payload in ["a", "b", "c"] {
    world.pass(101ms)
    expect world.workers.values()[0].owed.map(item => copy item.question.payload) == [payload]
  }

  world.pass(101ms)
  expect world.count("ok") == 4
}

// The deadlines here are too far off to matter, so the limits alone say exactly what's sent.
test "a batch leaves just when it's full or has a hurried request, earliest deadlines first" (
  seed: u64,
) {
  var rng = random.new(seed)
  limit = 2 + rng.below(6)
  var world = world_with_timed(FakeWorker { ..bulk_worker, limit, per_item: 0s })
  id = world.workers.keys()[0]
  for step in 0..300 {
    request = RequestId { caller: world.callers[rng.below(2)], tag: "t{rng.below(8)}" }
    sent_count = world.batches.size
    match rng.below(12) {
      0..=2 => if not world.open.has(request) {
        question = Question { kind: "users", payload: "{rng.below(12)}" }
        deadline = (1 + rng.below(50)) * 1m + step * 20us  // No two are planned for the same time.
        world.ask(request, question, deadline, hold: [0s, 3ms, 20ms, 1h, 1h][rng.below(5)])
      }
      3 => world.hurry(request)
      4 => world.cancel(request)
      else => world.pass(1ms)
    }

    batch = if world.batches.size > sent_count { copy world.workers[id].owed } else { [] }
    payloads = batch.map(item => copy item.question.payload)
    unsent = world.open.values()
      .filter(open => world.is_unsent(open.question) or payloads.has(open.question.payload))
      .sorted_by(open => open.deadline - open.margin)
    var line = List<Text>()
    for open in unsent { line.push_unique(open.question.payload) }

    is_free = not batch.is_empty() or world.workers[id].owed.is_empty()
    is_due = line.size >= limit or unsent.any(open => open.hurried_at <= world.now)
    expect payloads == line.first_items(if is_free and is_due { limit } else { 0 })
  }
}

test "a caller that's still being cleared away ends nobody's hold" {
  var (driver, worker) = driver_with_worker()
  driver.ask(0, "patient", "shared", 1m, 200ms)
  for tag in burst_of(1_200) { driver.ask(1, tag, "shared", 1m, 100ms) }
  driver.relay.leave(driver.callers[1])
  driver.relay.clear_away()
  for _ in 0..5 { driver.relay.run_timers(driver.now + 100ms) }
  expect driver.take_all(worker) == [] and next_dispatch(driver.relay) == driver.now + 200ms
  driver.relay.run_timers(driver.now + 200ms)
  expect driver.take_all(worker) is [:batch(_, [_])]
}

test "overdue timeouts neither keep a hurried request waiting, nor end a patient one's hold" {
  var (driver, worker) = driver_with_worker()
  driver.ask(0, "patient", "shared", 1m, 1h)
  for tag in burst_of(2_000) { driver.ask(1, tag, "shared", 1s, 100ms) }

  // The timers are late. These runs pass them all over, but only time out half of them.
  driver.now += 2s
  for _ in 0..10 { driver.relay.run_timers(driver.now) }
  expect driver.take_all(worker) == [] and driver.relay.open_request_count() == 1_001
  driver.relay.hurry(driver.callers[0], "patient", driver.now)
  expect driver.take_all(worker) is [:batch(_, [_])]
}
