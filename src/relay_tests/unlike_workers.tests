// Rules 6 and 7 among workers of unlike speeds: which one gets a batch, and when a busy one is
// waited for.
import random
import ../book { RequestId }
import ../protocol { Question }
import ./world {
  bulk_worker, burst_of, draw_hold, FakeWorker, new_world, World, world_with, world_with_timed,
}

// Returns a world with two free workers, which have both been timed on batches of two sizes. One
// takes `bulk_time` over any batch, and the other takes 30 ms over each item.
fn world_with_bulk_and_nimble(bulk_time: Duration = 100ms) -> World {
  var world = world_with_timed(FakeWorker { ..bulk_worker, fixed: bulk_time, per_item: 0s })
  world.add_worker(FakeWorker { ..bulk_worker, fixed: 0s, per_item: 30ms })
  for size in [1, 2] {
    for tag in burst_of(size) { world.ask_for(tag, 1s) }
    world.pass(1s)
  }

  world
}

test "the wait for a busy worker doesn't hold a passed-over request that a free one can answer" {
  var world = world_with_bulk_and_nimble()
  for tag in burst_of(50) { world.ask_for(tag, 1m) }
  world.ask_for("first", 40ms)

  // The nimble worker is free in 30 ms. These ten are better off waiting for the other.
  for i in 0..10 { world.ask_for("waiting{i}", 280ms) }
  world.ask_for("urgent", 80ms)
  world.pass(1s)
  expect world.timeouts == []
}

test "the wait for a busy worker doesn't hold a half" {
  var world = world_with_bulk_and_nimble()
  for tag in burst_of(50) { world.ask_for(tag, 1m) }
  world.ask_for("first", 40ms)
  world.ask_for("good", 125ms)
  world.ask_for("bad", 1s)
  world.pass(40ms)

  // The nimble worker rejects those two at 90 ms, and the other is busy until 100 ms.
  for i in 0..10 { world.ask_for("waiting{i}", 280ms) }
  world.pass(1s)
  expect world.timeouts == []
}

test "a request that was passed over goes to a free worker that has time for it" {
  var world = world_with_bulk_and_nimble()
  for tag in burst_of(20) { world.ask_for(tag, 1m) }
  world.ask_for("urgent", 50ms)
  world.pass(1m)
  expect world.timeouts == []
}

test "patient halves don't take the worker that an urgent request was being held for" {
  var world = world_with_bulk_and_nimble(bulk_time: 300ms)
  for tag in burst_of(49) + ["bad"] { world.ask_for(tag, 1m) }

  // Only the nimble worker has time for this. The other rejects its batch 10 ms later.
  world.pass(290ms)
  world.ask_for("urgent", 200ms)
  world.pass(1m)
  expect world.timeouts == []
}

test "a hurried request waits for a busy worker, but only while there's a reason to" {
  var world = world_with_bulk_and_nimble(bulk_time: 300ms)
  for tag in burst_of(50) { world.ask_for(tag, 1m) }
  start = world.now

  // The nimble worker would need 900 ms for these, so they wait for the other.
  for i in 0..28 { world.ask_for("patient{i}", 1m) }
  world.ask_for("urgent", 800ms)
  world.ask_for("hurried", 1m, hold: each(0s, 50ms))
  world.pass(50ms)
  cancels = each(false, true)
  if cancels {
    world.cancel(RequestId { caller: world.callers[0], tag: "urgent" })
  }

  world.pass(2s)
  expect world.batches.last()?.sent_at == start + if cancels { 50ms } else { 300ms }
  expect world.timeouts == []
}

// Returns a world with two bulk workers, which are free. One took 2 s over each of its first
// `timed_count` batches, and will until it has had `slow_count`.
fn world_with_laggard(timed_count: Size, slow_count: Size) -> World {
  slow_batches = List.filled_by(slow_count, i => i + 1)
  var world = world_with(FakeWorker { ..bulk_worker, slow_batches, slow_by: 2s })
  for tag in burst_of(timed_count) {
    world.ask_for(tag, 5s)
    world.pass(5s)
  }

  world.add_worker(bulk_worker)
  for i in 0..=bulk_worker.limit { world.ask_for("training{i}", 1m) }
  world.ask_for("last", 1s)
  world.pass(1m)
  world
}

test "a worker that's too slow doesn't take part of a burst that a quicker one has time for" {
  var world = world_with_laggard(timed_count: 2, slow_count: 100)
  for tag in burst_of(300) { world.ask_for(tag, 1s) }
  world.pass(1s)
  expect world.timeouts == []
}

test "a worker that was too slow only over its first batch helps at once with an overload" {
  var world = world_with_laggard(timed_count: 1, slow_count: 1)
  world.stream(5_000, 200us, 100ms, i => "{i}")
  expect world.timeouts == []
}

test "a worker that was too slow for longer is still tried in an overload, and soon helps" {
  var world = world_with_laggard(timed_count: 2, slow_count: 2)
  world.stream(5_000, 200us, 100ms, i => "{i}")

  // One worker would lose a third of them. Here none is lost after the first half second.
  expect world.timeouts.all(tag => tag.trim_prefix("t").to_int() is some(i) and i < 2_500)
}

// Workers of unlike speeds often wait for each other.
fn play_unlike_workers(seed: u64, request_count: Size, bad_interval: Int, is_hurrying: Bool) {
  var world = new_world(1), rng = random.new(seed)
  for _ in 0..2 + rng.below(2) {
    fixed = [1ms, 20ms, 100ms, 300ms][rng.below(4)]
    per_item = [0s, 1ms, 30ms][rng.below(3)]
    world.add_worker(FakeWorker { kind: "users", limit: 1 + rng.below(10), fixed, per_item })
  }

  for i in 0..request_count {
    payload = if rng.below(bad_interval) == 0 { "bad{i}" } else { "{rng.below(30)}" }
    deadline = (1 + rng.below([100, 400, 2_000][rng.below(3)])) * 1ms
    hold = if is_hurrying { draw_hold(edit rng) } else { 1h }
    request = RequestId { caller: world.callers[0], tag: "t{i}" }
    world.ask(request, Question { kind: "users", payload }, deadline, hold: hold)
    if rng.below(2) == 0 { world.pass(rng.below(60) * 1ms) }
    if is_hurrying and rng.below(4) == 0 { world.cancel(request) }
    if is_hurrying and rng.below(10) == 0 { world.hurry(request) }
  }

  world.pass(2s)
  expect world.open.is_empty()
}

// What this checks is in `check_who_is_held`.
test "among quick and slow workers, nobody is held until it's too late" (seed: u64) {
  set_time_limit(120s)
  play_unlike_workers(seed, request_count: 200, bad_interval: 15, is_hurrying: false)
}

// What this checks is in `check_who_is_hurried`.
test "among quick and slow workers, nobody who is hurried waits for a fuller batch" (seed: u64) {
  set_time_limit(120s)
  play_unlike_workers(seed, request_count: 150, bad_interval: 30, is_hurrying: true)
}
