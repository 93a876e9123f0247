// Rules 7 and 8: a batch takes along all that it can, and makes nobody late. load.tests has longer
// runs of rule 7.
import random
import ../book { RequestId }
import ../protocol { Question }
import ./world { bulk_worker, burst_of, FakeWorker, new_world, world_with_timed }

test "a request that was passed over goes with the next batch that has room and time for it" {
  var world = world_with_timed(FakeWorker { ..bulk_worker, fixed: 100ms })

  // Its last 5% is too little to plan for, but it's enough to be in time.
  world.ask_for("first", 150ms)
  world.ask_for("tight", 205ms)
  world.ask_for("other", 300ms)
  world.pass(1s)
  expect world.timeouts == []
}

test "requests that were passed over don't make each other late" {
  var world = world_with_timed(FakeWorker { ..bulk_worker, fixed: 1ms, per_item: 20ms })
  world.ask_for("first", 30ms)
  for i in 0..30 { world.ask_for("patient{i}", 1m) }
  for tag in burst_of(40) { world.ask_for(tag, 500ms) }
  world.pass(1m)

  // There's time for 22 of the burst after the first batch, with 5% to spare. That leaves 38
  // ms, which is enough for one more.
  expect world.timeouts.size == 17
}

test "an urgent request gets a small batch if the full ones that are waiting have an hour to spare" {
  var world = world_with_timed(FakeWorker { ..bulk_worker, fixed: 1ms, per_item: 2ms })
  for tag in burst_of(200) { world.ask_for(tag, 1h) }

  // The worker is free in 11 ms. A full batch would then take 101 ms, and this alone 3 ms.
  world.pass(90ms)
  world.ask_for("urgent", 80ms)
  world.pass(1h)
  expect world.timeouts == []
}

test "patient requests never cost an urgent one its answer, if the worker is free in time" (
  seed: u64,
) {
  var rng = random.new(seed)
  fixed = (1 + rng.below(50)) * 1ms
  per_item = rng.below(20) * 1ms
  var world =
    world_with_timed(FakeWorker { ..bulk_worker, limit: 2 + rng.below(20), fixed, per_item })
  for tag in burst_of(rng.below(100)) { world.ask_for(tag, 1h) }
  world.pass(rng.below(100) * 1ms)

  // It may ask the same as one of them, if that hasn't been sent.
  unsent = world.open.values().map(open => open.question).filter(asked => not world.sent.has(asked))
  own = Question { kind: "users", payload: "own" }
  question = if rng.below(2) == 0 { rng.choice(unsent) else own } else { own }
  free_in = world.free_at(world.workers.keys()[0]) - world.now
  time_allowed = free_in + fixed + per_item + (1 + rng.below(100)) * 1ms
  world.ask(RequestId { caller: world.callers[0], tag: "urgent" }, question, time_allowed)
  world.pass(1h)
  expect world.timeouts == []
}

test "taking others along doesn't make late the more urgent of two who share a lookup" {
  var world = world_with_timed(FakeWorker { ..bulk_worker, fixed: 1ms, per_item: 20ms })
  world.ask_for("first", 30ms)
  for i in 0..30 { world.ask_for("patient{i}", 1m) }
  world.ask_for("shared", 500ms)
  world.ask(
    RequestId { caller: world.callers[0], tag: "urgent" },
    Question { kind: "users", payload: "shared" },
    100ms,
  )
  for tag in burst_of(10) { world.ask_for(tag, 490ms) }
  world.pass(1m)
  expect world.timeouts == []
}

test "an urgent request doesn't wait as long as the patient half that has its lookup" {
  var world = new_world(1)
  for tag in ["bad", "shared"] { world.ask_for(tag, 1h) }
  world.add_worker(FakeWorker { ..bulk_worker, limit: 2, fixed: 50ms })
  for tag in burst_of(100) { world.ask_for(tag, 1m) }

  // The first batch has been rejected by now, and its halves are behind the burst.
  world.pass(60ms)
  world.ask(
    RequestId { caller: world.callers[0], tag: "urgent" },
    Question { kind: "users", payload: "shared" },
    500ms,
  )
  world.pass(1m)
  expect world.timeouts == []
}

test "a worker that's free finds the one request in thousands that it has time for" {
  var world = world_with_timed(FakeWorker { ..bulk_worker, fixed: 100ms })
  world.ask_for("first", 110ms)
  for tag in burst_of(1_200) { world.ask_for(tag, 150ms) }
  world.ask_for("last", 230ms)
  world.pass(1s)
  expect world.timeouts.size == 1_200 and not world.timeouts.has("last")
}

// What this checks is in `check_who_was_taken`.
test "under mixed deadlines, a batch takes all that it can without making anyone late" (seed: u64) {
  var world = new_world(1), rng = random.new(seed)
  for _ in 0..=rng.below(2) {
    fixed = [1ms, 30ms, 100ms][rng.below(3)]
    per_item = [0s, 1ms, 20ms][rng.below(3)]
    slow_batches = List.filled_by(rng.below(5), _ => rng.below(20))
    slow_by = rng.below(200) * 1ms
    limit = 1 + rng.below(20)
    world.add_worker(FakeWorker { kind: "users", limit, fixed, per_item, slow_batches, slow_by })
  }

  payload_count = [10, 1_000][rng.below(2)]
  for i in 0..150 {
    payload = if rng.below(100) == 0 { "bad" } else { "{rng.below(payload_count)}" }
    deadline = (1 + rng.below([100, 400, 3_000][rng.below(3)])) * 1ms
    caller = world.callers[0]
    world.ask(RequestId { caller, tag: "t{i}" }, Question { kind: "users", payload }, deadline)
    if rng.below(8) == 0 {
      world.cancel(RequestId { caller, tag: "t{i - rng.below(10)}" })
    }

    if rng.below(4) == 0 { world.pass(rng.below(100) * 1ms) }
  }

  world.pass(3s)
  expect world.open.is_empty()
}
