// Rule 6: a batch is held for as long as that's safe, by the costs that have been learned so far.
import random
import ../book { RequestId }
import ../protocol { Name, Question }
import ./world { bulk_worker, burst_of, FakeWorker, new_world, World, world_with }

test "a stream of requests goes out in large batches, and all are in time" {
  var world = new_world(1)
  world.add_worker(bulk_worker)
  world.stream(1_000, 5ms, 500ms, i => "{i}")
  expect world.count("ok") == 1_000
  expect world.batches.size <= 25
}

test "a bad item doesn't make its neighbors late" {
  var world = new_world(1)
  world.add_worker(bulk_worker)
  bad = each(20, 75, 140, 199)
  world.stream(200, 20ms, 500ms, i => if i == bad { "bad" } else { "{i}" })
  expect world.count("ok") == 199 and world.count("invalid") == 1
}

test "a long deadline survives a timer that's a second late" {
  var world = new_world(1)
  world.add_worker(bulk_worker)
  world.stream(1, 0s, 1s, _ => "first")
  world.ask(
    RequestId { caller: world.callers[0], tag: "t" },
    Question { kind: "users", payload: "a" },
    1m,
  )
  world.now = (world.relay.next_timer() else panic("nothing is held")) + 1s
  world.run_timers()
  world.pass(1m)
  expect world.count("ok") == 2
}

test "a bad item in a burst doesn't make the others late" {
  var world = world_with(bulk_worker), burst = burst_of(40)
  burst[20] = "bad"
  world.stream_with_burst(120, 50ms, 500ms, burst)
  expect world.count("ok") == 159 and world.count("invalid") == 1
}

test "a burst is answered, though the worker has only had small batches" {
  var world = world_with(FakeWorker { ..bulk_worker, fixed: 100ms })
  world.stream_with_burst(120, 50ms, 500ms, burst_of(40))
  expect world.count("ok") == 160
}

test "a new worker loses nothing while its costs are being learned" {
  var world = world_with(FakeWorker { ..bulk_worker, fixed: 200ms, per_item: 1ms })
  world.stream(120, 20ms, 1s, i => "{i}")
  expect world.count("ok") == 120
}

// A worker that would keep up with ease if it were simply sent all that's waiting. No more than ten
// steady requests arrive in the time of a full batch, and each allows at least four times that.
data EasyLoad { worker: FakeWorker, interval: Duration, deadline: Duration }

fn draw_easy_load(edit rng: random.Rng) -> EasyLoad {
  fixed = (1 + rng.below(300)) * 1ms
  per_item = [0s, 100us, 1ms, 20ms][rng.below(4)]
  full_batch = fixed + per_item * bulk_worker.limit
  EasyLoad {
    worker: FakeWorker { ..bulk_worker, fixed, per_item },
    interval: full_batch * (1 + rng.below(30)) / 10,
    deadline: full_batch * (40 + rng.below(40)) / 10,
  }
}

test "a worker that has time for every request answers them all" (seed: u64) {
  var rng = random.new(seed)
  load = draw_easy_load(edit rng)
  var world = world_with(load.worker)
  world.stream_with_burst(1 + rng.below(60), load.interval, load.deadline, burst_of(rng.below(41)))
  expect world.timeouts == []
}

test "batches grow even if a deadline leaves no time for two items at the cost of one each" {
  var world = world_with(FakeWorker { ..bulk_worker, fixed: 100ms })
  world.stream(100, 20ms, 205ms, i => "{i}")
  expect world.count("ok") >= 90
}

test "a new worker that turns out to be slow over each item isn't swamped by a burst" {
  var world = world_with(FakeWorker { ..bulk_worker, fixed: 1ms, per_item: 20ms })
  world.stream_with_burst(1, 0s, 500ms, burst_of(40))
  expect world.count("ok") >= 22
}

test "a burst that's too much for the worker is served in part, and spares the other requests" {
  var world = world_with(FakeWorker { ..bulk_worker, fixed: 1ms, per_item: 20ms })
  world.stream_with_burst(60, 100ms, 500ms, burst_of(40))
  expect 40 - world.timeouts.count(tag => tag.starts_with("burst")) >= 15
  expect 60 - world.timeouts.count(tag => tag.starts_with("t")) >= 55
}

// Sends a stream of requests, and returns the tags of those that timed out though they were asked
// after the slow batch had ended.
fn World.stream_past_slow_batch(
  edit self,
  count: Int,
  interval: Duration,
  deadline: Duration,
) -> List<Name> {
  start = @now
  @stream(count, interval, deadline, i => "{i}")
  end = @slow_batch_end else panic("no batch was slow")
  asked_after = List.filled_by(count, i => i).filter(i => start + interval * i >= end)
  @timeouts.filter(tag => asked_after.any(i => tag == "t{i}"))
}

test "one slow batch only costs the few requests that it delayed" {
  worker = FakeWorker { ..bulk_worker, fixed: 200ms, per_item: 1ms }
  var world = world_with(FakeWorker { ..worker, slow_batches: [8], slow_by: 650ms })
  expect world.stream_past_slow_batch(160, 50ms, 1s) == []
  expect world.timeouts.size <= 5
}

test "a worker that has time for every request answers all that come after a slow batch" (
  seed: u64,
) {
  var rng = random.new(seed)
  load = draw_easy_load(edit rng)

  // README.md leaves out a worker's first few batches. This one stays under the worker timeout.
  slow_batches: List<Int> = [4 + rng.below(3)]
  slow_by = min(load.deadline * rng.below(200) / 100, 8s)
  var world = world_with(FakeWorker { ..load.worker, slow_batches, slow_by })
  expect world.stream_past_slow_batch(300, load.interval, load.deadline) == []
}

test "after a second slow batch, requests still go along if they'd be in time but for a third" {
  worker = FakeWorker { ..bulk_worker, fixed: 200ms, per_item: 1ms }
  var world = world_with(FakeWorker { ..worker, slow_batches: [8, 12], slow_by: 650ms })
  world.stream(160, 50ms, 1s, i => "{i}")
  expect world.timeouts.size <= 10
}
