// An overloaded worker still does nearly all that it can. load.tests has rule 15's counts.
import ./world { bulk_worker, FakeWorker, new_world, world_with }

test "at three times its capacity, a worker still does nearly all that it can" {
  var world = new_world(1)
  world.add_worker(bulk_worker)
  world.stream(10_000, 100us, 100ms, i => "{i}")
  expect world.count("ok") >= 3_300
}

test "an overloaded worker that's often slow is allowed for, and still does nearly all it can" {
  slow_batches = List.filled_by(20, i => 5 * (i + 1))
  var world = world_with(FakeWorker { ..bulk_worker, slow_batches, slow_by: 25ms })
  world.stream(10_000, 100us, 100ms, i => "{i}")
  expect world.count("ok") >= 2_600
}

test "a worker whose slow batches outlast every deadline still gets batches that it can finish" {
  slow_batches = List.filled_by(40, i => 5 * (i + 1))
  worker = FakeWorker { ..bulk_worker, fixed: 50ms, per_item: 5ms }
  var world = world_with(FakeWorker { ..worker, slow_batches, slow_by: 130ms })
  world.stream(2_000, 4ms, 150ms, i => "{i}")
  expect world.count("ok") >= 400
}
