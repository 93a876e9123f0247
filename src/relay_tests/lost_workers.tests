// Rule 14: which lost workers count toward `failed`.
import random
import ./world { bulk_worker, draw_hold, FakeWorker, new_world, worker_timeout, world_with_timed }

test "a request fails with the third worker that's lost on it alone, by a crash or a hang" {
  var world = new_world(1)
  for tag in ["a", "b"] { world.ask_for(tag, 1h) }

  // The first worker has both, so its loss counts against neither.
  for _ in 0..4 {
    expect world.count("failed") == 0
    world.add_worker(FakeWorker { ..bulk_worker, fixed: 1m })
    if each("crashes", "hangs") == "hangs" {
      world.pass(worker_timeout)
    } else {
      world.drop_worker(world.workers.keys()[0])
    }
  }

  world.add_worker(bulk_worker)
  world.pass(1s)
  expect world.count("failed") == 1 and world.count("ok") == 1
}

const healthy_worker = FakeWorker { ..bulk_worker, per_item: 0s, restart_time: 100ms }
const broken_worker = FakeWorker { ..healthy_worker, fixed: 2ms, is_broken: true }

test "a broken replica beside healthy workers costs nobody their answer" {
  var world = world_with_timed(healthy_worker, each(4, 1), sizes: [1])
  for _ in 0..8 { world.add_worker(broken_worker) }
  world.stream(200, 50ms, 1s, i => "{i}")
  expect world.count("ok") == 200
}

test "a question that makes any worker disconnect fails with the third, though they rejoin" {
  var world = world_with_timed(healthy_worker, each(4, 2, 1), sizes: [1])
  world.ask_for("poison", 5s, hold: 0s)
  world.pass(5s)
  expect world.count("failed") == 1 and world.batches.size == 3
}

test "untimed workers fail nobody, while a timed one is there" (seed: u64) {
  var rng = random.new(seed)

  // The timed ones may be busy, and may be slow enough to seem stuck.
  slow_batches = List.filled_by(rng.below(3), _ => 2 + rng.below(20))
  healthy = FakeWorker { ..healthy_worker, slow_batches, slow_by: rng.below(300) * 1ms }
  var world = world_with_timed(healthy, 1 + rng.below(3), sizes: [1])
  for _ in 0..1 + rng.below(12) {
    fixed = (1 + rng.below(20)) * 1ms
    world.add_worker(FakeWorker { ..broken_worker, fixed, restart_time: rng.below(3) * 50ms })
  }

  for i in 0..40 {
    world.ask_for("{i}", 5s, hold: draw_hold(edit rng))
    world.pass(rng.below(3) * 20ms)
  }

  world.pass(5s)
  expect world.count("ok") == 40
}
