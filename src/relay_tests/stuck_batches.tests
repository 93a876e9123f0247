// Rules 9 and 10: new and hurried requests don't wait for a stuck batch, and no third worker is
// sent its question.
import random
import ../book { RequestId }
import ../protocol { Item, LookupId, Question }
import ../relay { Relay }
import ./driver { add_crowd }
import ./world {
  bulk_worker, draw_hold, FakeWorker, leave_and_clear_away, new_world, worker_timeout, World,
  world_with_timed,
}

// Streams requests with 500 ms deadlines, and delays their first batch. Returns how long after that
// batch left each one that timed out was asked.
fn World.stream_past_delay(
  edit self,
  delay: Duration,
  count: Int,
  interval: Duration,
  payload: fn(Int) -> Text,
) -> List<Duration> {
  start = @now
  @next_batch_delay = delay
  @stream(count, interval, 500ms, payload)
  expect @count("ok") + @count("timeout") == count
  @timeouts.map(tag => start + interval * (tag[1..].to_int() else never) - @batches[0].sent_at)
}

test "a popular question doesn't stay with a worker that hangs, or answers two seconds late" {
  var world = world_with_timed(crew_size: 2)
  losses = world.stream_past_delay(each(1h, 2s), 80, 50ms, _ => "popular")
  expect losses.all(asked => asked <= 100ms)
  expect world.workers.size == 2
}

test "five popular questions don't stay with a worker that hangs" {
  var world = world_with_timed(crew_size: 2)
  expect world.stream_past_delay(1h, 200, 20ms, i => "{i % 5}").all(asked => asked <= 200ms)
}

test "a popular question is with one worker at a time, if none is stuck" {
  var world = world_with_timed(crew_size: 2)
  expect world.stream_past_delay(0s, 80, 50ms, _ => "popular") == []
  for i, batch in world.batches {
    expect batch.size == 1 and (i == 0 or world.batches[i - 1].done_at <= batch.sent_at)
  }
}

test "a popular question is served again as soon as its only worker recovers" {
  var world = world_with_timed()
  expect world.stream_past_delay(1s, 80, 50ms, _ => "popular").size <= 19
}

test "a hurried request leaves a batch as soon as that's stuck, and the others stay" {
  var world = world_with_timed(crew_size: 2)
  start = world.now
  world.next_batch_delay = 1h
  world.ask_for("patient", 2s)
  for tag in ["a", "b"] { world.ask_for(tag, 2s, hold: 20ms) }
  world.pass(2s)

  // The first batch should have taken 10.3 ms.
  expect world.batches.map(batch => (batch.size, batch.sent_at - start))
    == [(3, 20ms), (2, 90_600us)]
  expect world.count("ok") == 2 and world.timeouts == ["patient"]
}

test "a request leaves a stuck batch as soon as it's hurried" {
  var world = world_with_timed(crew_size: 2)
  start = world.now
  world.next_batch_delay = 1h
  world.ask_for("limited", 2s, hold: 500ms)
  world.ask_for("named", 2s)
  world.ask_for("canceled", 2s, hold: 0s)
  world.cancel(RequestId { caller: world.callers[0], tag: "canceled" })
  world.pass(300ms)
  world.hurry(RequestId { caller: world.callers[0], tag: "named" })
  world.pass(2s)
  expect world.batches.map(batch => batch.sent_at - start) == [0s, 300ms, 500ms]
  expect world.count("ok") == 2
}

test "a popular question that hangs workers leaves the third one for others" {
  var world = world_with_timed(crew_size: 3)
  question = Question { kind: "users", payload: "tar" }
  for i in 0..80 {
    world.ask(RequestId { caller: world.callers[0], tag: "t{i}" }, question, 500ms)
    if i >= 40 { world.ask_for("new{i}", 500ms) }
    world.pass(50ms)
  }

  world.pass(500ms)
  expect world.count("timeout") == 80 and world.count("ok") == 40
  expect world.workers.count((_, worker) => not worker.owed.is_empty()) <= 2
}

test "a hurried question that hangs workers is sent to just two, and times out at its deadline" {
  var world = world_with_timed(crew_size: 3)
  world.ask_for("tar", 2s, hold: 20ms)
  world.pass(2s)
  expect world.batches.size == 2 and world.timeouts == ["tar"]
}

test "a question that two stuck batches have gets another try once its requests stop overlapping" {
  var world = world_with_timed(crew_size: 3)
  for _ in 0..2 {
    world.next_batch_delay = 1h
    world.stream(1, 0s, 500ms, _ => "popular")
  }

  world.pass(1s)
  world.stream(1, 0s, 500ms, _ => "popular")
  expect world.count("timeout") == 2 and world.count("ok") == 1
}

test "a question that fills several lookups isn't sent to a third worker either" {
  var relay = Relay(worker_timeout)
  now = Clock.monotonic()
  callers = add_crowd(edit relay, now, 175)
  hung = List.filled_by(2, _ => relay.add_worker("fake", "users", 1, now))

  // The two lookups that those workers have may lose all their requests, while the third goes on.
  if each(false, true) {
    for caller in callers[..2] { leave_and_clear_away(edit relay, caller) }
    for i in 0..150 { relay.cancel(callers[2], "t{i}") }
  }

  third = relay.add_worker("fake", "users", 1, now + 1s)
  expect relay.take_messages(third) == []
  _ = relay.take_messages(hung[0])
  relay.answer(hung[0], LookupId(1), "yes", now + 2s)
  expect relay.take_messages(hung[0]) is [:batch(_, [Item { id, .. }])] and id == LookupId(3)
}

// What happens after a request is asked.
type Mishap = delay_next_batch | work_early | cancel | hurry | replace_worker | pause | nothing

// Each mishap comes with its weight. If callers are hurrying, they also limit their holds, may
// cancel or hurry any open request, and pause for longer.
fn play_hangs(
  seed: u64,
  request_count: Size,
  deadlines: [Duration],
  weights: [(Mishap, Size)],
  is_hurrying: Bool,
) {
  var world = new_world(1), rng = random.new(seed)
  for _ in 0..2 + rng.below(3) {
    world.add_worker(FakeWorker { ..bulk_worker, limit: 1 + rng.below(5) })
  }

  mishaps = weights.flat_map(((mishap, weight)) => List.filled(weight, mishap))
  payloads = ["a", "b", "c", "d", "bad", "tar", "poison"].first_items(1 + rng.below(7))
  for i in 0..request_count {
    question = Question { kind: "users", payload: rng.choice(payloads) else never }
    request = RequestId { caller: world.callers[0], tag: "t{i}" }
    deadline = deadlines[rng.below(deadlines.size)]
    world.ask(request, question, deadline, hold: if is_hurrying { draw_hold(edit rng) } else { 1h })
    chosen = if is_hurrying { rng.choice(world.open.keys()) else request } else { request }
    id = rng.choice(world.workers.keys()) else never
    match mishaps[rng.below(mishaps.size)] {
      :delay_next_batch => world.next_batch_delay = [60ms, 200ms, 1_500ms, 1h][rng.below(4)]
      :work_early => world.work(id, answers_first: true)
      :cancel => world.cancel(chosen)
      :hurry => world.hurry(chosen)
      :replace_worker => {
        world.drop_worker(id)
        world.add_worker(FakeWorker { ..bulk_worker, limit: 1 + rng.below(5) })
      }
      :pause => world.pass(rng.below(100) * 1ms)
      :nothing => {}
    }

    if is_hurrying and rng.below(2) == 0 { world.pass(rng.below([100, 600][rng.below(2)]) * 1ms) }
  }

  world.pass(3s)
  expect world.open.is_empty()
}

// What these two check is in `check_who_is_held` and `check_why_sent`.
test "however workers hang, recover and fail, nobody new is left to a stuck batch" (seed: u64) {
  set_time_limit(120s)
  weights: List<(Mishap, Size)> = [
    (:delay_next_batch, 6),
    (:work_early, 2),
    (:cancel, 1),
    (:replace_worker, 1),
    (:pause, 20),
  ]
  play_hangs(seed, 120, [100ms, 500ms, 500ms, 3s], weights, is_hurrying: false)
}

test "however workers hang, recover and fail, nobody hurried is left to a stuck batch" (seed: u64) {
  set_time_limit(120s)
  weights: List<(Mishap, Size)> = [
    (:delay_next_batch, 8),
    (:work_early, 2),
    (:cancel, 3),
    (:hurry, 3),
    (:replace_worker, 1),
    (:nothing, 13),
  ]
  play_hangs(seed, 100, [100ms, 500ms, 3s], weights, is_hurrying: true)
}
