// Whole runs of one worker under a heavy load, at sizes that relay.tests' checks are too slow for.
import ./outboxes { ConnectionId }
import ./protocol { Ask, Item, Limit, Question }
import ./relay { Relay }

// It rejects any batch with a payload that ends in "bad", and takes as long over that.
data Pace { limit: Limit, fixed: Duration, per_item: Duration }

fn Pace.time_for(self, size: Size) -> Duration { @fixed + @per_item * size }

data Batch { number: Int, items: List<Item>, sent_at: MonotonicTime, done_at: MonotonicTime }

// Each request's tag is also its payload, and begins with the name of its group.
data Request { asked_at: MonotonicTime, time_allowed: Duration }

data Run {
  relay: Relay,
  now: MonotonicTime,
  pace: Pace,
  worker: ConnectionId,
  callers: List<ConnectionId>,
  batches: List<Batch> = [],
  is_busy: Bool = false,
  requests: Map<Text, Request> = Map(),
  replies: Map<Text, Int> = Map(),  // by group and outcome, as in "job ok"
}

// Returns a run whose worker has been timed on four sizes.
fn new_run(pace: Pace) -> Run {
  var relay = Relay(30s)
  now = Clock.monotonic()
  callers = List.filled_by(4, _ => relay.add_caller())
  worker = relay.add_worker("fake", "users", pace.limit, now)
  var run = Run { relay, now, pace, worker, callers }
  for size in [1, 50, 200, 20] {
    for _ in 0..min(size, pace.limit) { run.ask("training", 1m) }
    run.pass(1m)
  }

  run
}

fn Run.ask(edit self, group: Str, time_allowed: Duration, is_bad: Bool = false) {
  tag = "{group}/{@requests.size}{if is_bad { "bad" } else { "" }}"
  ask = Ask { tag, question: Question { kind: "users", payload: tag }, time_allowed }
  @relay.ask(@callers[@requests.size % @callers.size], ask, true, @now)
  @requests[tag] = Request { asked_at: @now, time_allowed }
  @deliver()
}

fn Run.ask_job(edit self, size: Size, time_allowed: Duration, bad_interval: Int?) {
  for i in 1..=size {
    @ask("job", time_allowed, bad_interval is some(n) and i % n == 0)
  }
}

fn Run.deliver(edit self) {
  for id in @relay.take_to_wake() {
    while @relay.outboxes.has_messages(id) {
      for message in @relay.take_messages(id) {
        match message {
          :reply(tag, outcome) => {
            expect outcome is not :invalid(_) or tag.ends_with("bad")
            @replies.increment("{tag.cut('/').0} {protocol.format(message).cut(' ').0}")
          }
          :batch(number, items) => {
            done_at = @now + @pace.time_for(items.size)
            @batches.push(Batch { number, items, sent_at: @now, done_at })
            @is_busy = true
          }
          :error(_) | :stats(_) => panic("that isn't a reply or a batch")
        }
      }
    }
  }
}

fn Run.pass(edit self, time: Duration) {
  end = @now + time
  loop {
    done_at = if @is_busy { @batches.last()?.done_at } else { none }
    @now = max(min(min(done_at else end, @relay.next_timer() else end), end), @now)
    if done_at == @now { @finish_batch() }
    while @relay.next_timer() is some(due) and due <= @now { @relay.run_timers(@now) }
    @deliver()
    if @now == end { break }
  }
}

fn Run.finish_batch(edit self) {
  batch = @batches.last() else never
  @is_busy = false
  if batch.items.any(item => item.question.payload.ends_with("bad")) {
    return @relay.reject(@worker, batch.number, "no", @now)
  }

  for item in batch.items { @relay.answer(@worker, item.id, "yes", @now) }
}

fn Run.count(self, reply: Str) -> Int { @replies.get(reply) else 0 }

// Asks 20 questions a second for 8 s, beside a job with an hour to spare, until the last has ended.
fn run_beside_job(time_allowed: Duration, bad_interval: Int?) -> Run {
  var run = new_run(Pace { limit: 1_000, fixed: 10ms, per_item: 500us })
  run.ask_job(20_000, 1h, bad_interval)
  for _ in 0..160 {
    run.pass(50ms)
    run.ask("urgent", time_allowed)
  }

  while run.count("urgent ok") + run.count("urgent timeout") < 160 { run.pass(1ms) }
  run
}

test "a job's search for bad items doesn't shut out urgent requests, nor they the job" {
  set_time_limit(120s)
  run = run_beside_job(each(400ms, 700ms, 1_200ms), bad_interval: 100)
  expect run.count("urgent ok") >= 140
  expect run.count("job ok") + run.count("job invalid") >= 700
}

test "beside a job with nothing bad, a longer deadline doesn't lose more" {
  set_time_limit(120s)
  run = run_beside_job(each(400ms, 500ms, 700ms, 900ms, 1_200ms), bad_interval: none)
  expect run.count("urgent ok") >= 145 and run.count("job ok") >= 12_000
}
