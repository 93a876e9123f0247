// Whole runs of one worker under a heavy load, at sizes that a World's checks are too slow for.
import random
import ./outboxes { ConnectionId }
import ./protocol { Ask, Item, Limit, Question }
import ./relay { Relay }

// It rejects any batch with a payload that ends in "bad", and takes as long over that.
data Pace { limit: Limit, fixed: Duration, per_item: Duration }

fn Pace.time_for(self, size: Size) -> Duration { @fixed + @per_item * size }

data Batch { number: Int, items: List<Item>, sent_at: MonotonicTime, done_at: MonotonicTime }

// Each request's tag is also its payload, and begins with the name of its group.
data Request { asked_at: MonotonicTime, time_allowed: Duration }

data Run {
  relay: Relay,
  now: MonotonicTime,
  pace: Pace,
  worker: ConnectionId,
  callers: List<ConnectionId>,
  batches: List<Batch> = [],
  is_busy: Bool = false,
  requests: Map<Text, Request> = Map(),
  replies: Map<Text, Int> = Map(),  // by group and outcome, as in "job ok"
}

// Returns a run whose worker has been timed on four sizes.
fn new_run(pace: Pace) -> Run {
  var relay = Relay(30s)
  now = Clock.monotonic()
  callers = List.filled_by(4, _ => relay.add_caller())
  worker = relay.add_worker("fake", "users", pace.limit, now)
  var run = Run { relay, now, pace, worker, callers }
  for size in [1, 50, 200, 20] {
    for _ in 0..min(size, pace.limit) { run.ask("training", 1m) }
    run.pass(1m)
  }

  run
}

fn Run.ask(edit self, group: Str, time_allowed: Duration, is_bad: Bool = false) {
  tag = "{group}/{@requests.size}{if is_bad { "bad" } else { "" }}"
  ask = Ask { tag, question: Question { kind: "users", payload: tag }, time_allowed }
  @relay.ask(@callers[@requests.size % @callers.size], ask, true, @now)
  @requests[tag] = Request { asked_at: @now, time_allowed }
  @deliver()
}

fn Run.ask_job(edit self, size: Size, time_allowed: Duration, bad_interval: Int?) {
  for i in 1..=size {
    @ask("job", time_allowed, bad_interval is some(n) and i % n == 0)
  }
}

fn Run.deliver(edit self) {
  for id in @relay.take_to_wake() {
    while @relay.outboxes.has_messages(id) {
      for message in @relay.take_messages(id) {
        match message {
          :reply(tag, outcome) => {
            expect outcome is not :invalid(_) or tag.ends_with("bad")
            @replies.increment("{tag.cut('/').0} {protocol.format(message).cut(' ').0}")
          }
          :batch(number, items) => {
            done_at = @now + @pace.time_for(items.size)
            @batches.push(Batch { number, items, sent_at: @now, done_at })
            @is_busy = true
          }
          :error(_) | :stats(_) => panic("that isn't a reply or a batch")
        }
      }
    }
  }
}

fn Run.pass(edit self, time: Duration) {
  end = @now + time
  loop {
    done_at = if @is_busy { @batches.last()?.done_at } else { none }
    @now = max(min(min(done_at else end, @relay.next_timer() else end), end), @now)
    if done_at == @now { @finish_batch() }
    while @relay.next_timer() is some(due) and due <= @now { @relay.run_timers(@now) }
    @deliver()
    if @now == end { break }
  }
}

fn Run.finish_batch(edit self) {
  batch = @batches.last() else never
  @is_busy = false
  if batch.items.any(item => item.question.payload.ends_with("bad")) {
    return @relay.reject(@worker, batch.number, "no", @now)
  }

  for item in batch.items { @relay.answer(@worker, item.id, "yes", @now) }
}

fn Run.count(self, reply: Str) -> Int { @replies.get(reply) else 0 }

// Asks 20 questions a second for 8 s, beside a job with an hour to spare, until the last has ended.
fn run_beside_job(time_allowed: Duration, bad_interval: Int?) -> Run {
  var run = new_run(Pace { limit: 1_000, fixed: 10ms, per_item: 500us })
  run.ask_job(20_000, 1h, bad_interval)
  for _ in 0..160 {
    run.pass(50ms)
    run.ask("urgent", time_allowed)
  }

  while run.count("urgent ok") + run.count("urgent timeout") < 160 { run.pass(1ms) }
  run
}

test "a job's search for bad items doesn't shut out urgent requests, nor they the job" {
  set_time_limit(120s)
  run = run_beside_job(each(400ms, 700ms, 1_200ms), bad_interval: 100)
  expect run.count("urgent ok") >= 140
  expect run.count("job ok") + run.count("job invalid") >= 700
}

test "beside a job with nothing bad, a longer deadline doesn't lose more" {
  set_time_limit(120s)
  run = run_beside_job(each(400ms, 500ms, 700ms, 900ms, 1_200ms), bad_interval: none)
  expect run.count("urgent ok") >= 145 and run.count("job ok") >= 12_000
}

fn Request.deadline(self) -> MonotonicTime { @asked_at + @time_allowed }

// Whether the worker could have done one other item in place of this batch, and then all of these,
// in as many batches as they need. They keep 5% of their time spare, and as long as a batch of all
// the urgent requests that are open would take, since those have to be done too.
fn Run.could_have_waited(self, batch: Batch) -> Bool {
  requests = batch.items.map(item => @requests[item.question.payload])
  dues = requests.map(request => request.deadline() - request.time_allowed / 20).sorted()
  urgent_count = @requests.count((tag, request) => {
    tag.starts_with("urgent") and request.asked_at <= batch.sent_at < request.deadline()
  })

  var time = batch.sent_at + @pace.time_for(1) + @pace.time_for(urgent_count), done = 0
  while done < dues.size {
    var size = 0
    while done + size < dues.size and time + @pace.time_for(size + 1) <= dues[done] { size += 1 }
    if size == 0 { return false }
    time += @pace.time_for(size)
    done += size
  }

  true
}

test "nobody times out unsent behind a batch that could have waited" (seed: u64) {
  set_time_limit(120s)
  var rng = random.new(seed)
  pace = Pace {
    limit: [20, 50, 200][rng.below(3)],
    fixed: [1ms, 10ms][rng.below(2)],
    per_item: [500us, 2ms, 10ms][rng.below(3)],
  }

  // The job has time for all of its searches. The others have from a quarter of a batch to four.
  full_batch = pace.time_for(pace.limit)
  bad_interval = [none, some(30), some(300)][rng.below(3)]
  var run = new_run(pace)
  run.ask_job(rng.below(5 * pace.limit), [full_batch * 200, 1h][rng.below(2)], bad_interval)
  times_allowed = List.filled_by(1 + rng.below(3), _ => full_batch * (25 + rng.below(375)) / 100)
  for _ in 0..30 {
    run.pass(full_batch * rng.below(40) / 100)
    run.ask("urgent", rng.choice(times_allowed) else never)
  }

  run.pass(full_batch * 4)
  sent = Set.of(run.batches.flat_map(batch => batch.items.map(item => copy item.question.payload)))
  for tag, request in run.requests {
    if sent.has(tag) or request.deadline() > run.now { continue }
    for batch in run.batches {
      had_time = request.asked_at < batch.sent_at < request.deadline() - pace.time_for(1)
      expect not (had_time and run.could_have_waited(batch))
    }
  }
}

// Small batches are the wrong cure for an overload, since each pays the fixed cost.
test "where deadlines are alike, an overloaded worker serves as many as with full batches" {
  set_time_limit(120s)
  (limit, interval, time_allowed, bad_interval, least_served) = each(
    (50, 1_100us, 150ms, 0, 5_545),
    (50, 400us, 500ms, 0, 2_378),
    (1_000, 500us, 500ms, 0, 3_240),
    (50, 1_500us, 2s, 100, 3_726),
    (50, 8ms, 500ms, 10, 1_716),
    (1_000, 2_500us, 2s, 100, 1_029),
  )

  var run = new_run(Pace { limit, fixed: 10ms, per_item: 1ms })
  for i in 1..=6_000 {
    run.ask("stream", time_allowed, is_bad: bad_interval > 0 and i % bad_interval == 0)
    run.pass(interval)
  }

  run.pass(time_allowed)
  expect run.count("stream ok") >= least_served
}

test "a request isn't lost behind a later burst with as long a deadline" {
  var run = new_run(Pace { limit: 50, fixed: 10ms, per_item: 10ms })
  run.ask_job(450, 5s, none)
  run.ask("urgent", 5s)

  // When its turn comes, a full batch would be 100 ms too late for the urgent one.
  run.pass(4_500ms)
  run.ask_job(350, 5s, none)
  run.pass(5s)
  expect run.count("urgent ok") == 1 and run.count("job ok") == 800
}

test "an urgent request in a rejected batch doesn't wait for the patient ones in its half" {
  var run = new_run(Pace { limit: 1_000, fixed: 10ms, per_item: 500us })
  run.ask("job", 1h, is_bad: true)
  run.ask_job(900, 1h, none)
  run.ask("urgent", 700ms)
  run.pass(700ms)
  expect run.count("urgent ok") == 1
}
