// Who gets a place in a batch, where a millisecond decides it. relay.tests has whole runs.
import ./outboxes { ConnectionId }

data Bench { lane: Lane = Lane(), now: MonotonicTime }

fn new_bench() -> Bench { Bench { now: Clock.monotonic() } }

// Adds a lookup with one request, which has the given times left.
fn Bench.add(edit self, number: Int, planned: Duration, actual: Duration) -> ignorable LookupId {
  request = RequestId { caller: ConnectionId(number), tag: "t" }
  deadline = Deadline { planned: @now + planned, actual: @now + actual }
  @lane.add_request(LookupId(number), request, deadline)
  LookupId(number)
}

// Takes a batch for a worker that needs 10 ms for each item, and has overrun that by `overrun`.
fn Bench.next_batch(edit self, source: Source, overrun: Duration = 0s) -> List<Int> {
  var costs = Costs()
  for size in [1, 2] {
    costs.record(size, size * 10ms + overrun)
    costs.record(size, size * 10ms - overrun)
  }

  expect costs.expected_time(3) == 30ms + overrun
  @lane.take_batch(source, 50, costs, @now).map(lookup => Int(lookup))
}

test "a request that goes along may use up its own margin, but nobody else's" {
  var bench = new_bench()
  bench.add(1, planned: 19ms, actual: 20ms)
  bench.lane.pass_over()
  has_room = each(true, false)
  bench.add(2, planned: if has_room { 20ms } else { 19ms }, actual: 21ms)
  expect bench.next_batch(:waiting) == if has_room { [2, 1] } else { [2] }
}

test "a request that has used up its margin still keeps what's allowed for an overrun" {
  var bench = new_bench()
  has_room = each(true, false)
  bench.add(1, planned: 5ms, actual: if has_room { 21ms } else { 20ms })
  bench.add(2, planned: 5ms, actual: 20ms)
  for _ in 0..2 { bench.lane.pass_over() }
  expect bench.next_batch(:late, overrun: 1ms) == if has_room { [1, 2] } else { [1] }
}

test "a passed-over request that has time isn't stuck behind one that hasn't" {
  var bench = new_bench()
  bench.add(1, planned: 18ms, actual: 19ms)
  bench.add(2, planned: 5ms, actual: 20ms)
  for _ in 0..2 { bench.lane.pass_over() }
  bench.add(3, planned: 1s, actual: 1s)
  expect bench.next_batch(:waiting) == [3, 2]
}

test "the half with the earliest deadline in it goes first" {
  var bench = new_bench()
  steady = bench.add(1, planned: 2s, actual: 2s)
  patient = bench.add(2, planned: 3s, actual: 3s)
  urgent = bench.add(3, planned: 1s, actual: 1s)
  expect bench.next_batch(:waiting) == [3, 1, 2]
  bench.lane.add_half([steady])
  bench.lane.add_half([patient, urgent])
  expect bench.next_batch(:half) == [2, 3]
  expect bench.next_batch(:half) == [1]
}

test "a half whose requests were all passed over goes before any other" {
  var bench = new_bench()
  passed_over = bench.add(1, planned: 19ms, actual: 20ms)
  bench.lane.pass_over()
  other = bench.add(2, planned: 1s, actual: 1s)
  expect bench.next_batch(:waiting) == [2, 1]
  bench.lane.add_half([other])
  bench.lane.add_half([passed_over])
  expect bench.next_batch(:half) == [1]
}
