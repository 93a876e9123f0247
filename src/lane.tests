// Who gets a place in a batch, where a millisecond decides it. relay_tests/ has whole runs.
import random
import ./outboxes { ConnectionId }

data Bench { lane: Lane = Lane(), now: MonotonicTime }

fn new_bench() -> Bench { Bench { now: Clock.monotonic() } }

// Adds a lookup with one request, which has the given times left.
fn Bench.add(edit self, number: Int, planned: Duration, actual: Duration) -> ignorable LookupId {
  request = RequestId { caller: ConnectionId(number), tag: "t" }
  deadline = Deadline { planned: @now + planned, actual: @now + actual }
  @lane.add_request(LookupId(number), request, deadline)
  LookupId(number)
}

// Takes a batch for a worker that needs 10 ms for each item, and has overrun that by `overrun`.
fn Bench.next_batch(edit self, source: Source, overrun: Duration = 0s) -> List<Int> {
  var costs = Costs()
  for size in [1, 2] {
    costs.record(size, size * 10ms + overrun)
    costs.record(size, size * 10ms - overrun)
  }

  expect costs.expected_time(3) == 30ms + overrun
  @lane.take_batch(source, 50, costs, @now).map(lookup => Int(lookup))
}

test "a request that goes along may use up its own margin, but nobody else's" {
  var bench = new_bench()
  bench.add(1, planned: 19ms, actual: 20ms)
  bench.lane.pass_over()
  has_room = each(true, false)
  bench.add(2, planned: if has_room { 20ms } else { 19ms }, actual: 21ms)
  expect bench.next_batch(:waiting) == if has_room { [2, 1] } else { [2] }
}

test "a request that has used up its margin still keeps what's allowed for an overrun" {
  var bench = new_bench()
  has_room = each(true, false)
  bench.add(1, planned: 5ms, actual: if has_room { 21ms } else { 20ms })
  bench.add(2, planned: 5ms, actual: 20ms)
  for _ in 0..2 { bench.lane.pass_over() }
  expect bench.next_batch(:passed_over, overrun: 1ms) == if has_room { [1, 2] } else { [1] }
}

test "a passed-over request that has time isn't stuck behind one that hasn't" {
  var bench = new_bench()
  bench.add(1, planned: 18ms, actual: 19ms)
  bench.add(2, planned: 5ms, actual: 20ms)
  for _ in 0..2 { bench.lane.pass_over() }
  bench.add(3, planned: 1s, actual: 1s)
  expect bench.next_batch(:waiting) == [3, 2]
}

test "the half with the earliest deadline in it goes first" {
  var bench = new_bench()
  steady = bench.add(1, planned: 2s, actual: 2s)
  patient = bench.add(2, planned: 3s, actual: 3s)
  urgent = bench.add(3, planned: 1s, actual: 1s)
  expect bench.next_batch(:waiting) == [3, 1, 2]
  bench.lane.add_half([steady])
  bench.lane.add_half([patient, urgent])
  expect bench.next_batch(:half) == [2, 3]
  expect bench.next_batch(:half) == [1]
}

test "a half whose requests were all passed over goes before any other" {
  var bench = new_bench()
  passed_over = bench.add(1, planned: 19ms, actual: 20ms)
  bench.lane.pass_over()
  other = bench.add(2, planned: 1s, actual: 1s)
  expect bench.next_batch(:waiting) == [2, 1]
  bench.lane.add_half([other])
  bench.lane.add_half([passed_over])
  expect bench.next_batch(:half) == [1]
}

data Asker { lookup: LookupId, planned: MonotonicTime, is_passed_over: Bool = false }

// When the most urgent of those who want these lookups is due. A passed-over one already is.
fn due_time(askers: Map<RequestId, Asker>, lookups: [LookupId]) -> MonotonicTime? {
  askers.values()
    .filter(asker => lookups.has(asker.lookup))
    .map(asker => if asker.is_passed_over { MonotonicTime.distant_past() } else { asker.planned })
    .min()
}

test "a half is as urgent as whoever wants it now, and the most urgent leave first" (seed: u64) {
  var lane = Lane(), rng = random.new(seed)
  var askers = Map<RequestId, Asker>(), halves = List<List<LookupId>>(), next_lookup = 0
  now = Clock.monotonic()
  for step in 0..100 {
    match rng.below(8) {
      0..=3 => {
        next_lookup += 1
        shared = if rng.below(2) == 0 { rng.choice(askers.values())?.lookup } else { none }
        asker = Asker {
          lookup: shared else LookupId(next_lookup),
          planned: now + rng.below(50) * 1s,
        }

        request = RequestId { caller: ConnectionId(step), tag: "t" }
        askers[request] = asker
        deadline = Deadline { planned: asker.planned, actual: asker.planned + 1s }
        lane.add_request(asker.lookup, request, deadline)
      }
      4 => if rng.choice(askers.keys()) is some(request) {
        lookup = (askers.swap_remove(request) else never).lookup
        if due_time(askers, [lookup]) is none {
          lane.remove_lookup(lookup)
        } else {
          lane.remove_request(lookup, request)
        }
      }
      5 => if lane.backlog(now).waiting is not none {
        if rng.below(3) == 0 {
          lane.pass_over()
          for request in askers.keys() {
            askers[request].is_passed_over = lane.has_passed_over(askers[request].lookup, request)
          }
        } else {
          halves.push(lane.take_batch(:waiting, 4, Costs(), now))
          lane.add_half(halves.last() else never)
        }
      }
      else => if due_time(askers, halves.join([])) is some(due) {
        limit = 1 + rng.below(4)
        taken = lane.take_batch(:half, limit, Costs(), now)
        expect due_time(askers, taken) == due

        // They're all that fit of one half. It's rejected again, or else the worker keeps it.
        edit half = halves.first_where(half => half.has(taken[0])) else panic("not in a half")
        half.retain(lookup => due_time(askers, [lookup]) is not none)
        expect taken.all(lookup => half.has(lookup)) and taken.size == min(half.size, limit)
        half.retain(lookup => not taken.has(lookup))
        if rng.below(2) == 0 {
          lane.add_half(taken)
          halves.push(taken)
        }
      }
    }

    expect lane.backlog(now).half?.time_left
      == due_time(askers, halves.join([])).map(due => due - now)
  }
}

test "a half isn't skipped if it's in line with others, from another worker's failed batch" {
  var bench = new_bench()
  ids = List.filled_by(5, i => bench.add(i, planned: 1s, actual: 1s))
  expect bench.next_batch(:waiting).size == 5
  bench.lane.add_half(ids[2..])
  bench.lane.note_rejection(ids[..2], ids[2..4])
  for answered in ids[..2] {
    bench.lane.remove_lookup(answered)
    bench.lane.note_answer(answered)
  }

  expect bench.next_batch(:half) == [2, 3, 4]
}
