import random

test "each request is due from its deadline on, and callers take turns" (seed: u64) {
  var deadlines = Deadlines(), rng = random.new(seed), now = Clock.monotonic()
  var open = Map<RequestId, MonotonicTime>()
  var skipped = Map<ConnectionId, Int>()  // how many turns others have had while each was due
  for step in 0..200 {
    match rng.below(8) {
      0..=3 => {
        request = RequestId { caller: ConnectionId(rng.below(3)), tag: "t{step}" }
        open[request] = now + (1 + rng.below(5)) * 1s
        deadlines.add(request, open[request])
      }
      4 => if rng.choice(open.keys()) is some(request) {
        _ = open.swap_remove(request)
        deadlines.remove(request)
        skipped[request.caller] = 0
      }
      5 => now += rng.below(3) * 1s
      else => {
        due = open.keys().filter(request => open[request] <= now)
        expect open.all((_, time) => deadlines.next_turn() is some(turn) and turn <= max(time, now))
        request = deadlines.pick_due(now) else {
          expect due.is_empty()
            and (deadlines.next_turn() is some(turn) and turn > now) == not open.is_empty()
          continue
        }

        expect due.has(request)
        expect due.all(other => other.caller != request.caller or open[other] >= open[request])
        for caller in Set.of(due.map(other => other.caller)) { skipped.increment(caller) }
        skipped[request.caller] = 0
        expect skipped.all((_, count) => count < 3)
        _ = open.swap_remove(request)
        deadlines.remove(request)
      }
    }

    expect deadlines.size == open.size
    expect deadlines.by_caller.size() == Set.of(open.keys().map(request => request.caller)).size
  }
}
