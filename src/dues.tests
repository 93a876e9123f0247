import random

test "lookups are counted in few groups, each due a little before its own" (seed: u64) {
  var dues = Dues(), rng = random.new(seed), deadlines = List<Deadline>()
  now = Clock.monotonic()
  time_allowed = (1 + rng.below(3_600_000)) * 1ms
  for _ in 0..200 {
    if rng.below(4) == 0 and not deadlines.is_empty() {
      dues.remove(deadlines.swap_remove(rng.below(deadlines.size)))
    } else {
      actual = now + time_allowed * rng.below(1_000) / 1_000
      deadline = Deadline { planned: actual - time_allowed / 20, actual }
      deadlines.push(deadline)
      dues.add(deadline)
    }
  }

  groups = dues.groups(now)
  expect groups.size <= 41 and groups.all(group => group.size > 0)
  times_left = groups.flat_map(group => List.filled(group.size, group.time_left))
  expect times_left.size == deadlines.size and not dues.have_been_unlike()
  for i, deadline in deadlines.sorted() {
    expect deadline.planned - deadline.margin() < now + times_left[i] <= deadline.planned
  }
}
