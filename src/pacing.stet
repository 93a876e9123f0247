// Decides what a free worker does next: which batch it gets, or how long it waits for a fuller one.
import ./costs { Costs }
import ./protocol { Limit }

const timer_margin = 20ms  // for a timer that fires late, and the replies' way back to the callers

// Some lookups, and the time that's left until the earliest of their deadlines.
pub data Group { size: Size, time_left: Duration }

pub data Backlog {
  waiting: Group? = none,
  half: Group? = none,  // the most urgent half of a failed batch
}

pub type Move = send_waiting | send_half | hold(Duration) | rest

pub fn next_move(backlog: Backlog, limit: Limit, costs: Costs) -> Move {
  claim (result is :rest) == (backlog.waiting is none and backlog.half is none)

  // Only a batch with room is held, and it will still be in time if another item joins it.
  claim if result is :hold(delay) {
    backlog.half is none
      and backlog.waiting is some(waiting)
      and waiting.size < limit
      and delay > 0s
      and delay + costs.time_for(waiting.size + 1) < waiting.time_left
  }

  waiting = backlog.waiting else return if backlog.half is none { :rest } else { :send_half }
  size = min(waiting.size, limit)

  // A worker that hasn't been timed might need all the time there is.
  can_grow = size < limit and costs.is_known()
  delay = if can_grow { slack(size + 1, waiting.time_left, costs) } else { 0s }

  if backlog.half is some(half) {
    time_for_both = costs.time_for(min(half.size, limit)) + costs.time_for(size)
    can_wait = delay > 0s and time_for_both <= waiting.time_left
    return if can_wait or half.time_left <= waiting.time_left { :send_half } else { :send_waiting }
  }

  if delay > 0s { :hold(delay) } else { :send_waiting }
}

// How much longer a batch can wait. If it's rejected, finding one bad item takes two more batches
// for each halving, and the good items should still be in time after that.
fn slack(size: Size, time_left: Duration, costs: Costs) -> Duration {
  var left = time_left - costs.time_for(size) - timer_margin, half = size
  while half > 1 and left > 0s {
    invariant left <= 0s or left + costs.time_for(size) < time_left

    half = half.ceil_div(2)
    left -= costs.time_for(half) * 2
  }

  left
}

// Of the free workers, the one with the lowest rank is used: first those that would be in time, and
// then whichever spends least on each item. One that hasn't been timed gets its turn first.
pub fn rank(backlog: Backlog, limit: Limit, costs: Costs) -> (Bool, Duration) {
  group = backlog.half else backlog.waiting else Group { size: 1, time_left: forever }
  size = group.size.clamp(1, limit)
  time = costs.time_for(size)
  (time > group.time_left, time / size)
}
