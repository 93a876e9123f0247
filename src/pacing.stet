// Weighs a kind's backlog against one worker's costs, so that choice.stet can say who does what.
import ./costs { Costs }
import ./protocol { Limit }

// This allows for a timer or a worker that's a moment late, and for the replies' way back.
pub const timer_margin = 20ms

// Batches are planned as if each deadline were 5% sooner. Otherwise a request that had waited for a
// minute could be lost to a pause of a few milliseconds.
pub fn time_to_plan_for(time_allowed: Duration) -> Duration { time_allowed - time_allowed / 20 }

// Some lookups, and the time that's left until the earliest of their deadlines.
pub data Group { size: Size, time_left: Duration }

// The lookups with a request that a batch would have been too late for. They may still be in time
// in a smaller batch, or with luck.
pub data PassedOver {
  size: Size,
  most_time_left: Duration,   // until it's too late for all of those lookups
  least_time_left: Duration,  // until it's too late for one of them
}

pub data Backlog {
  waiting: Group? = none,
  dues: List<Group> = [],  // the same by about when they're due, if that may be relied on
  half: Group? = none,     // the most urgent half of a failed batch
  passed_over: PassedOver? = none,
  hold_left: Duration = forever,  // until a request for a waiting lookup is hurried
}

pub spec fn Backlog.is_empty(self) -> Bool {
  @waiting is none and @half is none and @passed_over is none
}

// What the backlog needs next. A free worker can see to all but the last two by itself.
pub type Need =
  | nothing
  | waiting_batch
  | hurried_batch  // of what's waiting, which would otherwise be held
  | half
  | hold(Duration)
  | rescue  // The passed-over may go next, if the crew has a worker that suits them.
  | relief  // This worker is too slow for what's waiting, but another may not be.

// A batch of all that's waiting, or as much as fits, would be late for the earliest deadline.
// Claims use this, and the code uses `can_serve_waiting`, so that one slip can't change both.
pub spec fn would_miss(waiting: Group, limit: Limit, costs: Costs) -> Bool {
  costs.expected_time(min(waiting.size, limit)) > waiting.time_left
}

pub fn can_serve_waiting(backlog: Backlog, limit: Limit, costs: Costs) -> Bool {
  backlog.waiting is some(waiting)
    and costs.expected_time(min(waiting.size, limit)) <= waiting.time_left
}

pub fn next_need(backlog: Backlog, limit: Limit, costs: Costs) -> Need {
  claim (result is :nothing) == backlog.is_empty()
  claim if result is :rescue { backlog.passed_over is not none }

  // Only a batch with room is held, and it will still be in time if another item joins it.
  claim if result is :hold(delay) {
    backlog.half is none
      and backlog.passed_over is none
      and backlog.waiting is some(waiting)
      and waiting.size < limit
      and delay > 0s
      and delay + costs.cautious_time(waiting.size + 1) < waiting.time_left
  }

  // No hold outlasts a request's limit, and none is ended for a request that isn't hurried yet.
  claim if result is :hold(delay) { delay <= backlog.hold_left }
  claim if result is :hurried_batch { backlog.hold_left <= 0s }

  // Relief is needed just if the batch would miss a deadline, and no other batch is to go first.
  claim (result is :relief)
    == (backlog.waiting is some(waiting)
      and would_miss(waiting, limit, costs)
      and not can_passed_over_go_first(backlog, limit, costs))

  // A batch of waiting lookups is expected to meet all of their deadlines.
  claim if result is :waiting_batch | :hurried_batch {
    backlog.waiting is some(waiting) and not would_miss(waiting, limit, costs)
  }

  if can_passed_over_go_first(backlog, limit, costs) { return :rescue }
  waiting = backlog.waiting else {
    if backlog.half is not none { return :half }
    return if backlog.passed_over is not none { :rescue } else { :nothing }
  }

  // Under overload the earliest deadline is always about to pass. A worker that kept going after it
  // would be too late for everyone, so it's saved for those whom it can still serve.
  if not can_serve_waiting(backlog, limit, costs) { return :relief }

  // An untimed worker might need all the time there is.
  size = min(waiting.size, limit)
  can_grow = size < limit and costs.is_timed()
  delay = if can_grow { slack(size + 1, waiting.time_left, costs) } else { 0s }
  time_before_batch = waiting.time_left - costs.cautious_time(size)

  if backlog.half is some(half) {
    fits_first = delay > 0s and costs.cautious_time(min(half.size, limit)) <= time_before_batch
    if fits_first or half.time_left <= waiting.time_left { :half } else { :waiting_batch }
  } else if backlog.passed_over is some(passed_over) {
    // In a small batch of their own, or with luck, these may be in time after all.
    can_wait = delay > 0s
      or (can_save_passed_over(backlog, costs) and has_time_for_extra_batch(waiting, limit, costs))
    fits_first = can_wait and costs.cautious_time(min(passed_over.size, limit)) <= time_before_batch
    if fits_first { :rescue } else { :waiting_batch }
  } else if delay > 0s {
    if backlog.hold_left > 0s { :hold(min(delay, backlog.hold_left)) } else { :hurried_batch }
  } else {
    :waiting_batch
  }
}

// A limit shortens a hold, and changes no other decision. So it can't get anyone passed over, or
// put one batch ahead of another.
pub proof fn limits_only_shorten_holds(backlog: Backlog, limit: Limit, costs: Costs) {
  require (backlog.waiting?.time_left else 0s) <= forever  // No deadline is over an hour away.
  claim next_need(backlog, limit, costs)
    == match next_need(Backlog { ..backlog, hold_left: forever }, limit, costs) {
      :hold(delay) if backlog.hold_left > 0s => Need.hold(min(delay, backlog.hold_left))
      :hold(_) => Need.hurried_batch
      other => other
    }
}

// How much longer a batch can wait.
fn slack(size: Size, time_left: Duration, costs: Costs) -> Duration {
  time_left - time_with_search(size, costs)
}

// How long to allow for a batch. If it's rejected, finding one bad item takes two more batches for
// each halving, and the good items should still be in time after that.
pub fn time_with_search(size: Size, costs: Costs) -> Duration {
  claim result >= costs.cautious_time(size) + timer_margin

  var time = costs.cautious_time(size) + timer_margin, half = size
  while half > 1 {
    half = half.ceil_div(2)
    time += costs.cautious_time(half) * 2
  }

  time
}

// Whether the worker could do one more batch first, and then all that's waiting by the earliest of
// its deadlines. Under overload it can't, and so its batches stay full.
//
// This is stricter than having time to spare, which `pressing_count` judges. That gives each lookup
// its own deadline and the expected costs, so it needs `dues`, which the lane withholds where an
// overload could pass for spare time. This is what's left to go by then, so it holds the whole line
// to the first deadline, by the cautious costs, and keeps time to find a bad item.
fn has_time_for_extra_batch(waiting: Group, limit: Limit, costs: Costs) -> Bool {
  before_last_batch = costs.cautious_time(limit) * waiting.size.ceil_div(limit)
  costs.is_timed() and slack(limit, waiting.time_left - before_last_batch, costs) > 0s
}

// How many of the waiting lookups, from the earliest on, have no time to spare. Each of the others
// would be in time even if the worker did more on the way: another batch as large as those before
// it, or all that were passed over. Under overload they all count, and so batches stay full.
pub fn pressing_count(backlog: Backlog, limit: Limit, costs: Costs) -> Size {
  waiting = backlog.waiting else return 0

  // An untimed worker might need all the time there is. But it has to get past the bad items.
  if not costs.is_timed() and backlog.half is none { return waiting.size }
  var count = waiting.size
  passed_over_count = backlog.passed_over?.size else 0
  for group in reverse backlog.dues {  // The latest come first.
    extra = time_for_all(max(min(count, limit), passed_over_count), limit, costs)
    if extra + time_for_all(count, limit, costs) > max(group.time_left, waiting.time_left) { break }
    count -= group.size
  }

  count
}

fn time_for_all(count: Size, limit: Limit, costs: Costs) -> Duration {
  full_batches = costs.expected_time(limit) * (count / limit)
  if count % limit == 0 { full_batches } else { full_batches + costs.expected_time(count % limit) }
}

// Whether a passed-over request can be saved, and all else that's in line could go after it.
pub fn can_passed_over_go_first(backlog: Backlog, limit: Limit, costs: Costs) -> Bool {
  passed_over = backlog.passed_over else return false
  if not (costs.is_timed() and can_save_passed_over(backlog, costs)) { return false }
  if backlog.half is some(half) {
    passed_over_time = costs.expected_time(min(passed_over.size, limit))
    if passed_over_time + costs.expected_time(min(half.size, limit)) > half.time_left {
      return false
    }
  }

  pressing_count(backlog, limit, costs) == 0
}

// Whether a batch of just the pressing lookups, or else of the first, would be in time.
pub fn can_cut_short(backlog: Backlog, limit: Limit, costs: Costs) -> Bool {
  backlog.waiting is some(waiting)
    and costs.expected_time(pressing_count(backlog, limit, costs).clamp(1, limit))
      <= waiting.time_left
}

// Describes a batch by the earliest deadline that it's expected to meet. One that it would miss
// anyway is no reason to keep it small.
pub fn batch_of(size: Size, times_left: [Duration], costs: Costs) -> Group {
  claim result.size == size
  claim result.time_left == forever
    or (times_left.has(result.time_left) and result.time_left >= costs.expected_time(size))
  claim every time_left in times_left {
    time_left < costs.expected_time(size) or result.time_left <= time_left
  }

  time = costs.expected_time(size)
  Group { size, time_left: times_left.filter(time_left => time_left >= time).min() else forever }
}

// Adds a lookup to a batch, given the time that's left until each of its deadlines. Returns none if
// it has to stay behind.
pub fn take_along(batch: Group, times_left: [Duration], costs: Costs) -> Group? {
  // It only stays behind if it would be late, or would make the batch late.
  claim (result is none)
    == (costs.expected_time(batch.size + 1) > batch.time_left
      or times_left.all(time_left => costs.expected_time(batch.size + 1) > time_left))

  // The deadlines that were met still are, and the newcomer's are kept from now on.
  claim if result is some(larger) {
    larger.size == batch.size + 1
      and costs.expected_time(larger.size) <= larger.time_left <= batch.time_left
      and (larger.time_left == batch.time_left or times_left.has(larger.time_left))
      and every time_left in times_left {
        time_left < costs.expected_time(larger.size) or larger.time_left <= time_left
      }
  }

  time = costs.expected_time(batch.size + 1)
  if time > batch.time_left { return none }
  earliest = try times_left.filter(time_left => time_left >= time).min()
  Group { size: batch.size + 1, time_left: min(batch.time_left, earliest) }
}

// Of the free workers, the one with the lowest rank is used: first those that would be in time, and
// then whichever spends least on each item. An untimed one comes first, but
// last for a half, since it may be as broken as the worker that lost the batch.
pub fn rank(backlog: Backlog, limit: Limit, costs: Costs) -> (Bool, Bool, Duration) {
  group = backlog.half else backlog.waiting else Group { size: 1, time_left: forever }
  size = min(group.size, limit)
  time = costs.expected_time(size)
  (time > group.time_left, backlog.half is not none and not costs.is_timed(), time / size)
}

// Whether a free worker could be in time for a request that was passed over, if it doesn't overrun.
pub fn can_save_passed_over(backlog: Backlog, costs: Costs) -> Bool {
  backlog.passed_over is some(passed_over)
    and costs.expected_time(1) <= passed_over.most_time_left + costs.overrun
}

// A batch for those that were passed over is done by the latest of their deadlines. If that comes
// before any of the others, it can't make one of those late by sharing a lookup with it.
pub fn passed_over_batch_spares_waiting(backlog: Backlog, costs: Costs) -> Bool {
  waiting = backlog.waiting else return true
  passed_over = backlog.passed_over else return true
  passed_over.most_time_left + costs.overrun <= waiting.time_left
}

// Whether a busy worker, which should be free after `time_until_free`, could then take all that's
// waiting and be in time. If there's more than it can take, even a slow worker's help is needed.
pub fn can_relieve(waiting: Group, time_until_free: Duration, limit: Limit, costs: Costs) -> Bool {
  time_until_free > 0s
    and waiting.size <= limit
    and time_until_free + costs.expected_time(waiting.size) <= waiting.time_left
}
