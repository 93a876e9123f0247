fn learned(fixed: Duration, per_item: Duration) -> Costs {
  var costs = Costs()
  for size in [1, 50] { costs.record(size, fixed + per_item * size) }
  costs
}

fn waiting(size: Size, time_left: Duration) -> Backlog {
  Backlog { waiting: Group { size, time_left } }
}

fn passed_over(size: Size, time_left: Duration = 0s) -> PassedOver {
  PassedOver { size, most_time_left: time_left, least_time_left: 0s }
}

test "a batch is held until there's just time to send it and to find one bad item" {
  // With one more item that's a batch of 4, two of 2 and two of 1, which take 60 ms in all.
  costs = learned(10ms, 1ms)
  expect next_need(waiting(3, 1s), 50, costs) == :hold(920ms)
  expect next_need(waiting(3, 81ms), 50, costs) == :hold(1ms)
  expect next_need(waiting(3, 80ms), 50, costs) == :waiting_batch
}

test "a batch isn't held if it's full, or if its worker hasn't been timed" {
  expect next_need(waiting(each(50, 51), 1h), 50, learned(10ms, 1ms)) == :waiting_batch
  expect next_need(waiting(1, 1h), 50, Costs()) == :waiting_batch
}

test "a hold ends when a request is hurried, unless a deadline ends it first" {
  costs = learned(10ms, 1ms)
  expect next_need(Backlog { ..waiting(3, 1s), hold_left: 921ms }, 50, costs) == :hold(920ms)
  expect next_need(Backlog { ..waiting(3, 1s), hold_left: 1ms }, 50, costs) == :hold(1ms)
  expect next_need(Backlog { ..waiting(3, 1s), hold_left: 0s }, 50, costs) == :hurried_batch
}

test "a half goes first, unless that would endanger an earlier deadline" {
  costs = learned(10ms, 10ms)
  half = Group { size: 25, time_left: 10s }
  expect next_need(Backlog { half }, 50, costs) == :half
  expect next_need(Backlog { ..waiting(1, 280ms), half }, 50, costs) == :half
  expect next_need(Backlog { ..waiting(1, 279ms), half }, 50, costs) == :waiting_batch
  expect next_need(Backlog { ..waiting(50, 9s), half }, 50, costs) == :waiting_batch
  expect next_need(Backlog { ..waiting(50, 10s), half }, 50, costs) == :half
}

test "a worker needs relief if its batch would miss a deadline" {
  costs = learned(10ms, 1ms)
  expect next_need(waiting(500, 60ms), 50, costs) == :waiting_batch
  expect next_need(waiting(500, 59ms), 50, costs) == :relief
}

test "what was passed over only gets a worker's spare time" {
  costs = learned(10ms, 10ms)
  expect next_need(Backlog { passed_over: passed_over(1) }, 50, costs) == :rescue
  expect next_need(Backlog { ..waiting(1, 530ms), passed_over: passed_over(99) }, 50, costs)
    == :rescue
  expect next_need(Backlog { ..waiting(1, 529ms), passed_over: passed_over(99) }, 50, costs)
    == :waiting_batch
  expect next_need(Backlog { ..waiting(50, 1h), passed_over: passed_over(1) }, 50, costs)
    == :waiting_batch
}

test "one that can be saved goes ahead of full batches, if they'd all still be in time" {
  // Its own batch and two full ones take 30 ms each, and finding a bad item 40 ms.
  costs = learned(10ms, 10ms)
  for (time_left, need) in [(151ms, Need.rescue), (150ms, Need.waiting_batch)] {
    backlog = Backlog { ..waiting(4, time_left), passed_over: passed_over(1, 20ms) }
    expect next_need(backlog, 2, costs) == need
  }
}

test "a lookup is pressing unless it could wait for those before it, and for as many again" {
  costs = learned(10ms, 1ms)
  for (time_left, count) in [(40ms, 0), (39ms, 10)] {
    dues: List<Group> = [Group { size: 10, time_left }, Group { size: 990, time_left: 1_260ms }]
    expect pressing_count(Backlog { ..waiting(1_000, time_left), dues }, 50, costs) == count
  }

  overload: List<Group> = [Group { size: 1_000, time_left: 1_259ms }]
  expect pressing_count(Backlog { ..waiting(1_000, 1_259ms), dues: overload }, 50, costs) == 1_000
}

test "which worker is better depends on the batch's size and its deadline" {
  bulk = learned(40ms, 100us)
  nimble = learned(0s, 5ms)
  expect rank(waiting(2, 1s), 50, nimble) < rank(waiting(2, 1s), 50, bulk)
  expect rank(waiting(20, 1s), 50, bulk) < rank(waiting(20, 1s), 2, nimble)
  expect rank(waiting(20, 30ms), 2, nimble) < rank(waiting(20, 30ms), 50, bulk)
}

test "a worker that has only had small batches can be chosen, or waited for, for a large one" {
  var costs = Costs()
  for size in [1, 2] { costs.record(size, 100ms + 100us * size) }
  expect rank(waiting(40, 1s), 50, costs) < rank(waiting(40, 1s), 50, learned(0s, 20ms))
  expect can_relieve(Group { size: 40, time_left: 200ms }, 50ms, 50, costs)
}

test "a busy worker is only relied on if it isn't overdue, has room and would be in time" {
  costs = learned(10ms, 1ms)
  group = Group { size: 5, time_left: 20ms }
  expect can_relieve(group, 5ms, 5, costs)
  expect not can_relieve(group, 0s, 5, costs)
  expect not can_relieve(group, 5ms, 4, costs)
  expect not can_relieve(group, 6ms, 5, costs)
}

test "a half only goes to an untimed worker if a timed one would be late" {
  costs = learned(10ms, 0s)
  for (time_left, is_for_timed) in [(10ms, true), (9ms, false)] {
    backlog = Backlog { half: Group { size: 1, time_left } }
    expect (rank(backlog, 50, costs) < rank(backlog, 50, Costs())) == is_for_timed
  }
}
