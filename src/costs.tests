fn learn(edit costs: Costs, sizes: [Limit], fixed: Duration, per_item: Duration) {
  for size in sizes { costs.record(size, fixed + per_item * size) }
}

test "two sizes are enough to tell the costs apart" {
  var costs = Costs()
  learn(edit costs, [1, 50], 20ms, 100us)
  expect costs.fixed == 20ms and costs.per_item == 100us
  expect costs.cautious_time(30) == 23ms
}

test "the costs follow a worker that changes" {
  var costs = Costs()
  learn(edit costs, [1, 50], 20ms, 100us)
  for _ in 0..16 { learn(edit costs, [5, 10], 2ms, 3ms) }
  expect costs.fixed == 2ms and costs.per_item == 3ms
}

test "a long run of full batches doesn't erase the cost for each item" {
  var costs = Costs()
  learn(edit costs, [1], 20ms, 100us)
  for _ in 0..100 { learn(edit costs, [50], 20ms, 100us) }
  expect costs.fixed == 20ms and costs.per_item == 100us
}

test "the line is followed to sizes that haven't been tried" {
  var costs = Costs()
  learn(edit costs, [2, 3], 100ms, 100us)
  expect costs.expected_time(1) == 100_100us and costs.expected_time(50) == 105ms
}

test "with one size to go by, one more item is free, and any more cost in proportion" {
  var costs = Costs()
  learn(edit costs, [2, 2], 100ms, 0s)
  expect [1, 2, 3, 4].map(size => costs.expected_time(size)) == [100ms, 100ms, 100ms, 200ms]
}

test "one slow batch isn't expected again, but a second one is" {
  var costs = Costs()
  learn(edit costs, [1, 5, 3, 3], 200ms, 1ms)
  costs.record(3, 853ms)
  expect costs.fixed == 200ms and costs.per_item == 1ms
  expect costs.expected_time(3) == 203ms and costs.cautious_time(3) == 853ms

  costs.record(3, 853ms)
  expect costs.expected_time(3) == 853ms
}

test "a worker that's slow now and then is still allowed for when only one such batch is recent" {
  var costs = Costs()
  for _ in 0..2 {
    for _ in 0..19 { costs.record(3, 203ms) }
    costs.record(3, 853ms)
  }

  for _ in 0..31 { costs.record(3, 203ms) }
  expect costs.expected_time(3) == 853ms
  costs.record(3, 203ms)
  expect costs.expected_time(3) == 203ms
}

test "a slow batch that was the only one of its size leaves no cost for each item behind" {
  var costs = Costs()
  costs.record(2, 852ms)
  for _ in 0..40 { costs.record(1, 201ms) }
  expect costs.expected_time(2) == 201ms
}

type Micros = Int where 0 <= it <= 30_000_000

test "a steady worker is allowed enough time, even for a size that it's never had" (
  first: Limit,
  others: List<Limit>,
  fixed: Micros,
  per_item: Micros,
  size: Limit,
) {
  var costs = Costs()
  learn(edit costs, [first] + others, fixed * 1us, per_item * 1us)
  expect costs.cautious_time(size) >= (fixed + per_item * size) * 1us
}

test "an erratic worker is allowed as long as any recent batch took" (
  batches: List<(Limit, Micros)>,
) {
  var costs = Costs()
  for (size, time) in batches { costs.record(size, time * 1us) }
  expect costs.fixed >= 0s and costs.per_item >= 0s
  for (size, time) in batches.last_items(32) { expect costs.cautious_time(size) >= time * 1us }
}
