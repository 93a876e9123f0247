with Newcomers = Tally()

test "each newcomer counts as unmeasured for 20 ms" {
  start = Clock.monotonic()
  for delay in [0ms, 0ms, 15ms] { Newcomers.let_in(start + delay) }
  counts = [19ms, 20ms, 34ms, 35ms].map(delay => Newcomers.unmeasured_count(start + delay))
  expect counts == [3, 1, 1, 0]
}
