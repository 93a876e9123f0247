test "a kind with one check due doesn't wait for all of another's" {
  start = Clock.monotonic()
  var checks = StuckChecks()
  for id in 1..=3 { checks.add("bulk", ConnectionId(id), start + id * 1ms) }
  checks.add("other", ConnectionId(4), start + 4ms)
  order = List.filled_by(4, _ => checks.pop_due(start + 5ms).map(id => Int(id)))
  expect order == [1, 4, 2, 3] and checks.next_turn() is none
}

test "a worker keeps its earliest check, and a removed one has none" {
  start = Clock.monotonic()
  var checks = StuckChecks()
  for time in [3s, 2s, 4s] { checks.add("users", ConnectionId(1), start + time) }
  checks.add("users", ConnectionId(2), start + 1s)
  checks.remove("users", ConnectionId(2))
  expect checks.pop_due(start + 1s) is none and checks.next_turn() == start + 2s
  expect checks.pop_due(start + 2s) == ConnectionId(1) and checks.by_kind.is_empty()
}
