type Small = Int where 0 <= it <= 5
type Step = set(key: Small, seconds: Small) | remove(key: Small) | pop_due(seconds: Small)

test "a schedule agrees with a plain list" (steps: List<Step>) {
  start = Clock.monotonic()
  var schedule = Schedule.new<Int, MonotonicTime>(), model = List<(MonotonicTime, Int)>()
  for step in steps {
    match step {
      :set(key, seconds) => {
        schedule.set(key, start + seconds * 1s)
        model.retain(entry => entry.1 != key)
        model.push((start + seconds * 1s, key))
      }
      :remove(key) => {
        schedule.remove(key)
        model.retain(entry => entry.1 != key)
      }
      :pop_due(seconds) => {
        is_due = model.any(entry => entry.0 <= start + seconds * 1s)
        expected: Int? = if is_due { model.remove(0).1 } else { none }
        expect schedule.pop_due(start + seconds * 1s) == expected
      }
    }

    model.sort()
    expect schedule.size() == model.size
    expect schedule.first_time() == model.first().map(entry => entry.0)
    expect schedule.first_key() == model.first().map(entry => entry.1)
  }
}

test "keys that come and go behind an early one leave nothing behind" {
  now = Clock.monotonic()
  var schedule = Schedule.new<Int, MonotonicTime>()
  schedule.set(0, now)
  for key in 1..1_000 {
    schedule.set(key, now + 1h)
    schedule.remove(key)
  }

  expect schedule.order.size() <= 2
}
