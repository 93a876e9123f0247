import sim

// A real event takes time, which here has to be entered by hand.
fn work(kind: Name, time: Duration) -> MonotonicTime {
  take_turn(kind, () => {
    Shifts.add_work(time)
    Clock.monotonic()
  })
}

test "however many workers of a kind act at once, they do one shift between rests"
    with Shifts = Timesheet() {
  sim.set_max_delay(0ms)
  start = Clock.monotonic()
  (crowd, bystander) = tasks.all(
    () => tasks.map_index(each(1, 20), _ => List.filled_by(10, _ => work("bulk", 1ms))),
    () => work("mine", 0s),
  )

  expect crowd.join([]).group_by(time => time).all((_, together) => together.size <= 2)
  expect bystander - start < 100us
}
