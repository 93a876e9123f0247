import sim

// A real event takes time, which here has to be entered by hand.
fn work(kind: Name, time: Duration) -> MonotonicTime {
  run_in_shift(kind, () => {
    Shifts.add_work(time)
    Clock.monotonic()
  })
}

test "however many workers of a kind act at once, they give way after each shift"
    with Shifts = Timesheet() {
  sim.set_max_delay(0ms)
  start = Clock.monotonic()
  (crowd, bystander) = tasks.all(
    () => tasks.map_index(each(1, 20), _ => List.filled_by(10, _ => work("bulk", 1ms))),
    () => work("mine", 0s),
  )

  expect crowd.join([]).group_by(time => time).all((_, together) => together.size <= 2)
  expect bystander - start < 100us
}
