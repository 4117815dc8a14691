fn schedule(period_us: Int, phase_us: Int, blur_us: Int = 0) -> Schedule {
  Schedule { period: period_us * 1000, phase: phase_us * 1000, blur: blur_us * 1000 }
}

test "timers are in step if any of their ticks meet" {
  expect schedule(20_000, 3000).is_in_step_with(schedule(30_000, 13_000))
  expect not schedule(20_000, 3000).is_in_step_with(schedule(30_000, 8000))
  expect schedule(20_000, 19_990).is_in_step_with(schedule(20_000, 10))
  expect not schedule(20_000, 0).is_in_step_with(schedule(20_000, 60))
  expect schedule(20_000, 0).is_in_step_with(schedule(20_000, 60, blur_us: 10))
}

test "being in step goes both ways" (a: Schedule, b: Schedule) {
  expect a.is_in_step_with(b) == b.is_in_step_with(a)
}

expect period_text(100_000_000) == "100ms"
expect period_text(16_666_667) == "16.666667ms"
