fn schedule(period_us: Int, phase_us: Int, blur_us: Int = 0) -> Schedule {
  Schedule { period: period_us * 1000, phase: phase_us * 1000, blur: blur_us * 1000 }
}

test "timers are in step if any of their ticks meet" {
  expect schedule(20_000, 3000).is_in_step_with(schedule(30_000, 13_000))
  expect not schedule(20_000, 3000).is_in_step_with(schedule(30_000, 8000))
  expect schedule(20_000, 19_990).is_in_step_with(schedule(20_000, 10))
  expect not schedule(20_000, 0).is_in_step_with(schedule(20_000, 60))
  expect schedule(20_000, 0).is_in_step_with(schedule(20_000, 60, blur_us: 10))
}

test "being in step goes both ways" (a: Schedule, b: Schedule) {
  expect a.is_in_step_with(b) == b.is_in_step_with(a)
}

expect period_text(100_000_000) == "100ms"
expect period_text(16_666_667) == "16.666667ms"

type SmallPeriod = Int where 1 <= it <= 40
type SmallSpan = Int where 0 <= it <= 2000

test "wakeups together are the moments at which any timer ticks" (
  periods: List<SmallPeriod>,
  span: SmallSpan,
) {
  var moments = 0
  for moment in 1..=span {
    if periods.any(period => moment % period == 0) { moments += 1 }
  }

  expect wakeups_together(periods.map(period => Period(period)), span) == moments
}

test "only timers that are in step share wakeups" {
  second = 1_000_000_000
  expect wakeups([schedule(20_000, 0), schedule(10_000, 0)], second) == 100
  expect wakeups([schedule(20_000, 3000), schedule(10_000, 0)], second) == 150
  expect wakeups([schedule(20_000, 5000), schedule(50_000, 15_000)], second) == 60
  expect wakeups([], second) == 0
}

test "starting timers together never adds wakeups" (timers: List<(SmallPeriod, SmallSpan)>) {
  schedules = timers.map(((period_ms, phase_us)) => schedule(period_ms * 1000, phase_us * 20))
  together = wakeups_together(schedules.map(each => each.period), hour)
  expect together <= wakeups(schedules, hour) <= schedules.sum(each => hour / each.period)
  expect wakeups(schedules.map(each => Schedule { period: each.period }), hour) == together
}
