fn meeting(period: Period, other: Period, lasting: Nanos = minute) -> (Int, Int, Int)? {
  cycle = (try cycles(period, other, lasting)).meeting
  (cycle.ticks, cycle.other_ticks, cycle.drift)
}

test "timers meet in the shortest cycle that lasts" {
  expect meeting(100_000_000, 33_333_333) == (1, 3, 1)
  expect meeting(33_333_333, 250_000_000) == (15, 2, -5)
  expect meeting(50_000_000, 16_666_667) == (1, 3, -1)
  expect meeting(50_000_000, 16_666_667, hour) is none
  expect meeting(100_000_000, 33_333_000) is none
  expect meeting(100_000_000, 2_500_000) is none
}

test "timers that part just after a minute meet, and those that part before it don't" {
  expect meeting(100_000_083, 100_000_000) == (1, 1, 83)
  expect meeting(100_000_084, 100_000_000) is none
}

test "any two schedules can be compared" (timer: Schedule, other: Schedule, count: Nanos) {
  expect (stretch(timer, other, count) is none) == (stretch(other, timer, count) is none)
}

type CycleTicks = Int where 1 <= it <= 12
type Rounding = Int where -30 <= it <= 30
type NearMicros = Int where -200 <= it <= 200

test "a stretch has just the ticks that are within 50 microseconds of the other timer's" (
  cycle: [CycleTicks; 2],
  rounding: Rounding,
  late_steps: u8,
  late_micros: NearMicros,
) {
  unit = 70_000_000
  other = Schedule { period: unit * cycle[0], phase: 1_000_000 }
  timer = Schedule {
    period: unit * cycle[1] + if rounding == 0 { 1 } else { rounding },
    phase: other.phase + unit * late_steps + late_micros * 1000,
  }

  count = hour / timer.period
  found = stretch(timer, other, count) else panic("these timers drift")
  for tick in 1..=count {
    moment = timer.phase % timer.period + tick * timer.period
    gap = (moment - other.phase).floor_mod(other.period)
    is_shared =
      found.from < tick <= found.until and (moment - found.shared.phase) % found.shared.period == 0
    expect tick == found.from or is_shared == (min(gap, other.period - gap) <= 50_000)
  }
}
